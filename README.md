# lossburst

Two percent packet loss can be harmless or can ruin a lesson, depending on how it bunches.
`lossburst` reads a station's probe results, learns the link's hidden good and bad spells, and
estimates how often a call would be interrupted.

## Running it
This builds it, makes up a day's log for a link that loses 2% in bursts, and reports on that. Try
`steady` in place of `bursty`, for the same loss with no bunching.

    stet build -o tmp/lossburst
    python3 examples/make_log.py bursty 86400 > tmp/day.log
    tmp/lossburst tmp/day.log

The report counts the probes, compares the models and lists the bad spells. It ends like this:

    Lessons of 45 min, interrupted by 3 lost probes in a row (3 s)
                                Interrupted         Uninterrupted lessons
      Estimate                  once every 6.7 min  1.94%
      If loss were independent  once every 28.9 h   97.44%
      Seen in this log          230 times in 24 h   1 of 32

| Option | Default | Meaning |
|-|-|-|
| `--interval TIME` | `1s` | The time from one probe number to the next, such as `200ms` |
| `--lesson TIME` | `45m` | How long a lesson lasts |
| `--dropout TIME` | `3s` | How long every probe has to be lost, to interrupt a lesson |
| `--all-spells` | | List every likely bad spell, and not just the ten longest |

With no file, or `-`, it reads standard input. It exits with 1 for a bad line or a log with no
probes, with 2 for a bad option or a file that can't be read, and with 3 if it can't write the
report. On four cores, a month of probes at one a second typically takes a few seconds, and a year
about half a minute and 1.5 GB.

## The log
Each line has a probe's number, and `ok` or `lost`. Numbers go up by one for each interval, even
while the logger is off. Lines may be repeated, and in any order.

    1 ok
    3 ok      # a comment
    2 lost
    2 ok      # this reply came late, so probe 2 isn't lost
    3 ok      # a repeat, which counts once
    4 lost
    900 ok    # 5 to 899 have no lines, so the logger was off

## How it works
- It fits independent loss, and hidden Markov models of two and three states, by maximum likelihood.
  The link goes on changing state while the logger is off, but nothing is seen of it.
- It chooses the model with the lowest BIC, which charges ln(probes) for each parameter.
- It labels a probe bad if, given the whole log, the link was more likely than not in a bad state.
- The typical length and rate of bad spells come from the model. So they include spells too short to
  pick out, and there are often fewer labels than that rate implies.
- The lesson's chance is worked out exactly from the chosen model, for a random start time. It has
  no error bars, and the model knows nothing of the time of day. Compare it with the row "Seen in
  this log", which uses no model.

## What's proved, and what isn't
Proved, for every log that gets a report:
- Once its lines are parsed, each probe is kept exactly once, and none is made up. A probe is lost
  only if a line says so and no line says that it was answered.
- The runs that the models are fitted to have exactly that many lost and answered probes. All the
  other numbers in between are time off.
- A labeled spell never includes time off.
- A model with hidden states is chosen only if its BIC is lower than that of independent loss, and
  of any simpler model. No model that was fitted has a lower BIC than the chosen one. The
  likelihoods that go into a BIC are only tested.

Only tested:
- Parsing, the order of the runs, how the stages are joined, and the report's words and figures.
- Likelihoods, each probe's chance of being bad, and the lesson's chance. They're compared with sums
  over every hidden path of short logs. Time off is tested to add nothing to a likelihood.
- The fit, which recovers simulated links. It climbs from several starting points, and may still
  miss the best model.

Checked on every run: no BIC is NaN.

[NOTES.md](NOTES.md) has the open questions, and the smaller rules.
