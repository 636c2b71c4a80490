# lossburst

Two percent packet loss can be harmless or can ruin a remote school lesson, depending on how it
bunches. `lossburst` reads the results of the probes that a station sent over its satellite link. It
learns the link's hidden good and bad spells, and estimates how often a call would be interrupted.

## Try it
These commands build the program, make up a day's log for a link that loses 2% in bursts, and report
on it. Run them in the project's top folder.

    stet build -o tmp/lossburst
    python3 examples/make_log.py bursty 86400 > tmp/day.log
    tmp/lossburst tmp/day.log

This is the report, with its list of spells cut short.

    Log
      Probes        86,400, numbered 1 to 86400 (24 h)
      Lost          1,851 (2.14%)
      Repeats       0
      Late replies  0
      Logger off    never

    Models (the lowest BIC wins)
      Model             Parameters  Log-likelihood      BIC
      independent loss           1         -8944.9  17901.2
      2 hidden states            4         -4890.6   9826.8  chosen
      3 hidden states            9         -4888.4   9879.2

    Hidden states
      State    Loss  Share of time  Mean stay
      good    0.45%         97.81%      8 min
      bad    77.91%          2.19%     10.7 s

    Bad spells
      Typical length  10.7 s on average
      How often       once every 8.1 min
      Labeled         140 in this log

    The 10 longest likely bad spells (--all-spells lists the rest)
      First   Last  Length      Lost
        427    457    31 s  27 of 31
       5503   5538    36 s  27 of 36
      …

    Lessons of 45 min, interrupted by 3 lost probes in a row (3 s)
                                Interrupted         Uninterrupted lessons
      Estimate                  once every 6.7 min  1.94%
      If loss were independent  once every 28.9 h   97.44%
      Seen in this log          230 times in 24 h   1 of 32

So only about 2% of lessons would get through on this link. With `steady` in place of `bursty`, the
link loses about as much but with no bunching, and about 98% would.

## Reading the report
**"Lessons" has the answer.** A lesson is interrupted if every probe is lost for a whole dropout,
which is 3 s unless you choose another time. An outage is one interruption, however long it lasts.
- "Estimate" comes from the chosen model. It gives how often a call is interrupted, and the chance
  that a lesson which starts at a random time isn't.
- "If loss were independent" gives the same figures for as much loss with no bunching.
- "Seen in this log" uses no model, so it's a check on the estimate. It lays whole lessons end to
  end in each stretch that the logger was on.

The section ends with the first of these warnings that applies, if any does. After the last one, go
by "Seen in this log".

| Warning | When |
|-|-|
| The log is shorter than 10 lessons, so the estimate is rough. | It has fewer probes than ten lessons take |
| Fewer than 10 whole lessons were logged, so the estimate may be far out. | "Seen in this log" has fewer than ten, as when many lines are missing |
| The estimate is far from what was seen, so the model may not suit this link. | The unrounded estimate is more than 20 points above or below the share of those lessons that were uninterrupted |

The other sections show where that answer came from.
- **"Log"** counts each probe once, however many lines it has.
- **"Models"** compares independent loss with hidden Markov models, in which the link switches among
  two or three unseen states that each have their own loss. It goes on switching while the logger is
  off. Each model is fitted by maximum likelihood, and its states are then given just their shares
  of the logged probes, so that it loses as much as the log did. The lowest BIC wins. That score
  rewards a close fit, and charges ln(probes) for each parameter.
- **"Hidden states"** describes the chosen model. The state that loses least is good, and the one
  that loses most is bad. One in between is bad if it loses at least 5%.
- **"Bad spells"** gives the model's "Typical length" and "How often", and counts the spells that
  were "Labeled" in the log. The model's figures include spells that are too short or faint to
  label, so there are often far fewer labeled spells than its rate implies.
- **"Likely bad spells"** lists stretches in which the link was more likely than not in a bad state,
  given the whole log. A spell "may be longer" if it touches time off or an end of the log. Any
  other stretch that's both under three probes long and shorter than a dropout isn't a spell
  anywhere in the report, though its losses still count.

If there are spells, but each has time off or an end of the log on both sides, nobody saw one begin
or end. "Typical length", "How often" and each "Mean stay" then read `unknown`. If one of those
spells lost every probe, the estimate's "Interrupted" does too. If the whole log was lost, that
reads "all the time".

## The log
Each line has a probe's number, and `ok` or `lost`. Numbers go up by one for each interval, even
while the logger is off. Lines may be repeated, and in any order, except that two which disagree
about a probe can't be far apart (see below).

    1 ok
    3 ok      # a comment
    2 lost
    2 ok      # this reply came late, so probe 2 isn't lost
    3 ok      # a repeat, which counts once
    4 lost
    900 ok    # 5 to 899 have no lines, so the logger was off

### Restarted numbering
If the numbers start again or wrap, new probes look like late replies to old ones, which would hide
loss. So take a probe's first line, and its first line with the opposite result. If any line between
them is for a probe that's numbered more than `--max-late` above it, the log is refused, and the
earliest such second line is named. Renumber the log, or raise `--max-late` if replies really are
that late.

Lines that agree never cause this, in any order. Logs that are each accepted, and share no probe,
can be joined in any order, or given twice. Some restarts go unnoticed (see "Limits").

## Options
Run it as `lossburst [OPTIONS] [FILE]`. With no file, or `-`, it reads standard input.

| Option | Default | Meaning |
|-|-|-|
| `--interval TIME` | `1s` | The time from one probe number to the next, such as `200ms` |
| `--lesson TIME` | `45m` | How long a lesson lasts |
| `--dropout TIME` | `3s` | How long every probe has to be lost, to interrupt a lesson |
| `--max-late TIME` | `10m` | How late a reply can be, before it's taken for restarted numbering |
| `--join TIME` | | Make one spell of labeled spells that have at most this time between them |
| `--all-spells` | | List every likely bad spell, and not just the ten longest |
| `--clock PROBE=TIME` | | The local time at which a probe was due, such as `17=2027-02-01T09:00` |
| `--hours RANGES` | all | Keep only these hours, such as `09:00-12:00,13:00-15:00` |
| `--days RANGES` | all | Keep only these days, such as `mon-wed,fri` |
| `--by-hour` | | End with a row for each hour of the day |

The last three need `--clock`.

It exits with 1 for a bad line, restarted numbering or no probes in the log or its chosen hours,
with 2 for a bad option or a file that can't be read, and with 3 if it can't write the report.

### Joining spells
A link that keeps dropping for 20 minutes shows as many short spells, and none may be among the ten
longest. This makes one line of them:

    tmp/lossburst tmp/day.log --join 30s

- The time is rounded up to whole probes. At one probe a second, `--join 5s` joins a spell that ends
  at probe 20 to one that begins at 26, but not at 27. Joining goes on from each spell to the next,
  however long the result.
- **Spells are never joined across time off, or hours that are left out,** since that time would
  then be labeled as bad. One number with no line is enough to keep two spells apart.
- A joined spell's "Length" and "Lost" include what lies between its parts. It "may be longer" if
  its first or last part may be.
- "Labeled", the ten longest, `--all-spells` and `--by-hour` go by the spells after joining. If any
  were joined, "Labeled" reads `3 in this log (joined from 5)`.
- No other figure changes. "Typical length" and "How often" are still the model's, and what's
  `unknown` is decided before joining.

### The time of day
A link that's congested every evening can look poor over a week, and still be fine in school hours.

    tmp/lossburst tmp/day.log --clock 1=2027-02-01T00:00 --hours 09:00-15:00 --days mon-fri --by-hour

`--clock 17=2027-02-01T09:00` says that probe 17, logged or not, was due at that local time. Seconds
(`T09:00:30`) are optional. Every other probe's time follows exactly from `--interval`, and the
report then dates the log and each listed spell. The clock and every logged probe have to be in the
years 1970 to 9999.

#### Chosen hours
- A range of hours includes its start, but not its end. Only an end may be `24:00`. A range such as
  `22:00-02:00` runs past midnight, and belongs to the day on which it starts.
- A range of days includes both ends, and may wrap, as in `fri-mon`.
- Ranges may touch, overlap and come in any order. Join them with commas, in one option.

"Log" still describes the whole log, and bad lines and restarts are refused anywhere in it. "Chosen
hours" counts the probes that were kept and left out. Every later section is what the kept probes'
lines alone would give, even where it says "this log". So hours that are left out are like time off,
and a spell that's cut at 15:00 "may be longer".

#### Hour by hour
`--by-hour` gives a row for each hour of the day that has kept probes, with all dates together.
Labeled spells, listed or not, and interruptions each count in the hour of their first probe.

On each date, one lesson starts at the first probe number that's due in the hour. It counts only if
all of its probes were logged and kept, and only losses inside it can interrupt it. These lessons
can overlap or leave gaps, so they needn't add up to those of "Seen in this log".

## Limits
**Lessons can look safer than they are.**
- Choppy loss with no whole dropout never interrupts a lesson. On a link that loses two probes of
  every three, ">99.99%" of lessons are uninterrupted.
- Ten clean lessons are enough for "less than once a year", with no warning. A link that drops out
  once a day would usually log the same.
- A link that's down for most of a day may be interrupted just "once every 24 h". When outages are
  long, the chance of an uninterrupted lesson is the better guide.
- A model has at most three states. If steady loss, a long shower and a long outage take one each,
  none is left for short dropouts.

**The model is only an approximation.**
- The fit may miss the best model. Its figures have no error bars, and it knows nothing of the time
  of day.
- An outage that's logged only between stretches of time off makes short bursts look longer, unless
  it has a state of its own. It has none if the link already needs three states. Nor does it if the
  BIC prefers two, as it may with only a few hours of bursts, a brief outage, or bursts that lose
  every probe. Ten dead minutes a day for a week take a stormy week's bursts from 5 s to 9.9 s.
- "Typical length" is a mean, so one outage can set it. An outage of 6 h in a bursty week takes it
  from 9.9 s to 29.2 s.
- A state's mean stay is given even if only other states' spells were seen to begin or end, so it
  can rest on time off, or on hours left out. A bursty day, two years off and a dead day give the
  dead state a mean stay of 222 days.
- Loss at regular intervals, such as at satellite handovers, has no model of its own. A bursty one
  may be chosen for it, and its "Typical length" and "How often" can then mislead.
- "Good" and "bad" are relative to the link, so a bad state may lose little, and a good one a lot.

**A faulty log can go unnoticed.**
- A logger that skips lines during trouble hides it, since a missing line is time off. If every
  third line of an outage is missing, "Seen in this log" has no interruption.
- A torn line can pass for a probe. If a power cut leaves `5000`, and `5001 ok` is then added to it,
  that's probe 50005001.
- A restart isn't noticed if every number that's used again has the same result as before, or
  already had both results. Nor is it if the results only differ within `--max-late` of the highest
  number so far, or if the log was sorted by number afterward. Probes that share a number then count
  as one, so look for more repeats or late replies than you'd expect.
- If the numbering restarts but no number is used again, the probes are taken in the order of their
  numbers.

**The clock has no time zones or daylight saving.** If the clocks changed during a log, the times on
the far side of that change are out by as much.

**A long log takes time and memory.** On four cores, a month of probes at one a second typically
takes about a second, and a year under half a minute and 1.5 GB. With heavy, scattered loss, 3 to 7
s was measured for a month, and 42 s for a year. Time also grows with the probes in a lesson, and
memory with those in a dropout, which only matters if `--interval` is well under a millisecond.

## What's proved, and what's only tested
The proofs cover counting, and the rules for choosing a model and labeling spells. **They don't show
that an estimate is right.** These are proved:
- A line is read as just the number and result that it gives. There's no report after a line that
  can't be understood, or one that breaks the rule under "Restarted numbering".
- Each probe counts once, however its lines are shuffled or repeated, and is lost just if no line
  has its reply. The models get each missing number as time off, and no spell includes any.
- The chosen model has the lowest BIC of those that were fitted. A bursty one is chosen only if it
  beats independent loss at the log's own loss rate.
- "Estimate" comes from the chosen model. It gets a warning unless "Seen in this log" has at least
  ten lessons and is within 20 points of it, give or take rounding error.
- Given each probe's chance of being bad, spells are labeled and joined by the rules above, and have
  the right counts of losses. Joining changes no model, and no count of lessons or interruptions.
- The figures that depend on seeing a spell begin or end are `unknown` just when the rule says so.
- A probe is kept just if it was due in the chosen hours and days, and a left-out probe's result
  changes nothing that's analyzed. The hourly probes, losses, spells and interruptions add up to the
  report's totals.

These are only tested:
- The fit is tried on simulated links, which it has to recover. Tests also check that time off adds
  nothing to a model's loss, and that an outage with a state of its own leaves the bursts alone.
- The arithmetic behind every likelihood, chance, rate and typical length is compared with sums over
  every hidden path, with plain versions or with figures that were worked out separately.
- Counting the lessons that were seen, and finding the hour of each spell and interruption, are
  compared with plain versions. Examples check which states are bad, and which warning is given.
- Reading the options, splitting the input into lines, noticing a lone CR, passing the right values
  to each step and printing the report are tested by running the command, on up to a month of
  probes. So are its messages and exit codes, and that a good log gets its report without a crash.

Every run checks that no BIC is NaN.

## Working on it
Start at src/main.stet. It reads the log's lines, merges them into probes (merged_log.stet),
analyzes those (findings.stet) and prints the report (report.stet). Each module's tests are beside
it, those of the whole command are in src/command/ by topic, and the scripts in test/ try long logs.

    stet prove --thorough
    stet test --thorough --scripts

[NOTES.md](NOTES.md) has the rules that must always hold, and the smaller ones that aren't given
here.
