# lossburst

Two percent packet loss can be harmless or can ruin a lesson, depending on how it bunches.
`lossburst` reads a station's probe results, learns the link's hidden good and bad spells, and
estimates how often a call would be interrupted.

## Running it
This builds it, makes up a day's log for a link that loses 2% in bursts, and reports on that. Try
`steady` in place of `bursty`, for the same loss with no bunching.

    stet build -o tmp/lossburst
    python3 examples/make_log.py bursty 86400 > tmp/day.log
    tmp/lossburst tmp/day.log

The report counts the probes, compares the models and lists the bad spells. It ends like this:

    Lessons of 45 min, interrupted by 3 lost probes in a row (3 s)
                                Interrupted         Uninterrupted lessons
      Estimate                  once every 6.7 min  1.94%
      If loss were independent  once every 28.9 h   97.44%
      Seen in this log          230 times in 24 h   1 of 32

| Option | Default | Meaning |
|-|-|-|
| `--interval TIME` | `1s` | The time from one probe number to the next, such as `200ms` |
| `--lesson TIME` | `45m` | How long a lesson lasts |
| `--dropout TIME` | `3s` | How long every probe has to be lost, to interrupt a lesson |
| `--max-late TIME` | `10m` | How late a reply can be, before it's taken for restarted numbering |
| `--join TIME` | | Make one spell of labeled spells that have at most this time between them |
| `--all-spells` | | List every likely bad spell, and not just the ten longest |
| `--clock PROBE=TIME` | | The local time at which a probe was due, such as `17=2027-02-01T09:00` |
| `--hours RANGES` | all | Keep only these hours, such as `09:00-12:00,13:00-15:00` |
| `--days RANGES` | all | Keep only these days, such as `mon-wed,fri` |
| `--by-hour` | | End with a row for each hour of the day |

The last three need `--clock`.

With no file, or `-`, it reads standard input. It exits with 1 for a bad line, restarted numbering or
no probes in the log or its chosen hours, with 2 for a bad option or a file that can't be read, and
with 3 if it can't write the report.

On four cores, a month of probes at one a second typically takes about a second, and a year under
half a minute and 1.5 GB. Heavy, scattered loss takes longer: 3 to 7 s was measured for a month, and
42 s for a year. Time also grows with the probes in a lesson, and memory with those in a dropout,
which only matters if `--interval` is well under a millisecond.

### Warnings
The lessons section ends with the first of these that applies, if any does.

| Warning | When |
|-|-|
| The log is shorter than 10 lessons, so the estimate is rough. | It has fewer probes than ten lessons take |
| Fewer than 10 whole lessons were logged, so the estimate may be far out. | "Seen in this log" has fewer than ten, as when many lines are missing |
| The estimate is far from what was seen, so the model may not suit this link. | The unrounded estimate is more than 20 points above or below the share of those lessons that were uninterrupted |

**A link with over three kinds of behavior can be misjudged,** since a model has at most three states.
If steady loss, a long shower and a long outage take one each, none is left for short dropouts, and
lessons look far safer than they are. When the report gives the last warning, go by "Seen in this log".

## The log
Each line has a probe's number, and `ok` or `lost`. Numbers go up by one for each interval, even
while the logger is off. Lines may be repeated, and in any order, except that two which disagree
about a probe can't be far apart (see below).

    1 ok
    3 ok      # a comment
    2 lost
    2 ok      # this reply came late, so probe 2 isn't lost
    3 ok      # a repeat, which counts once
    4 lost
    900 ok    # 5 to 899 have no lines, so the logger was off

### Restarted numbering
If the numbers start again or wrap, new probes look like late replies to old ones, which would hide
loss. So take a probe's first line, and its first line with the opposite result. If any line between
them is for a probe that's numbered more than `--max-late` above it, the log is refused, and the
earliest such second line is named. Renumber the log, or raise `--max-late` if replies really are
that late.

Lines that agree never cause this, in any order. Logs that are each accepted, and share no probe,
can be joined in any order, or given twice.

A restart still goes unnoticed if:
- every number that's used again has the same result as before, or already had both results;
- the results only differ within `--max-late` of the highest number so far, as when the logger
  restarts, or its numbers wrap, after no longer than that;
- the log was sorted by number afterward, which puts the lines that disagree side by side;
- or no number is used again. The probes are then taken in the order of their numbers.

In all but the last case, probes that share a number count as one, so look for more repeats or late
replies than you'd expect.

## Joining spells
A link that keeps dropping for 20 minutes shows as many short spells, and none may be among the ten
longest. This makes one line of them:

    tmp/lossburst tmp/day.log --join 30s

- The time is rounded up to whole probes. At one probe a second, `--join 5s` joins a spell that ends
  at probe 20 to one that begins at 26, but not at 27. Joining goes on from each spell to the next,
  however long the result.
- **Spells are never joined across time off, or hours that are left out,** since that time would then
  be labeled as bad. One number with no line is enough to keep two spells apart.
- A joined spell's "Length" and "Lost" include what lies between its parts. It "may be longer" if its
  first or last part may be.
- "Labeled", the ten longest, `--all-spells` and `--by-hour` go by the spells after joining. If any
  were joined, "Labeled" reads `3 in this log (joined from 5)`.
- No other figure changes. "Typical length" and "How often" are still the model's, and what's
  `unknown` is decided before joining.

## The time of day
A link that's congested every evening can look poor over a week, and still be fine in school hours.

    tmp/lossburst tmp/day.log --clock 1=2027-02-01T00:00 --hours 09:00-15:00 --days mon-fri --by-hour

`--clock 17=2027-02-01T09:00` says that probe 17, logged or not, was due at that local time. Seconds
(`T09:00:30`) are optional. Every other probe's time follows exactly from `--interval`, and the report
then dates the log and each listed spell. The clock and every logged probe have to be in the years
1970 to 9999.

**There are no time zones or daylight saving.** If the clocks changed during a log, the times on the
far side of that change are out by as much.

### Chosen hours
- A range of hours includes its start, but not its end. Only an end may be `24:00`. A range such as
  `22:00-02:00` runs past midnight, and belongs to the day on which it starts.
- A range of days includes both ends, and may wrap, as in `fri-mon`.
- Ranges may touch, overlap and come in any order. Join them with commas, in one option.

"Log" still describes the whole log, and bad lines and restarts are refused anywhere in it. "Chosen
hours" counts the probes that were kept and left out. Every later section is what the kept probes'
lines alone would give, even where it says "this log". So hours that are left out are like time off,
and a spell that's cut at 15:00 "may be longer".

### Hour by hour
`--by-hour` gives a row for each hour of the day that has kept probes, with all dates together.
Labeled spells, listed or not, and interruptions each count in the hour of their first probe.

On each date, one lesson starts at the first probe number that's due in the hour. It counts only if
all of its probes were logged and kept, and only losses inside it can interrupt it. These lessons can
overlap or leave gaps, so they needn't add up to those of "Seen in this log".

## How it works
- It fits independent loss, and hidden Markov models of two and three states, by maximum likelihood.
  The link goes on changing state while the logger is off, but nothing is seen of it.
- It resizes each state's stays to give it just its share of the logged probes, so that a bad spell
  which touches time off adds no loss that wasn't seen. Every model then loses as much as the log
  did, and they only differ in how that loss bunches.
- An outage that has a state of its own leaves the other states' stays as they were, however much
  time off is around it. If it has to share a state with short bursts, it makes them look longer.
  That happens if the link already needs three states, or if the BIC prefers two, as it may with only
  a few hours of bursts, a brief outage, or bursts that lose every probe. Ten dead minutes a day for
  a week take a stormy week's bursts from 5 s to 9.9 s.
- It chooses the model with the lowest BIC, which charges ln(probes) for each parameter.
- It labels a probe bad if, given the whole log, the link was more likely than not in a bad state.
- A stretch of bad probes isn't a spell if it's both under three probes long and shorter than
  `--dropout`, unless it "may be longer". It counts for nothing in "Labeled", the lists, `--join`, the
  hourly spells or what's `unknown`. Its losses still count.
- "Typical length" and "How often" come from the model. So they include such short stretches, and
  others too faint to pick out, and there are often far fewer labeled spells than that rate implies.
- A labeled spell was seen to begin if the probe just before it was logged, and to end if the one
  just after it was. If there are labeled spells and none was seen to do either, the model's times
  would only reflect how long the logger was off. So "Typical length", "How often" and each "Mean
  stay" read `unknown`. If one of those spells lost every probe, the estimate's "Interrupted" does
  too. The lesson's chance is still given.
- **A state's mean stay can still rest on time off, or on hours left out.** It's given even if only
  other states' spells were seen to begin or end. So a bursty day, two years off and a dead day give
  the dead state a mean stay of 222 days.
- The lesson's chance is worked out exactly from the chosen model, for a random start time. It has
  no error bars, and the model knows nothing of the time of day. Compare it with the row "Seen in
  this log", which uses no model.
- An outage is one interruption, however long it lasts, so a link that's down for most of a day may
  be interrupted just "once every 24 h". When outages are long, the chance is the better guide.
- Loss at regular intervals, such as at satellite handovers, has no model of its own. A bursty one
  may be chosen for it, and its "Typical length" and "How often" can then mislead.

## What's proved, and what isn't
The proofs cover how probes are counted, and the rules for choosing a model and listing spells.
**They don't show that an estimate is right.** The fitting, and the arithmetic behind every
likelihood, chance, rate and typical length, are only tested. So is the rule that time off adds
nothing to a model's loss. "Warnings", above, says when the estimate can be far out.

These are also only tested, for all of the rules below:
- reading the options, and passing the right ones to each step;
- printing the report, including its rounding, times, wording and which figure goes where;
- the error messages and exact exit codes, and that a good log gets its report without a crash.

The rest of each rule is proved, unless it says otherwise.

**Reading the log**
- Apart from its comment, a line is accepted only if it's blank, or is a number and `ok` or `lost`,
  and it's read as just that. Splitting the input into lines, keeping each line just once, and
  noticing a lone CR in a comment are only tested.
- A log is refused as restarted just if it breaks the rule under "Restarted numbering", and the
  earliest probe line that breaks it is found. Its line number in the file is only tested, as is
  putting two accepted logs together.
- After a bad line or a restart there's no report, and the exit code isn't 0.
- In a log that's accepted, each probe counts exactly once, however its lines are shuffled or
  repeated. It's lost just if no line says that it was answered. The counts of probes, losses,
  repeats, late replies and time off are right.

**Models and lessons**
- The models are given every probe that isn't left out by `--hours` or `--days`, in the order of
  their numbers. Each missing number is given as time off.
- A model with hidden states is chosen only if its BIC is lower than that of independent loss at the
  log's own loss rate.
- Of the models in the report, the chosen one has the lowest BIC, and a tie goes to the one that's
  listed first. Listing two states before three is only tested. A better model may exist.
- The "Estimate" row comes from the chosen model. Its rate reads "all the time" if every probe was
  lost.
- The lessons section ends with a warning, unless "Seen in this log" has at least ten whole lessons
  and the estimate is within 20 points of them, give or take rounding error. Counting those lessons,
  which warning is given, and that none is given needlessly are only tested.

**Spells**
- A probe is labeled bad just if the chosen model's chance that it was bad is over a half. Which
  states count as bad is only tested.
- Before joining, the spells are just the stretches of bad probes that are at least three probes or a
  dropout long, or may be longer. Leaving out the others changes no model, and no count of probes,
  losses, lessons or interruptions.
- Spells, joined or not, never include time off, overlap or touch, and each has the right count of
  losses.
- A spell was seen to begin or end just if the probe beside it was logged and kept.
- The typical length, how often and the mean stays are `unknown` just if there are labeled spells and
  none was seen to begin or end, before joining. If one of them lost every probe, so is the
  estimate's rate, unless it's "all the time".
- When the longest spells are picked, none that's left out is longer than one that's picked.
- `--join` joins two spells in a row just if the gap is at most its time, in whole probes, and all of
  the gap was logged and kept. Each labeled spell lies inside just one of the results.
- Joining changes no model, and no count of lessons or interruptions. That the rest of the printed
  report stays the same is only tested.

**The time of day**
- A report only has dates if every logged probe is due in the years 1970 to 9999. Each probe's time
  then follows exactly from the clock and the interval.
- A probe is kept just if it was due in a chosen range of hours that began on a chosen day. A
  left-out probe's result changes nothing that's analyzed, and "Log" still counts the whole log. The
  count of probes left out is only tested.
- The hourly probes, losses, spells and interruptions add up to the report's totals. Each probe and
  loss counts in the hour when it was due. The hour of a spell or an interruption is only tested.
- An hour's lesson starts with that hour, has no probe missing, and is interrupted just if a whole
  dropout is inside it. Finding every such lesson, and counting them for "Uninterrupted lessons", are
  only tested.

How the rest is tested:
- Likelihoods, each probe's chance of being bad, and the lesson's chance are compared with sums over
  every hidden path of short logs. A full-length lesson is compared with a plain version, and so is
  the row "Seen in this log".
- The fit recovers simulated links. It climbs from several starting points, and may still miss the
  best model. Its long-run loss is compared with the log's, on logs whose losses touch time off.
- On drawn weeks with dropouts, a shower and an outage, the fit has to be as likely as a model that's
  counted from the true states. Bursts have to keep their stays when a long outage is added.
- Drawn logs are run through the command, and its refusals are compared with a plain version of the
  rule on restarts. Stretching the time off changes no time that's given for unseen outages.
- The chosen hours and the hourly counts are compared with plain versions, on drawn ranges and logs.
  A report on chosen hours is compared with that of a log that's cut by hand.
- Joining is compared with a plain version, on drawn logs. Reports with and without `--join` are
  compared with each other.
- A whole report, with the typical length and rate of bad spells, is compared with figures that were
  worked out separately. Other tests run the command itself, on up to a month of probes.

Checked on every run: no BIC is NaN.

[NOTES.md](NOTES.md) has the rules that must always hold, and the smaller ones. [REVIEWS.md](REVIEWS.md) has
reviews of earlier versions.
