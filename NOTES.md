# Notes

## Rules that must always hold
1. **Counting.** In a log that's accepted, every probe counts exactly once, even when its replies
   arrive twice or out of order. Any reply makes it answered.
2. **Refusing.** A line that can't be understood stops the run, and is never skipped or guessed at.
   A log is refused as restarted just if, between a probe's first line and its first line with the
   opposite result, there's a line for a probe that's numbered more than `--max-late` above it.
3. **Time off.** A number with no line is time off. It's never counted as loss or labeled as a bad
   spell, and it never joins two runs of loss. So a model's long-run loss is the log's own, even if
   its losses touch time off or an end of the log. Where an outage that's logged only between
   stretches of time off has a state of its own, it doesn't stretch or thin out the bursts that were
   seen elsewhere.
4. **Choosing a model.** Of the models with up to three states, the one with the lowest BIC wins,
   and a tie goes to the simpler one. So a bursty model is chosen only when it beats independent
   loss, after a penalty for its extra parameters.
5. **The estimate.** The chance of an uninterrupted lesson is the one that the chosen model really
   gives. It never comes without a warning unless at least 10 whole lessons were seen, and it's
   within 20 points of them.
6. **Short stretches.** A stretch of bad probes that's both under three probes long and shorter than
   `--dropout` isn't a spell, unless it "may be longer". Leaving it out changes no count of probes,
   losses or interruptions, and no lesson's chance.
7. **Unknown figures.** If there are labeled spells, listed or not, and none was seen to begin or
   end, their typical length, how often they come and every mean stay are unknown. If one of them
   also lost all of its probes, so is the estimate's rate of interruptions. No other figure is ever
   unknown. This goes by the spells as they are before `--join`.
8. **Joining.** Two labeled spells in a row are joined just if there's at most `--join` between
   them, and all of it was logged and kept. Every spell that's labeled without `--join` lies inside
   just one spell with it. Joining only changes "Labeled", the list of spells and the hourly count
   of spells.
9. **Chosen hours.** Every logged probe is kept or left out, just once, by its time alone. "Log"
   describes the whole log, and every section after "Chosen hours" is what the kept probes' lines
   alone would give. So in a log that's accepted, a left-out probe's result changes nothing after
   "Log".
10. **Hourly totals.** The hourly probes, losses, spells and interruptions add up to the report's
    own totals for the kept probes. With `--join`, both count the spells after joining.
11. **Speed.** A month's log takes under 10 s on four cores, even if its loss is heavy and
    scattered, and even with `--join` and the clock's options. Those cost nothing unless they're
    given.

## Other rules
**The log**
- A line ends with LF or CR LF. A comment that goes on after a lone CR is refused, since it could
  hide probes.
- If a log has several faults, only the first of these is named: a bad line, a restart, a clock that
  puts a logged probe outside the years 1970 to 9999, and chosen hours that have no probes.

**The options**
- If an option is given twice, the last one counts, even for `--hours` and `--days`.
- `--lesson`, `--dropout`, `--max-late` and `--join` must be more than zero, and are rounded up to
  whole probes. A dropout can't be longer than the lesson.
- Days are in lower case, and each part of a time has two digits. `mon-mon` is just Monday, and
  `22:00-00:00` is the same as `22:00-24:00`.

**The report**
- If every probe had the same outcome, only independent loss is fitted.
- The ten longest spells are listed in the order that they began. A tie goes to the earlier one.
- Only losses inside a lesson count toward interrupting it.
- A chance or a share is never rounded to 0% or 100%. It's shown as <0.01% or >99.99%.
- Probe 0 starts an hour's lesson only if it's due less than one `--interval` into that hour, so a
  log gives the same table whether it's numbered from 0 or from 1.
