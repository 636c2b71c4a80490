# Notes

## Open questions
- **Should an outage between stretches of time off always get a state of its own?** Rule 14 holds
  when the chosen model gives it one. Otherwise rule 2 puts its losses in the bursts' state, and
  they're stretched. That happens if the link already needs three states: a stormy week's bursts go
  from 5 s to 9.9 s with ten dead minutes a day for a week. It also happens if the BIC prefers two
  states, as it may with only a few hours of bursts, a brief outage, or bursts that lose every probe.
  Ruling it out would take a fourth state, or a choice that isn't by the lowest BIC.

## Rules that must always hold
1. In a log that's accepted, every probe counts exactly once, even when its replies arrive twice or
   out of order.
2. Time when the logger was off is never counted as loss, or labeled as a bad spell. So a model's
   long-run loss is the log's own, even if its losses touch time off or an end of the log.
3. A bursty model is chosen only when it beats independent loss, after a penalty for its extra
   parameters.
4. The chance of an uninterrupted lesson is the one that the chosen model really gives.
5. A line that can't be understood stops the run. It's never skipped or guessed at.
6. A log is refused as restarted just if, between a probe's first line and its first line with the
   opposite result, there's a line for a probe that's numbered more than `--max-late` above it.
7. If there are labeled spells, listed or not, and none was seen to begin or end, their typical
   length, how often they come and every mean stay are unknown. If one of them also lost all of its
   probes, so is the estimate's rate of interruptions. No other figure is ever unknown. This goes by
   the spells as they are before `--join`.
8. Every logged probe is kept or left out, just once, by its time alone. "Log" describes the whole
   log, and every section after "Chosen hours" is what the kept probes' lines alone would give. So
   in a log that's accepted, a left-out probe's result changes nothing after "Log".
9. The hourly probes, losses, spells and interruptions add up to the report's own totals for the
   kept probes. With `--join`, both count the spells after joining.
10. `--join` and the clock's options cost nothing unless they're given. With them, a month's log
    takes under 10 s on four cores, even if its loss is heavy and scattered.
11. Two labeled spells in a row are joined just if there's at most `--join` between them, and all of
    it was logged and kept, so never across time off. Every spell that's labeled without `--join`
    lies inside just one spell with it.
12. Joining never changes a model's figures, or anything about lessons. It only changes "Labeled",
    the list of spells and the hourly count of spells.
13. No estimate comes without a warning unless at least 10 whole lessons were seen, and it's within
    20 points of them.
14. An outage that's logged only between stretches of time off doesn't stretch or thin out the bursts
    that were seen elsewhere. Where it has no state of its own, see the open question.
15. A stretch of bad probes that's both under three probes long and shorter than `--dropout` isn't a
    spell, unless it "may be longer". Leaving it out changes no count of probes, losses or
    interruptions, and no lesson's chance.

## Other rules
- A number with no line is time off.
- Any reply makes a probe answered, in a log that's accepted.
- Only an unbroken `--dropout` of loss interrupts a lesson. Choppy sound with no such gap doesn't.
- A line ends with LF or CR LF. A comment that goes on after a lone CR is refused, since it could
  hide probes.
- The state that loses least is good, and the one that loses most is bad. One in between is bad if it
  loses at least 5%.
- A spell that touches time off, or an end of the log, is listed as "may be longer".
- The ten longest spells are listed in the order that they began. A tie goes to the earlier one.
- A tie between models goes to the simpler one. If every probe had the same outcome, only
  independent loss is fitted.
- A chance or a share is never rounded to 0% or 100%. It's shown as <0.01% or >99.99%.
- `--lesson`, `--dropout`, `--max-late` and `--join` must be more than zero, and are rounded up to
  whole probes. A dropout can't be longer than the lesson. Only losses inside a lesson count toward
  interrupting it.
- If a log has a bad line and also restarts, the bad line is the one that's named.
- An outage is one interruption, however long it lasts. Time off never joins two runs of loss.
- "Seen in this log" lays whole lessons end to end in each stretch that the logger was on.
- An `--interval` well under a millisecond may be slow.
- A state's mean stay is given even if only other states' spells were seen to begin or end.
- Bad lines and restarts are refused in hours that are left out too. They're named before a clock
  that puts a logged probe outside the years 1970 to 9999, and that's named before chosen hours
  that have no probes.
- In options, days are in lower case, and each part of a time has two digits. `mon-mon` is just
  Monday, and `22:00-00:00` is the same as `22:00-24:00`.
- Probe 0 starts an hour's lesson only if it's due less than one `--interval` into that hour, so a
  log gives the same table whether it's numbered from 0 or from 1.
- If an option is given twice, the last one counts, even for `--hours` and `--days`.
