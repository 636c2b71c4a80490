# Notes

## Open questions
SPEC.md is a brief, so these were decided here.

- **How does the station show that its logger was off?** We assume that probes are numbered by the
  clock, one number for each interval, and that a running logger writes a line for every probe. So a
  number with no line is time off. A station that restarts its numbering has to renumber its log
  first, or its later probes are taken for repeats of the earlier ones. That hides loss: a day that
  loses 2.14%, and restarts at noon, is reported as losing 0.03%. Only the counts of repeats and late
  replies give it away. We could refuse such a log if we knew how late a real reply can be.
- **Is a probe lost if it was logged as lost, and its reply turned up later?** We say no: any reply
  makes it answered. A live call might have no use for so late a packet, so the report says how many
  there were.
- **What interrupts a lesson?** We say 3 seconds in which every probe is lost, and `--dropout`
  changes that. Choppy sound with no such gap isn't counted.
- **Should a long outage count as one interruption?** We say yes, so a link that's down for most of
  a day can be interrupted just "once every 24 h". The chance beside that does show the outage. The
  rate could count spoiled lessons instead.
- **Should we give a spell's length if the logger never saw one begin or end?** We do, but it then
  rests on how long the logger was off. A good day, two years off and a dead day give spells of 221
  days, and interruptions "less than once a year". The report could say that it can't tell.
- **Should loss at regular intervals, such as at satellite handovers, have a model of its own?** It
  has none, and hidden states can mimic its rhythm. If every tenth probe is lost, every second one
  may be labeled as a spell. The fit also often misses the likeliest model of such a log.

## Rules that must always hold
1. Every probe counts exactly once, even when its replies arrive twice or out of order.
2. Time when the logger was off is never counted as loss, or labeled as a bad spell. So a model's
   long-run loss is the log's own, even if its losses touch time off or an end of the log.
3. A bursty model is chosen only when it beats independent loss, after a penalty for its extra
   parameters.
4. The chance of an uninterrupted lesson is the one that the chosen model really gives.
5. A line that can't be understood stops the run. It's never skipped or guessed at.

## Other rules
- A line ends with LF or CR LF. A comment that goes on after a lone CR is refused, since it could
  hide probes.
- The state that loses least is good, and the one that loses most is bad. One in between is bad if it
  loses at least 5%.
- A spell that touches time off, or an end of the log, is listed as "may be longer".
- The ten longest spells are listed in the order that they began. A tie goes to the earlier one.
- A tie between models goes to the simpler one. If every probe had the same outcome, only
  independent loss is fitted.
- A chance or a share is never rounded to 0% or 100%. It's shown as <0.01% or >99.99%.
- `--lesson` and `--dropout` are rounded up to whole probes, and a dropout can't be longer than the
  lesson. Only losses inside a lesson count toward interrupting it.
- An outage is one interruption, however long it lasts. Time off never joins two runs of loss.
- "Seen in this log" lays whole lessons end to end in each stretch that the logger was on.
- The report calls its estimate rough if the log has less time in it than ten lessons.
- Loss that comes at regular intervals can beat independent loss too. Its spells are then one probe
  long.
