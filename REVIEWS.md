# Reviews

## 2027-01-08, at 014bd9d
### What I tried
- 4,000 drawn logs, shuffled and with repeats and time off, under drawn options. The joined spells,
  their losses and dates, the chosen hours and the hourly table all matched a separate plain version.
  `--join` changed no model or lesson figure.
- 600 simulated links of two and three states, with no time off. Only one fit was more than 8 in
  log-likelihood below the model that made its log, and that was by 10.
- Outages at the ends of a log and beside time off, regular loss, the highest probe numbers, odd
  bytes and line endings, a 50 MB comment, and malformed times, clocks and hours. A log that's given
  twice, cut short, replaced while it's read or reached through a link, and the report piped back in.
  Nothing panicked.
- Month-long logs with light and heavy loss, missing lines and shuffled lines.

### Bugs
**1. Logging an outage between stretches of time off makes lessons look safer, and distorts the rest
of the model.** Take a bursty week. The link then dies, and the logger is run for ten minutes a day
for a week, losing every probe.

    python3 examples/make_log.py bursty 604800 > tmp/week.log
    cp tmp/week.log tmp/more.log
    awk 'BEGIN { for (d = 8; d < 15; d++) for (i = 1; i <= 600; i++) print 86400 * d + i, "lost" }' >> tmp/more.log
    tmp/main tmp/week.log
    tmp/main tmp/more.log

| | week.log | more.log |
|-|-|-|
| Uninterrupted lessons, "Estimate" | 2.52% | **9.97%** |
| Uninterrupted lessons, "Seen in this log" | 4 of 224 | 4 of 224 |
| The estimate with `--lesson 20m`, where 91 of 504 were seen | 19.39% | **35.51%** |
| Mean stay in the state that loses 80.38% | 9.9 s | **18.8 s** |
| Mean stay in the good state | 8.5 min | **16.2 min** |
| "How often" | every 8.7 min | **every 16.7 min** |
| "Labeled", in 7 days of probes | 1,005 | 990, or one every 10.2 min |

The right answer for more.log is about that of week.log: a chance of 2.5%, and bursts of 10 s every
8.6 min, beside a dead state. Only lost probes were added, 0.7% of the log, and the week's thousand
bursts are just as they were. A model like that, with the log's own long-run loss of 2.58%, has a
log-likelihood of -30460.7 and gives 2.49%, both worked out separately. The program reports a model
of -30788.0, and four times the chance, with no warning.

It takes less than that to show it. With just the first ten dead minutes, the estimate is 4.18%. It's
worse on a shorter log: README.md's bursty day, with the same checks on days 2 to 8, goes from 1.94%
to 17.78%, where 1 of 32 was seen. The same 70 dead minutes in the middle of the week, with no time
off, rightly give 2.49%.

**2. A month with heavy, scattered loss takes more than "a few seconds at most"** (minor). That's the
limit in rule 10 of NOTES.md and in the ticket. On four cores, with `--join 30s`, this took 9 to 11 s:

    awk 'BEGIN { srand(1); for (i = 1; i <= 2592000; i++) print i, (rand() < .3 ? "lost" : "ok") }'

A month with 10% loss, and half of its lines missing at random, took 20 to 28 s. Both are about as
slow without `--join`. The months from examples/make_log.py take 1 to 1.4 s.

### For the owner to decide
Each of these follows README.md or NOTES.md, but could mislead a user.
1. **An unnoticed restart can hide all of the loss.** Ten runs of 9 min, each numbered from 1, of which
   nine lost every probe, give "Lost 0" and ">99.99%". Two days that are each numbered from 1, with an
   hour's outage in one, are refused as they stand, but give "Lost 0" once they're sorted. The only
   sign is a high count of repeats and late replies. Should that bring a warning?
2. **A logger that skips lines during trouble hides it.** A 10 min outage with every third line
   missing is 200 spells, and "Seen in this log" has 0 interruptions and 30 of 30 lessons. `--join`
   doesn't reach across a missing line, so 20 min of dropping with one line missing in each minute is
   still 21 spells with `--join 30s`. That's the open question in NOTES.md.
3. **Choppy loss never interrupts a lesson.** A link that loses two probes of every three gets
   ">99.99%" of lessons uninterrupted.
4. **"Good" and "bad" are relative.** A state that loses 0.48% is called bad on one link, and one that
   loses 19.82% is called good on another.
5. **Regular loss can label answered probes.** If every tenth probe is lost, a day has 43,200 spells,
   though only 8,640 probes were lost.
6. **A mean stay can rest on time off.** A bursty day and a dead day give the dead state 2.9 days if
   the logger was off for a day between them, and 17.5 days if it was off for 30.
7. **A torn line can pass for a probe.** If a power cut leaves `5000`, and `5001 ok` is then added to
   it, that's probe 50005001. A day's log then reads "Logger off 577.8 days", with no warning.
