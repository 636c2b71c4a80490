# Reviews

## 2027-01-08, at 014bd9d
### What I tried
- 4,000 drawn logs, shuffled and with repeats and time off, under drawn options. The joined spells,
  their losses and dates, the chosen hours and the hourly table all matched a separate plain version.
  `--join` changed no model or lesson figure.
- 600 simulated links of two and three states, with no time off. Only one fit was more than 8 in
  log-likelihood below the model that made its log, and that was by 10.
- Outages at the ends of a log and beside time off, regular loss, the highest probe numbers, odd
  bytes and line endings, a 50 MB comment, and malformed times, clocks and hours. A log that's given
  twice, cut short, replaced while it's read or reached through a link, and the report piped back in.
  Nothing panicked.
- Month-long logs with light and heavy loss, missing lines and shuffled lines.

### Bugs
**1. Logging an outage between stretches of time off makes lessons look safer, and distorts the rest
of the model.** Take a bursty week. The link then dies, and the logger is run for ten minutes a day
for a week, losing every probe.

    python3 examples/make_log.py bursty 604800 > tmp/week.log
    cp tmp/week.log tmp/more.log
    awk 'BEGIN { for (d = 8; d < 15; d++) for (i = 1; i <= 600; i++) print 86400 * d + i, "lost" }' >> tmp/more.log
    tmp/main tmp/week.log
    tmp/main tmp/more.log

| | week.log | more.log |
|-|-|-|
| Uninterrupted lessons, "Estimate" | 2.52% | **9.97%** |
| Uninterrupted lessons, "Seen in this log" | 4 of 224 | 4 of 224 |
| The estimate with `--lesson 20m`, where 91 of 504 were seen | 19.39% | **35.51%** |
| Mean stay in the state that loses 80.38% | 9.9 s | **18.8 s** |
| Mean stay in the good state | 8.5 min | **16.2 min** |
| "How often" | every 8.7 min | **every 16.7 min** |
| "Labeled", in 7 days of probes | 1,005 | 990, or one every 10.2 min |

The right answer for more.log is about that of week.log: a chance of 2.5%, and bursts of 10 s every
8.6 min, beside a dead state. Only lost probes were added, 0.7% of the log, and the week's thousand
bursts are just as they were. A model like that, with the log's own long-run loss of 2.58%, has a
log-likelihood of -30460.7 and gives 2.49%, both worked out separately. The program reports a model
of -30788.0, and four times the chance, with no warning.

It takes less than that to show it. With just the first ten dead minutes, the estimate is 4.18%. It's
worse on a shorter log: README.md's bursty day, with the same checks on days 2 to 8, goes from 1.94%
to 17.78%, where 1 of 32 was seen. The same 70 dead minutes in the middle of the week, with no time
off, rightly give 2.49%.

**2. A month with heavy, scattered loss takes more than "a few seconds at most"** (minor). That's the
limit in rule 10 of NOTES.md and in the ticket. On four cores, with `--join 30s`, this took 9 to 11 s:

    awk 'BEGIN { srand(1); for (i = 1; i <= 2592000; i++) print i, (rand() < .3 ? "lost" : "ok") }'

A month with 10% loss, and half of its lines missing at random, took 20 to 28 s. Both are about as
slow without `--join`. The months from examples/make_log.py take 1 to 1.4 s.

### For the owner to decide
Each of these follows README.md or NOTES.md, but could mislead a user.
1. **An unnoticed restart can hide all of the loss.** Ten runs of 9 min, each numbered from 1, of which
   nine lost every probe, give "Lost 0" and ">99.99%". Two days that are each numbered from 1, with an
   hour's outage in one, are refused as they stand, but give "Lost 0" once they're sorted. The only
   sign is a high count of repeats and late replies. Should that bring a warning?
2. **A logger that skips lines during trouble hides it.** A 10 min outage with every third line
   missing is 200 spells, and "Seen in this log" has 0 interruptions and 30 of 30 lessons. `--join`
   doesn't reach across a missing line, so 20 min of dropping with one line missing in each minute is
   still 21 spells with `--join 30s`. That's the open question in NOTES.md.
3. **Choppy loss never interrupts a lesson.** A link that loses two probes of every three gets
   ">99.99%" of lessons uninterrupted.
4. **"Good" and "bad" are relative.** A state that loses 0.48% is called bad on one link, and one that
   loses 19.82% is called good on another.
5. **Regular loss can label answered probes.** If every tenth probe is lost, a day has 43,200 spells,
   though only 8,640 probes were lost.
6. **A mean stay can rest on time off.** A bursty day and a dead day give the dead state 2.9 days if
   the logger was off for a day between them, and 17.5 days if it was off for 30.
7. **A torn line can pass for a probe.** If a power cut leaves `5000`, and `5001 ok` is then added to
   it, that's probe 50005001. A day's log then reads "Logger off 577.8 days", with no warning.

## 2027-01-08, a second review, at 2b51092
The code is the same, so the bugs above still stand. This review looks mainly at links that have
several kinds of trouble in one log.

### What I tried
- About 750 logs that mix evening congestion, rain, short dropouts and an outage. Each was compared
  with a separate fit (Baum-Welch) and with "Seen in this log". Five fits were more than 8 lower in
  log-likelihood, and 12 other estimates were over 30 points from what was seen. That led to bug 1.
- 700 simulated links with time off: school hours only, a logger that's on for part of each hour or
  day, and only every second or fifth number. Only two fits were more than 5 below the model that
  made the log, and neither changed the chance by 2 points. Also outages that cross the edge of
  `--hours`, or fill whole school days.
- 8,000 logs of clean, dead and lossy stretches, from one probe long, with up to 10^16 numbers of
  time off. None panicked, printed NaN or took over 5 s.
- Intervals from 100 µs to 400 days, fractional and compound times, and a dropout as long as the
  lesson. A bursty year took 12 s and 1.6 GB, or 15 s with the clock, hourly table and joining.

### Bugs
Neither needs time off or an option. Save this as tmp/link.py. It adds dropouts of 3 s at random
times, one shower that loses 30% and one outage to a week of steady 2% loss.

    import random, sys
    seed, dropouts, shower, outage = map(int, sys.argv[1:])
    r = random.Random(seed)
    starts = [int(r.random() * 604800) for _ in range(dropouts)]
    lost = {start + i for start in starts for i in range(3)}
    lost |= {n for n in range(20001, 20001 + shower) if r.random() < 0.3}
    lost |= set(range(50001, 50001 + outage))
    for n, line in enumerate(open("tmp/steady.log"), 1):
        print(f"{n} lost" if n in lost else line.strip())

**1. One outage hides 200 dropouts, and lessons then look 96% safe where 40% were.**

    python3 examples/make_log.py steady 604800 > tmp/steady.log
    python3 tmp/link.py 6 200 1800 0 | tmp/main
    python3 tmp/link.py 6 200 1800 600 | tmp/main

| | No outage | One outage of 10 min |
|-|-|-|
| Uninterrupted lessons, "Estimate" | 57.21% | **96.14%** |
| Uninterrupted lessons, "Seen in this log" | 89 of 224 | 89 of 224 |
| Interrupted, where both logs have 249 in 7 days | every 60.1 min | **every 3.3 h** |
| "Typical length" | 3.9 s | **15.1 min** |
| "How often" | every 12.3 min | **every 2.6 days** |
| "Labeled" | 221 | **2** |

The right answer for the second log is about 44%, with the dropouts still labeled, since only losses
were added. A model of three states, with the log's own long-run loss, has a log-likelihood of
-62013.7 and gives 44.17%, both worked out separately. The program chooses one of -62164.3, whose BIC
is 301 higher, with no warning. The likelier model's states lose 1.97%, 33.27% and 100%. The first
moves to the others with chances 0.00000169 and 0.000479, and they move back with 0.000564 and 0.2232.

README.md allows that the fit may miss the best model, but here that reverses the advice to a school.
It isn't one unlucky log: with 150 dropouts, seven of the seeds 1 to 10 give about 96%, where about
half of the lessons were uninterrupted. The other three give 55% or 56%.

**Finding a likelier model may not be enough.** With a shower of 2 h, an outage of 1 h takes the
estimate from 56.27% to 94.97%, where 87 of 224 were seen in both. My separate fit found no likelier
model of three states for that log.

    python3 tmp/link.py 6 200 7200 0 | tmp/main
    python3 tmp/link.py 6 200 7200 3600 | tmp/main

**2. A hundred short dropouts on a steady link can make a bad spell of every lost probe.** These two
logs differ only in when their dropouts come. With no dropouts, the week has no bad spells.

    python3 tmp/link.py 4 100 0 0 | tmp/main
    python3 tmp/link.py 3 100 0 0 | tmp/main

| | Seed 4 | Seed 3 |
|-|-|-|
| Loss in the good state | 1.92% | **<0.01%** |
| "How often" | every 21.6 min | **every 50.6 s** |
| "Labeled" | 102 | **11,858** |
| "Labeled", with `--join 30s` | 102 | **6,390** |

The right answer for both is about 100 spells, on a link that otherwise loses 2% independently. That's
the harmless loss which SPEC.md sets apart from loss that bunches. With seed 3, all 12,301 lost probes
are labeled, and 11,523 of the spells are a single probe. With `--join 30s`, the ten longest are then
stretches such as "2.2 min, 6 of 132" lost. Five of the seeds 1 to 10 label over 11,800 spells. The
chosen model does have the report's lowest BIC, but README.md only warns of such labels for loss at
regular intervals, and this log has none.

### For the owner to decide
Each of these follows README.md or NOTES.md, but could mislead a user.
1. **The report never says when its estimate is far from what was seen,** as in bug 1 of both
   reviews. It errs the other way too. Lose probes 50001 to 53600 of a stormy week, and
   `--dropout 30s` gives "once every 7.7 h", beside "1 time in 7 days". Should that bring a warning?
2. **A sparse log gets a confident estimate.** A bursty month gives 2.42%. Just its every 60th line, as
   from a logger that numbers by the second and probes once a minute, gives 98.41%. That isn't called
   rough, though no two probes in a row were logged, so no dropout could have been seen.
3. **Ten clean lessons are enough for "less than once a year".** 7.5 h with no loss gives that and
   ">99.99%", and isn't called rough. A link that drops out once a day would usually log the same.
4. **"Typical length" is a mean, so one outage can set it.** One outage of 6 h in a bursty week takes
   it from 9.9 s to 29.2 s, though the other spells, nearly a thousand, are as they were.
