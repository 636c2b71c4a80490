Log
  Probes        71, numbered 0 to 455 (11.8 h)
  Lost          28 (39.44%)
  Repeats       2
  Late replies  1
  Logger off    2.7 days
  Clock         Fri 2027-02-05 08:00:00 to Mon 2027-02-08 11:50:00

Chosen hours
  Probes    47 (7.8 h)
  Lost      10 (21.28%)
  Left out  24

Models (the lowest BIC wins)
  Model             Parameters  Log-likelihood   BIC
  independent loss           1           -24.3  52.5
  2 hidden states            4           -17.0  49.4  chosen
  3 hidden states            9           -15.8  66.3

Hidden states
  State     Loss  Share of time  Mean stay
  good    <0.01%         78.72%        2 h
  bad    >99.99%         21.28%   32.7 min

Bad spells
  Typical length  32.7 min on average
  How often       once every 2.6 h
  Labeled         4 in this log

Likely bad spells
  Began                    First  Last  Length    Lost
  Fri 2027-02-05 09:00:00      6     8  30 min  3 of 3  may be longer
  Fri 2027-02-05 11:40:00     22    23  20 min  2 of 2  may be longer
  Fri 2027-02-05 14:50:00     41    41  10 min  1 of 1  may be longer
  Mon 2027-02-08 09:50:00    443   446  40 min  4 of 4

Lessons of 40 min, interrupted by 2 lost probes in a row (20 min)
                            Interrupted       Uninterrupted lessons
  Estimate                  once every 3.7 h  76.20%
  If loss were independent  once every 4.7 h  88.35%
  Seen in this log          3 times in 7.8 h  8 of 10
