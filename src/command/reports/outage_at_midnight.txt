Log
  Probes        50, numbered 1 to 50 (35 s)
  Lost          7 (14.00%)
  Repeats       0
  Late replies  0
  Logger off    never
  Clock         Thu 2026-12-31 23:59:44 to Fri 2027-01-01 00:00:19

Models (the lowest BIC wins)
  Model             Parameters  Log-likelihood   BIC
  independent loss           1           -20.2  44.4
  2 hidden states            4            -7.8  31.2  chosen
  3 hidden states            9            -7.3  49.8

Hidden states
  State     Loss  Share of time  Mean stay
  good    <0.01%         86.00%     32.4 s
  bad    >99.99%         14.00%      5.3 s

Bad spells
  Typical length  5.3 s on average
  How often       once every 37.7 s
  Labeled         1 in this log

Likely bad spells
  Began                    First  Last  Length    Lost
  Thu 2026-12-31 23:59:56     18    24   4.9 s  7 of 7

Lessons of 7 s, interrupted by 3 lost probes in a row (2.1 s)
                            Interrupted         Uninterrupted lessons
  Estimate                  once every 50.1 s   79.91%
  If loss were independent  once every 4.9 min  98.08%
  Seen in this log          1 time in 35 s      3 of 5
  The log is shorter than 10 lessons, so the estimate is rough.

By hour of the day
  Hour   Probes  Lost    Loss  Spells  Interruptions  Uninterrupted lessons
  00:00      28     2   7.14%       0              0                 1 of 1
  23:00      22     5  22.73%       1              1                 0 of 0
