Log
  Probes        24, numbered 0 to 23 (4 h)
  Lost          4 (16.67%)
  Repeats       0
  Late replies  0
  Logger off    never
  Clock         Mon 2027-02-01 09:30:00 to Mon 2027-02-01 13:20:00

Chosen hours
  Probes    15 (2.5 h)
  Lost      3 (20.00%)
  Left out  9

Models (the lowest BIC wins)
  Model             Parameters  Log-likelihood   BIC
  independent loss           1            -7.5  17.7  chosen
  2 hidden states            4            -7.4  25.5
  3 hidden states            9            -6.4  37.1

Bad spells
  None, since no bursty model beats independent loss.

Lessons of 30 min, interrupted by 1 lost probe (10 min)
                    Interrupted          Uninterrupted lessons
  Estimate          once every 62.5 min  51.20%
  Seen in this log  2 times in 2.5 h     3 of 5
  The log is shorter than 10 lessons, so the estimate is rough.

By hour of the day
  Hour   Probes  Lost    Loss  Spells  Interruptions  Uninterrupted lessons
  09:00       3     0   0.00%       0              0                 0 of 0
  10:00       6     1  16.67%       0              1                 0 of 1
  11:00       6     2  33.33%       0              1                 0 of 1
