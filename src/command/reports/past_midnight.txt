Log
  Probes        60, numbered 1 to 60 (2.5 days)
  Lost          6 (10.00%)
  Repeats       0
  Late replies  0
  Logger off    never
  Clock         Sat 2027-02-06 20:00:00 to Tue 2027-02-09 07:00:00

Chosen hours
  Probes    10 (10 h)
  Lost      3 (30.00%)
  Left out  50

Models (the lowest BIC wins)
  Model             Parameters  Log-likelihood   BIC
  independent loss           1            -6.1  14.5  chosen
  2 hidden states            4            -6.1  21.4
  3 hidden states            9            -6.1  32.9

Bad spells
  None, since no bursty model beats independent loss.

Lessons of 2 h, interrupted by 1 lost probe (60 min)
                    Interrupted       Uninterrupted lessons
  Estimate          once every 4.8 h  49.00%
  Seen in this log  3 times in 10 h   2 of 4
  The log is shorter than 10 lessons, so the estimate is rough.

By hour of the day
  Hour   Probes  Lost    Loss  Spells  Interruptions  Uninterrupted lessons
  00:00       2     1  50.00%       0              1                 0 of 2
  01:00       2     1  50.00%       0              1                 0 of 0
  21:00       2     0   0.00%       0              0                 2 of 2
  22:00       2     0   0.00%       0              0                 1 of 2
  23:00       2     1  50.00%       0              1                 0 of 2
