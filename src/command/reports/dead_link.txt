Log
  Probes        6, numbered 7 to 12 (6 s)
  Lost          6 (100.00%)
  Repeats       1
  Late replies  0
  Logger off    never

Models (the lowest BIC wins)
  Model             Parameters  Log-likelihood  BIC
  independent loss           1             0.0  1.8  chosen

Bad spells
  None, since no bursty model beats independent loss.

Lessons of 4 s, interrupted by 3 lost probes in a row (3 s)
                    Interrupted    Uninterrupted lessons
  Estimate          all the time   <0.01%
  Seen in this log  1 time in 6 s  0 of 1
  The log is shorter than 10 lessons, so the estimate is rough.
