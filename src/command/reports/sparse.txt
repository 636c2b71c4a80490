Log
  Probes        50, numbered 60 to 3000 (50 s)
  Lost          0 (0.00%)
  Repeats       0
  Late replies  0
  Logger off    48.2 min

Models (the lowest BIC wins)
  Model             Parameters  Log-likelihood  BIC
  independent loss           1             0.0  3.9  chosen

Bad spells
  None, since no bursty model beats independent loss.

Lessons of 5 s, interrupted by 3 lost probes in a row (3 s)
                    Interrupted            Uninterrupted lessons
  Estimate          less than once a year  >99.99%
  Seen in this log  0 times in 50 s        no whole lesson was logged
  Fewer than 10 whole lessons were logged, so the estimate may be far out.
