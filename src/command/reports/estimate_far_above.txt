Log
  Probes        100, numbered 1 to 100 (100 s)
  Lost          8 (8.00%)
  Repeats       0
  Late replies  0
  Logger off    never

Models (the lowest BIC wins)
  Model             Parameters  Log-likelihood   BIC
  independent loss           1           -27.9  60.4  chosen
  2 hidden states            4           -27.8  74.0
  3 hidden states            9           -26.0  93.4

Bad spells
  None, since no bursty model beats independent loss.

Lessons of 10 s, interrupted by 1 lost probe (1 s)
                    Interrupted        Uninterrupted lessons
  Estimate          once every 13.6 s  43.44%
  Seen in this log  7 times in 100 s   2 of 10
  The estimate is far from what was seen, so the model may not suit this link.
