Log
  Probes        100, numbered 1 to 100 (100 s)
  Lost          9 (9.00%)
  Repeats       0
  Late replies  0
  Logger off    never

Models (the lowest BIC wins)
  Model             Parameters  Log-likelihood    BIC
  independent loss           1           -30.3   65.1  chosen
  2 hidden states            4           -29.7   77.7
  3 hidden states            9           -29.3  100.0

Bad spells
  None, since no bursty model beats independent loss.

Lessons of 10 s, interrupted by 1 lost probe (1 s)
                    Interrupted        Uninterrupted lessons
  Estimate          once every 12.2 s  38.94%
  Seen in this log  8 times in 100 s   6 of 10
  The estimate is far from what was seen, so the model may not suit this link.
