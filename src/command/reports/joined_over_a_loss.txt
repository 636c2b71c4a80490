Log
  Probes        300, numbered 1 to 300 (5 min)
  Lost          50 (16.67%)
  Repeats       2
  Late replies  1
  Logger off    never

Models (the lowest BIC wins)
  Model             Parameters  Log-likelihood    BIC
  independent loss           1          -135.2  276.0
  2 hidden states            4           -75.2  173.1  chosen
  3 hidden states            9           -74.1  199.6

Hidden states
  State     Loss  Share of time  Mean stay
  good     4.59%         87.34%     81.7 s
  bad    >99.99%         12.66%     11.8 s

Bad spells
  Typical length  11.8 s on average
  How often       once every 93.5 s
  Labeled         2 in this log (joined from 3)

Likely bad spells
  First  Last  Length      Lost
     41    84    44 s  25 of 44
    181   194    14 s  14 of 14

Lessons of 20 s, interrupted by 3 lost probes in a row (3 s)
                            Interrupted         Uninterrupted lessons
  Estimate                  once every 109.7 s  74.75%
  If loss were independent  once every 4.3 min  93.14%
  Seen in this log          3 times in 5 min    11 of 15
