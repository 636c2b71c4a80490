Log
  Probes        100, numbered 1 to 100 (3.3 min)
  Lost          32 (32.00%)
  Repeats       0
  Late replies  0
  Logger off    never

Models (the lowest BIC wins)
  Model             Parameters  Log-likelihood    BIC
  independent loss           1           -62.7  130.0
  2 hidden states            4           -27.6   73.6  chosen
  3 hidden states            9           -25.8   93.0

Hidden states
  State     Loss  Share of time  Mean stay
  good    <0.01%         68.00%     34.7 s
  bad    >99.99%         32.00%     16.3 s

Bad spells
  Typical length  16.3 s on average
  How often       once every 51 s
  Labeled         3 in this log (joined from 4)

Likely bad spells
  First  Last  Length      Lost
     11    29    38 s  16 of 19
     34    41    16 s    8 of 8
     75    82    16 s    8 of 8

Lessons of 40 s, interrupted by 3 lost probes in a row (6 s)
                            Interrupted         Uninterrupted lessons
  Estimate                  once every 66.3 s   35.58%
  If loss were independent  once every 89.8 s   64.12%
  Seen in this log          4 times in 3.3 min  2 of 5
  The log is shorter than 10 lessons, so the estimate is rough.
