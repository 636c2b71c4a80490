Log
  Probes        80, numbered 1 to 80 (80 s)
  Lost          16 (20.00%)
  Repeats       0
  Late replies  0
  Logger off    never

Models (the lowest BIC wins)
  Model             Parameters  Log-likelihood   BIC
  independent loss           1           -40.0  84.4
  2 hidden states            4           -15.1  47.8  chosen
  3 hidden states            9           -14.2  67.9

Hidden states
  State     Loss  Share of time  Mean stay
  good    <0.01%         80.00%     33.5 s
  bad    >99.99%         20.00%      8.4 s

Bad spells
  Typical length  8.4 s on average
  How often       once every 41.9 s
  Labeled         2 in this log

Likely bad spells
  First  Last  Length    Lost
     11    18     8 s  8 of 8
     51    58     8 s  8 of 8

Lessons of 20 s, interrupted by 3 lost probes in a row (3 s)
                            Interrupted         Uninterrupted lessons
  Estimate                  once every 54 s     57.07%
  If loss were independent  once every 2.6 min  88.76%
  Seen in this log          2 times in 80 s     2 of 4
  The log is shorter than 10 lessons, so the estimate is rough.
