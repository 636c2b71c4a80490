Log
  Probes        379, numbered 1 to 380 (6.3 min)
  Lost          105 (27.70%)
  Repeats       0
  Late replies  0
  Logger off    1 s

Models (the lowest BIC wins)
  Model             Parameters  Log-likelihood    BIC
  independent loss           1          -223.7  453.3
  2 hidden states            4           -91.9  207.6  chosen
  3 hidden states            9           -86.4  226.2

Hidden states
  State     Loss  Share of time  Mean stay
  good    <0.01%         72.30%     21.3 s
  bad    >99.99%         27.70%      8.2 s

Bad spells
  Typical length  8.2 s on average
  How often       once every 29.4 s
  Labeled         12 in this log (joined from 13)

Likely bad spells
  First  Last  Length      Lost
     11    27    17 s  14 of 17
     51    57     7 s    7 of 7
     62    69     8 s    8 of 8
    101   110    10 s  10 of 10
    131   136     6 s    6 of 6
    161   167     7 s    7 of 7
    191   199     9 s    9 of 9
    221   231    11 s  11 of 11
    251   257     7 s    7 of 7
    281   288     8 s    8 of 8
    311   322    12 s  12 of 12
    351   356     6 s    6 of 6

Lessons of 20 s, interrupted by 3 lost probes in a row (3 s)
                            Interrupted          Uninterrupted lessons
  Estimate                  once every 38.2 s    42.64%
  If loss were independent  once every 65 s      74.26%
  Seen in this log          13 times in 6.3 min  5 of 18
