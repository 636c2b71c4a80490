Log
  Probes        400, numbered 1 to 400 (6.7 min)
  Lost          111 (27.75%)
  Repeats       0
  Late replies  0
  Logger off    never

Models (the lowest BIC wins)
  Model             Parameters  Log-likelihood    BIC
  independent loss           1          -236.2  478.5
  2 hidden states            4           -98.4  220.7  chosen
  3 hidden states            9           -92.6  239.1

Hidden states
  State     Loss  Share of time  Mean stay
  good    <0.01%         72.25%     20.8 s
  bad    >99.99%         27.75%        8 s

Bad spells
  Typical length  8 s on average
  How often       once every 28.8 s
  Labeled         12 in this log (joined from 14)

The 10 longest likely bad spells (--all-spells lists the rest)
  First  Last  Length      Lost
     11    18     8 s    8 of 8
     41    49     9 s    9 of 9
     71    77     7 s    7 of 7
    101   110    10 s  10 of 10
    131   138     8 s    8 of 8
    191   199     9 s    9 of 9
    221   231    11 s  11 of 11
    281   288     8 s    8 of 8
    311   322    12 s  12 of 12
    351   373    23 s  15 of 23

Lessons of 20 s, interrupted by 3 lost probes in a row (3 s)
                            Interrupted          Uninterrupted lessons
  Estimate                  once every 37.6 s    42.25%
  If loss were independent  once every 64.8 s    74.16%
  Seen in this log          14 times in 6.7 min  7 of 20
