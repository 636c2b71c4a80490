Log
  Probes        120, numbered 1 to 120 (2 min)
  Lost          35 (29.17%)
  Repeats       0
  Late replies  0
  Logger off    never

Models (the lowest BIC wins)
  Model             Parameters  Log-likelihood    BIC
  independent loss           1           -72.4  149.7
  2 hidden states            4           -33.7   86.5  chosen
  3 hidden states            9           -31.3  105.7

Hidden states
  State     Loss  Share of time  Mean stay
  good    <0.01%         70.83%     17.3 s
  bad    >99.99%         29.17%      7.1 s

Bad spells
  Typical length  7.1 s on average
  How often       once every 24.4 s
  Labeled         3 in this log (joined from 5)

Likely bad spells
  First  Last  Length      Lost
     14    40    27 s  20 of 27
     47    53     7 s    7 of 7
     90    97     8 s    8 of 8

Lessons of 20 s, interrupted by 3 lost probes in a row (3 s)
                            Interrupted        Uninterrupted lessons
  Estimate                  once every 33 s    38.18%
  If loss were independent  once every 56.9 s  70.93%
  Seen in this log          5 times in 2 min   2 of 6
  The log is shorter than 10 lessons, so the estimate is rough.
