Log
  Probes        60, numbered 1 to 60 (60 s)
  Lost          26 (43.33%)
  Repeats       0
  Late replies  0
  Logger off    never

Models (the lowest BIC wins)
  Model             Parameters  Log-likelihood   BIC
  independent loss           1           -41.1  86.2
  2 hidden states            4           -15.4  47.2  chosen
  3 hidden states            9           -14.6  66.0

Hidden states
  State     Loss  Share of time  Mean stay
  good    <0.01%         56.67%       17 s
  bad    >99.99%         43.33%       13 s

Bad spells
  Typical length  13 s on average
  How often       once every 30 s
  Labeled         1 in this log (joined from 3)

Likely bad spells
  First  Last  Length      Lost
      1    60    60 s  26 of 60  may be longer

Lessons of 20 s, interrupted by 3 lost probes in a row (3 s)
                            Interrupted        Uninterrupted lessons
  Estimate                  once every 35.2 s  26.81%
  If loss were independent  once every 21.7 s  35.58%
  Seen in this log          3 times in 60 s    0 of 3
  The log is shorter than 10 lessons, so the estimate is rough.
