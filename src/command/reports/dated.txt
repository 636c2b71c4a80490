Log
  Probes        60, numbered 1 to 60 (60 min)
  Lost          15 (25.00%)
  Repeats       0
  Late replies  0
  Logger off    never
  Clock         Tue 2028-02-29 23:30:30 to Wed 2028-03-01 00:29:30

Models (the lowest BIC wins)
  Model             Parameters  Log-likelihood   BIC
  independent loss           1           -33.7  71.6
  2 hidden states            4           -14.3  45.0  chosen
  3 hidden states            9           -13.4  63.7

Hidden states
  State     Loss  Share of time  Mean stay
  good    <0.01%         75.00%   23.6 min
  bad    >99.99%         25.00%    7.9 min

Bad spells
  Typical length  7.9 min on average
  How often       once every 31.4 min
  Labeled         2 in this log

Likely bad spells
  Began                    First  Last  Length    Lost
  Tue 2028-02-29 23:40:30     11    18   8 min  8 of 8
  Wed 2028-03-01 00:10:30     41    47   7 min  7 of 7

Lessons of 10 min, interrupted by 3 lost probes in a row (3 min)
                            Interrupted          Uninterrupted lessons
  Estimate                  once every 41.3 min  64.75%
  If loss were independent  once every 85.3 min  90.39%
  Seen in this log          2 times in 60 min    4 of 6
  The log is shorter than 10 lessons, so the estimate is rough.
