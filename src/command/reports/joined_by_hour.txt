Log
  Probes        180, numbered 1 to 180 (3 h)
  Lost          25 (13.89%)
  Repeats       0
  Late replies  0
  Logger off    never
  Clock         Mon 2027-02-01 09:00:00 to Mon 2027-02-01 11:59:00

Models (the lowest BIC wins)
  Model             Parameters  Log-likelihood    BIC
  independent loss           1           -72.5  150.3
  2 hidden states            4           -24.1   69.0  chosen
  3 hidden states            9           -22.7   92.2

Hidden states
  State     Loss  Share of time  Mean stay
  good    <0.01%         86.11%   53.1 min
  bad    >99.99%         13.89%    8.6 min

Bad spells
  Typical length  8.6 min on average
  How often       once every 61.6 min
  Labeled         2 in this log (joined from 3)

Likely bad spells
  Began                    First  Last  Length      Lost
  Mon 2027-02-01 09:47:00     48    70  23 min  16 of 23
  Mon 2027-02-01 11:19:00    140   148   9 min    9 of 9

Lessons of 30 min, interrupted by 3 lost probes in a row (3 min)
                            Interrupted        Uninterrupted lessons
  Estimate                  once every 79 min  59.97%
  If loss were independent  once every 7.2 h   93.66%
  Seen in this log          3 times in 3 h     3 of 6
  The log is shorter than 10 lessons, so the estimate is rough.

By hour of the day
  Hour   Probes  Lost    Loss  Spells  Interruptions  Uninterrupted lessons
  09:00      60     8  13.33%       1              1                 1 of 1
  10:00      60     8  13.33%       0              1                 0 of 1
  11:00      60     9  15.00%       1              1                 0 of 1
