Bad spells
  Typical length  3.8 s on average
  How often       once every 12.4 s
  Labeled         6 in this log

Likely bad spells
  First  Last  Length    Lost
     43    49     7 s  7 of 7
     54    59     6 s  6 of 6
     62    69     8 s  8 of 8
     78    83     6 s  6 of 6
     99   101     3 s  3 of 3
    120   120     1 s  1 of 1  may be longer

Lessons of 20 s, interrupted by 5 lost probes in a row (5 s)
                            Interrupted         Uninterrupted lessons
  Estimate                  once every 41.7 s   58.50%
  If loss were independent  once every 8.6 min  96.85%
  Seen in this log          4 times in 2 min    4 of 6
  The log is shorter than 10 lessons, so the estimate is rough.
