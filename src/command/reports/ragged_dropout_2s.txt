Bad spells
  Typical length  3.8 s on average
  How often       once every 12.4 s
  Labeled         8 in this log

Likely bad spells
  First  Last  Length    Lost
     43    49     7 s  7 of 7
     54    59     6 s  6 of 6
     62    69     8 s  8 of 8
     74    75     2 s  2 of 2
     78    83     6 s  6 of 6
     94    95     2 s  2 of 2
     99   101     3 s  3 of 3
    120   120     1 s  1 of 1  may be longer

Lessons of 20 s, interrupted by 2 lost probes in a row (2 s)
                            Interrupted        Uninterrupted lessons
  Estimate                  once every 16.8 s  16.27%
  If loss were independent  once every 15.2 s  21.38%
  Seen in this log          7 times in 2 min   3 of 6
  The log is shorter than 10 lessons, so the estimate is rough.
