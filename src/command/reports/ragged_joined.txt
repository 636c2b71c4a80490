Bad spells
  Typical length  3.8 s on average
  How often       once every 12.4 s
  Labeled         4 in this log (joined from 6)

Likely bad spells
  First  Last  Length      Lost
     43    69    27 s  21 of 27
     78    83     6 s    6 of 6
     99   101     3 s    3 of 3
    120   120     1 s    1 of 1  may be longer

Lessons of 20 s, interrupted by 3 lost probes in a row (3 s)
                            Interrupted        Uninterrupted lessons
  Estimate                  once every 22.8 s  29.98%
  If loss were independent  once every 49.3 s  66.97%
  Seen in this log          5 times in 2 min   3 of 6
  The log is shorter than 10 lessons, so the estimate is rough.
