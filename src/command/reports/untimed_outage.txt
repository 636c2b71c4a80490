Log
  Probes        208, numbered 1 to 1008 (3.5 min)
  Lost          28 (13.46%)
  Repeats       0
  Late replies  0
  Logger off    13.3 min

Models (the lowest BIC wins)
  Model             Parameters  Log-likelihood    BIC
  independent loss           1           -82.2  169.7
  2 hidden states            4           -58.5  138.4  chosen
  3 hidden states            9           -51.8  151.6

Hidden states
  State     Loss  Share of time  Mean stay
  good    <0.01%         86.54%    unknown
  bad    >99.99%         13.46%    unknown

Bad spells
  Typical length  unknown, since no spell was seen to begin or end
  How often       unknown
  Labeled         1 in this log

Likely bad spells
  First  Last  Length    Lost
   1001  1008     8 s  8 of 8  may be longer

Lessons of 20 s, interrupted by 3 lost probes in a row (3 s)
                            Interrupted         Uninterrupted lessons
  Estimate                  unknown             65.46%
  If loss were independent  once every 7.9 min  96.21%
  Seen in this log          1 time in 3.5 min   10 of 10
  The estimate is far from what was seen, so the model may not suit this link.
