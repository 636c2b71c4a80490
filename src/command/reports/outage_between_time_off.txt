Log
  Probes        660, numbered 1 to 1260 (11 min)
  Lost          201 (30.45%)
  Repeats       0
  Late replies  0
  Logger off    10 min

Models (the lowest BIC wins)
  Model             Parameters  Log-likelihood    BIC
  independent loss           1          -405.7  817.9
  2 hidden states            4          -185.8  397.6
  3 hidden states            9          -145.7  349.9  chosen

Hidden states
  State     Loss  Share of time  Mean stay
  good    <0.01%         61.51%     47.7 s
  bad     60.44%         20.30%     15.7 s
  bad    >99.99%         18.18%    6.1 min

Bad spells
  Typical length  29.8 s on average
  How often       once every 77.5 s
  Labeled         9 in this log

Likely bad spells
  First  Last  Length      Lost
     23    57    35 s  23 of 35
    127   151    25 s  15 of 25
    321   334    14 s  10 of 14
    373   375     3 s    3 of 3
    390   411    22 s  13 of 22
    452   467    16 s   8 of 16
    492   500     9 s    7 of 9  may be longer
    701   760    60 s  60 of 60  may be longer
    961  1020    60 s  60 of 60  may be longer

Lessons of 20 s, interrupted by 3 lost probes in a row (3 s)
                            Interrupted         Uninterrupted lessons
  Estimate                  once every 57.3 s   58.07%
  If loss were independent  once every 50.9 s   67.89%
  Seen in this log          14 times in 11 min  19 of 33
