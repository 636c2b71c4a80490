Log
  Probes        120, numbered 1 to 120 (2 min)
  Lost          37 (30.83%)
  Repeats       0
  Late replies  0
  Logger off    never

Models (the lowest BIC wins)
  Model             Parameters  Log-likelihood    BIC
  independent loss           1           -74.1  153.1
  2 hidden states            4           -51.2  121.5  chosen
  3 hidden states            9           -48.7  140.5

Hidden states
  State     Loss  Share of time  Mean stay
  good    <0.01%         69.17%      8.6 s
  bad    >99.99%         30.83%      3.8 s
