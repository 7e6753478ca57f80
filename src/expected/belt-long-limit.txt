Order complete: 200 of 200 bags of 200.0 g in 1288.924 s

Good bags                200  40,020.7 g
Rejected bags              5     748.8 g
Stale loads discarded      0       0.0 g
Loads dumped               0       0.0 g
Fresh loads left over    185  10,053.1 g
Loads fed              1,008  50,822.6 g

Stuck gates: 5
Loads sent back: 981
Given away: 20.7 g (0.05% over the labels)
Lost: 748.8 g (1.47% of all fed)
Bag weights: 200.0 g to 200.2 g
Good bags a minute: 9.3
