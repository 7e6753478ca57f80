Order complete: 100 of 100 bags of 28.3 g in 60.700 s

Good bags              100  2,835.3 g
Rejected bags            0      0.0 g
Stale loads discarded    0      0.0 g
Fresh loads left over   12     94.9 g
Loads fed              410  2,930.2 g

Stuck gates: 1
Given away: 5.3 g (0.19% over the labels)
Lost: 0.0 g (0.00% of all fed)
Bag weights: 28.3 g to 28.8 g
Good bags a minute: 98.8
