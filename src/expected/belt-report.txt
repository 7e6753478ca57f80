Order complete: 6 of 6 bags of 50.0 g in 12.576 s

Good bags               6  300.5 g
Rejected bags           1   27.9 g
Stale loads discarded   0    0.0 g
Loads dumped            0    0.0 g
Fresh loads left over   4   49.7 g
Loads fed              30  378.1 g

Stuck gates: 2
Loads sent back: 3
Given away: 0.5 g (0.17% over the labels)
Lost: 27.9 g (7.38% of all fed)
Bag weights: 50.0 g to 50.4 g
Good bags a minute: 28.6
