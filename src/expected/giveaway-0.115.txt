Order complete: 200 of 200 bags of 50.0 g in 124.878 s

Good bags              200  10,011.5 g
Rejected bags            0       0.0 g
Stale loads discarded    0       0.0 g
Fresh loads left over   12     148.7 g
Loads fed              810  10,160.2 g

Stuck gates: 2
Given away: 11.5 g (0.12% over the labels)
Lost: 0.0 g (0.00% of all fed)
Bag weights: 50.0 g to 51.9 g
Good bags a minute: 96.1
