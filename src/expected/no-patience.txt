Order complete: 200 of 200 bags of 50.0 g in 119.314 s

Good bags              200  10,087.6 g
Rejected bags            0       0.0 g
Stale loads discarded    1      15.1 g
Fresh loads left over   12     157.3 g
Loads fed              819  10,260.0 g

Stuck gates: 3
Given away: 87.6 g (0.88% over the labels)
Lost: 15.1 g (0.15% of all fed)
Bag weights: 50.0 g to 58.3 g
Good bags a minute: 100.6
