Order complete: 200 of 200 bags of 50.0 g in 125.596 s

Good bags              200  10,038.8 g
Rejected bags            0       0.0 g
Stale loads discarded    0       0.0 g
Fresh loads left over   10     128.2 g
Loads fed              811  10,167.0 g

Stuck gates: 3
Given away: 38.8 g (0.39% over the labels)
Lost: 0.0 g (0.00% of all fed)
Bag weights: 50.0 g to 58.1 g
Good bags a minute: 95.5
