Order complete: 8 of 8 bags of 50.0 g in 16.966 s

Good bags               8  400.0 g
Rejected bags           0    0.0 g
Stale loads discarded   5   61.9 g
Loads dumped            0    0.0 g
Fresh loads left over   4   51.1 g
Loads fed              42  513.0 g

Stuck gates: 0
Loads sent back: 6
Given away: 0.0 g (0.00% over the labels)
Lost: 61.9 g (12.07% of all fed)
Bag weights: 50.0 g to 50.0 g
Good bags a minute: 28.3
