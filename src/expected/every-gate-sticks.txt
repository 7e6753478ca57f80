Order stalled: 0 of 3 bags of 50.0 g in 600.000 s

Good bags                0      0.0 g
Rejected bags            0      0.0 g
Stale loads discarded  176  2,213.2 g
Fresh loads left over    5     77.5 g
Loads fed              181  2,290.7 g

Stuck gates: 262
Given away: 0.0 g
Lost: 2,213.2 g (96.62% of all fed)
Bag weights: none
Good bags a minute: 0.0
