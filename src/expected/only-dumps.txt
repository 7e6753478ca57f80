Order stalled: 0 of 1 bag of 100,000.0 g in 600.000 s

Good bags                0           0.0 g
Rejected bags            0           0.0 g
Stale loads discarded    0           0.0 g
Loads dumped           583  14,581,860.4 g
Fresh loads left over    7     186,157.2 g
Loads fed              590  14,768,017.6 g

Stuck gates: 0
Given away: 0.0 g
Lost: 14,581,860.4 g (98.74% of all fed)
Bag weights: none
Good bags a minute: 0.0
