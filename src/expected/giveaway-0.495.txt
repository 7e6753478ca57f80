Order complete: 200 of 200 bags of 50.0 g in 128.347 s

Good bags              200  10,049.5 g
Rejected bags            0       0.0 g
Stale loads discarded    4      56.6 g
Fresh loads left over    9     119.9 g
Loads fed              821  10,226.0 g

Stuck gates: 6
Given away: 49.5 g (0.50% over the labels)
Lost: 56.6 g (0.55% of all fed)
Bag weights: 50.0 g to 58.9 g
Good bags a minute: 93.5
