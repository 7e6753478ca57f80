Order complete: 1,000 of 1,000 bags of 0.1 g in 581.202 s

Good bags              1,000  100.0 g
Rejected bags              0    0.0 g
Stale loads discarded     10    1.0 g
Fresh loads left over     29    2.9 g
Loads fed              1,039  103.9 g

Stuck gates: 10
Given away: 0.0 g (0.00% over the labels)
Lost: 1.0 g (0.96% of all fed)
Bag weights: 0.1 g to 0.1 g
Good bags a minute: 103.2
