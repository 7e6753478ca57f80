Order complete: 2,000 of 2,000 bags of 200.0 g in 12054.933 s

Good bags               2,000  400,192.0 g
Rejected bags              77   11,749.5 g
Stale loads discarded   4,580  235,705.3 g
Loads dumped                0        0.0 g
Fresh loads left over       6      284.5 g
Loads fed              12,965  647,931.3 g

Stuck gates: 80
Loads sent back: 8,419
Given away: 192.0 g (0.05% over the labels)
Lost: 247,454.8 g (38.19% of all fed)
Bag weights: 200.0 g to 200.2 g
Good bags a minute: 10.0
