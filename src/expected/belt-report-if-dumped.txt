Order complete: 6 of 6 bags of 50.0 g in 17.533 s

Good bags               6  300.3 g
Rejected bags           2   61.0 g
Stale loads discarded   0    0.0 g
Loads dumped            5   69.5 g
Fresh loads left over   7  100.5 g
Loads fed              41  531.3 g

Stuck gates: 4
Given away: 0.3 g (0.10% over the labels)
Lost: 130.5 g (24.56% of all fed)
Bag weights: 50.0 g to 50.2 g
Good bags a minute: 20.5
