Order complete: 12 of 12 bags of 50.0 g in 31.981 s

Good bags              12  602.4 g
Rejected bags           1   28.1 g
Stale loads discarded   6   65.9 g
Loads dumped           11  142.4 g
Fresh loads left over   2   22.0 g
Loads fed              70  860.8 g

Stuck gates: 3
Given away: 2.4 g (0.40% over the labels)
Lost: 236.4 g (27.46% of all fed)
Bag weights: 50.0 g to 50.5 g
Good bags a minute: 22.5
