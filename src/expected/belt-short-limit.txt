Order complete: 20,000 of 20,000 bags of 50.0 g in 36024.690 s

Good bags               20,000  1,004,621.1 g
Rejected bags              678     25,563.6 g
Stale loads discarded   24,584    321,600.4 g
Loads dumped                 0          0.0 g
Fresh loads left over        3         40.3 g
Loads fed              108,108  1,351,825.4 g

Stuck gates: 844
Loads sent back: 5,382
Given away: 4,621.1 g (0.46% over the labels)
Lost: 347,164.0 g (25.68% of all fed)
Bag weights: 50.0 g to 50.5 g
Good bags a minute: 33.3
