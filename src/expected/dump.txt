   0.322 s  hopper 6 is filled with 15.6 g
   0.326 s  hopper 4 is filled with 16.6 g
   0.344 s  hopper 7 is filled with 15.7 g
   0.397 s  hopper 3 is filled with 17.0 g
   0.511 s  hopper 8 is filled with 14.7 g
   0.523 s  hopper 5 is filled with 14.9 g
   0.583 s  hopper 1 is filled with 15.5 g
   0.588 s  hopper 2 is filled with 15.9 g
   0.628 s  hopper 6 has settled
   0.685 s  hopper 4 has settled
   0.714 s  hopper 3 has settled
   0.829 s  hopper 5 has settled
   0.841 s  hopper 1 has settled
   0.879 s  hopper 8 has settled
   0.962 s  hopper 2 has settled
   1.205 s  hopper 7 has settled
   1.205 s  hopper 6 dumps 15.6 g
   1.592 s  hopper 6 is filled with 16.9 g
   2.217 s  hopper 6 has settled
   2.217 s  left bagger takes 3 + 4 + 6
   2.401 s  hopper 6 drops its load
   2.403 s  hopper 4 drops its load
   2.405 s  hopper 3 drops its load
   2.405 s  left bagger seals 50.5 g: good
Order complete: 1 of 1 bag of 50.0 g in 2.405 s

Good bags              1   50.5 g
Rejected bags          0    0.0 g
Stale loads discarded  0    0.0 g
Loads dumped           1   15.6 g
Fresh loads left over  5   76.7 g
Loads fed              9  142.8 g

Stuck gates: 0
Given away: 0.5 g (1.00% over the labels)
Lost: 15.6 g (10.92% of all fed)
Bag weights: 50.5 g to 50.5 g
Good bags a minute: 24.9
