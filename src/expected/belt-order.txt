   0.302 s  hopper 7 is filled with 8.8 g
   0.384 s  hopper 3 is filled with 13.0 g
   0.448 s  hopper 5 is filled with 15.1 g
   0.504 s  hopper 2 is filled with 13.0 g
   0.511 s  hopper 4 is filled with 13.8 g
   0.526 s  hopper 8 is filled with 15.0 g
   0.560 s  hopper 1 is filled with 14.0 g
   0.576 s  hopper 6 is filled with 16.7 g
   0.651 s  hopper 7 has settled
   0.909 s  hopper 8 has settled
   0.987 s  hopper 2 has settled
   1.099 s  hopper 3 has settled
   1.244 s  hopper 5 has settled
   1.373 s  hopper 4 has settled
   1.436 s  hopper 6 has settled
   1.439 s  hopper 1 has settled
   1.439 s  hopper 7 sends back 8.8 g
   1.862 s  hopper 7 is filled with 10.6 g
   2.395 s  hopper 7 has settled
   2.395 s  hopper 3 sends back 13.0 g
   2.928 s  hopper 3 is filled with 8.1 g
   3.420 s  hopper 3 has settled
   3.420 s  left bagger takes 2 + 3 + 4 + 5
   3.548 s  hopper 4 drops its load
   3.557 s  hopper 2 drops its load
   3.569 s  hopper 5 drops its load
   3.602 s  hopper 3 drops its load
   3.602 s  left bagger seals 50.0 g: good
   3.886 s  hopper 2 is filled with 8.8 g from the belt
   3.925 s  hopper 3 is filled with 13.0 g from the belt
   3.958 s  hopper 4 is filled with 13.8 g
   4.009 s  hopper 5 is filled with 8.5 g
   4.553 s  hopper 3 has settled
   4.592 s  hopper 2 has settled
   4.592 s  right bagger takes 1 + 2 + 6 + 7
   4.717 s  hopper 2 drops its load
   4.717 s  hopper 6 drops its load
   4.733 s  hopper 7 drops its load
   4.736 s  hopper 1 drops its load
   4.736 s  right bagger seals 50.1 g: good
Order complete: 2 of 2 bags of 50.0 g in 4.736 s

Good bags               2  100.1 g
Rejected bags           0    0.0 g
Stale loads discarded   0    0.0 g
Loads dumped            0    0.0 g
Fresh loads left over   4   50.3 g
Loads fed              12  150.4 g

Stuck gates: 0
Loads sent back: 2
Given away: 0.1 g (0.10% over the labels)
Lost: 0.0 g (0.00% of all fed)
Bag weights: 50.0 g to 50.1 g
Good bags a minute: 25.3
