   0.329 s  hopper 5 is filled with 14.8 g
   0.375 s  hopper 1 is filled with 15.5 g
   0.437 s  hopper 8 is filled with 13.5 g
   0.459 s  hopper 6 is filled with 15.7 g
   0.465 s  hopper 4 is filled with 17.0 g
   0.537 s  hopper 2 is filled with 14.2 g
   0.538 s  hopper 3 is filled with 9.1 g
   0.589 s  hopper 7 is filled with 16.4 g
   0.678 s  hopper 5 has settled
   0.762 s  hopper 1 has settled
   0.999 s  hopper 4 has settled
   1.015 s  hopper 8 has settled
   1.133 s  hopper 7 has settled
   1.160 s  hopper 6 has settled
   1.257 s  hopper 3 has settled
   1.385 s  hopper 2 has settled
   1.385 s  hopper 5 sends back 14.8 g
   1.772 s  hopper 5 is filled with 10.7 g
   2.244 s  hopper 5 has settled
   2.244 s  hopper 1 sends back 15.5 g
   2.669 s  hopper 1 is filled with 8.7 g
   2.927 s  hopper 1 has settled
   2.927 s  left bagger takes 1 + 2 + 5 + 7
   3.062 s  hopper 2 drops its load
   3.075 s  hopper 7 drops its load
   3.081 s  hopper 5 drops its load
   3.118 s  hopper 1 drops its load
   3.118 s  left bagger seals 50.0 g: good
   3.376 s  the belt discards 14.8 g as stale
   3.376 s  the belt discards 15.5 g as stale
   3.376 s  hopper 2 is filled with 9.0 g
   3.438 s  hopper 8 discards 13.5 g as stale
   3.441 s  hopper 7 is filled with 17.0 g
   3.460 s  hopper 6 discards 15.7 g as stale
   3.466 s  hopper 4 discards 17.0 g as stale
   3.467 s  hopper 5 is filled with 12.8 g
   3.539 s  hopper 3 discards 9.1 g as stale
   3.569 s  hopper 1 is filled with 16.8 g
   3.813 s  hopper 4 is filled with 11.6 g
   3.859 s  hopper 2 has settled
   3.860 s  hopper 7 has settled
   3.926 s  hopper 3 is filled with 15.2 g
   3.944 s  hopper 5 has settled
   3.960 s  hopper 6 is filled with 10.2 g
   4.027 s  hopper 8 is filled with 8.6 g
   4.286 s  hopper 8 has settled
   4.409 s  hopper 1 has settled
   4.477 s  hopper 4 has settled
   4.477 s  right bagger takes 1 + 2 + 4 + 5
   4.530 s  hopper 6 has settled
   4.597 s  hopper 2 drops its load
   4.605 s  hopper 3 has settled
   4.614 s  hopper 5 drops its load
   4.654 s  hopper 4 drops its load
   4.658 s  hopper 1 drops its load
   4.658 s  right bagger seals 50.2 g: good
Order complete: 2 of 2 bags of 50.0 g in 4.658 s

Good bags               2  100.2 g
Rejected bags           0    0.0 g
Stale loads discarded   6   85.6 g
Loads dumped            0    0.0 g
Fresh loads left over   4   51.0 g
Loads fed              18  236.8 g

Stuck gates: 0
Loads sent back: 2
Given away: 0.2 g (0.20% over the labels)
Lost: 85.6 g (36.15% of all fed)
Bag weights: 50.0 g to 50.2 g
Good bags a minute: 25.8
