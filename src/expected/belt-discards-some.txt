   0.325 s  hopper 1 is filled with 16.8 g
   0.363 s  hopper 7 is filled with 16.9 g
   0.421 s  hopper 8 is filled with 9.0 g
   0.460 s  hopper 4 is filled with 9.7 g
   0.562 s  hopper 3 is filled with 13.3 g
   0.574 s  hopper 5 is filled with 11.5 g
   0.593 s  hopper 6 is filled with 9.8 g
   0.594 s  hopper 2 is filled with 11.7 g
   0.790 s  hopper 7 has settled
   0.806 s  hopper 4 has settled
   0.849 s  hopper 5 has settled
   0.879 s  hopper 1 has settled
   0.895 s  hopper 6 has settled
   1.157 s  hopper 8 has settled
   1.363 s  hopper 3 has settled
   1.376 s  hopper 2 has settled
   1.376 s  hopper 1 sends back 16.8 g
   1.728 s  hopper 1 is filled with 10.7 g
   2.124 s  hopper 1 has settled
   2.124 s  hopper 7 sends back 16.9 g
   2.430 s  hopper 7 is filled with 9.4 g
   3.021 s  hopper 7 has settled
   3.021 s  hopper 8 sends back 9.0 g
   3.485 s  hopper 8 is filled with 11.3 g
   4.142 s  hopper 8 has settled
   4.142 s  hopper 4 sends back 9.7 g
   4.517 s  hopper 4 is filled with 15.3 g
   4.932 s  hopper 4 has settled
   4.932 s  left bagger takes 2 + 3 + 4 + 6
   5.069 s  hopper 2 drops its load
   5.090 s  hopper 6 drops its load
   5.116 s  hopper 4 drops its load
   5.123 s  hopper 3 drops its load
   5.123 s  left bagger seals 50.1 g: good
   5.441 s  the belt discards 16.8 g as stale
   5.441 s  the belt discards 16.9 g as stale
   5.441 s  the belt discards 9.0 g as stale
   5.441 s  hopper 6 is filled with 9.7 g from the belt
   5.477 s  hopper 3 is filled with 10.3 g
   5.482 s  hopper 4 is filled with 8.6 g
   5.575 s  hopper 5 discards 11.5 g as stale
   5.599 s  hopper 2 is filled with 10.6 g
   5.843 s  hopper 6 has settled
   5.843 s  hopper 6 discards 9.7 g as stale
   5.923 s  hopper 3 has settled
   6.063 s  hopper 5 is filled with 14.7 g
   6.291 s  hopper 2 has settled
   6.296 s  hopper 6 is filled with 8.9 g
   6.336 s  hopper 4 has settled
   6.336 s  right bagger takes 2 + 3 + 4 + 7 + 8
   6.457 s  hopper 5 has settled
   6.459 s  hopper 2 drops its load
   6.463 s  hopper 8 drops its load
   6.473 s  hopper 3 drops its load
   6.488 s  hopper 4 drops its load
   6.515 s  hopper 7 drops its load
   6.515 s  right bagger seals 50.2 g: good
Order complete: 2 of 2 bags of 50.0 g in 6.515 s

Good bags               2  100.3 g
Rejected bags           0    0.0 g
Stale loads discarded   5   63.9 g
Loads dumped            0    0.0 g
Fresh loads left over   3   34.3 g
Loads fed              17  198.5 g

Stuck gates: 0
Loads sent back: 4
Given away: 0.3 g (0.30% over the labels)
Lost: 63.9 g (32.19% of all fed)
Bag weights: 50.1 g to 50.2 g
Good bags a minute: 18.4
