   0.372 s  hopper 6 is filled with 14.5 g
   0.382 s  hopper 3 is filled with 11.0 g
   0.423 s  hopper 8 is filled with 14.3 g
   0.475 s  hopper 1 is filled with 15.7 g
   0.481 s  hopper 2 is filled with 15.3 g
   0.531 s  hopper 4 is filled with 14.3 g
   0.544 s  hopper 5 is filled with 14.3 g
   0.579 s  hopper 7 is filled with 15.7 g
   0.746 s  hopper 6 has settled
   0.842 s  hopper 5 has settled
   0.908 s  hopper 8 has settled
   1.022 s  hopper 7 has settled
   1.028 s  hopper 3 has settled
   1.052 s  hopper 2 has settled
   1.141 s  hopper 1 has settled
   1.230 s  hopper 4 has settled
   1.230 s  hopper 6 sends back 14.5 g
   1.587 s  hopper 6 is filled with 11.4 g
   2.168 s  hopper 6 has settled
   2.168 s  hopper 3 sends back 11.0 g
   2.643 s  hopper 3 is filled with 13.0 g
   2.924 s  hopper 3 has settled
   2.924 s  hopper 8 sends back 14.3 g
   3.396 s  hopper 8 is filled with 11.4 g
   3.781 s  hopper 8 has settled
   3.781 s  left bagger takes 3 + 4 + 6 + 8
   3.926 s  hopper 3 drops its load
   3.955 s  hopper 4 drops its load
   3.966 s  hopper 6 drops its load
   3.976 s  hopper 8 drops its load
   3.976 s  left bagger seals 50.1 g: good
   4.230 s  hopper 3 is filled with 14.5 g from the belt
   4.353 s  hopper 6 is filled with 11.0 g from the belt
   4.423 s  hopper 8 is filled with 14.3 g from the belt
   4.476 s  hopper 1 discards 15.7 g as stale
   4.482 s  hopper 2 discards 15.3 g as stale
   4.545 s  hopper 5 discards 14.3 g as stale
   4.552 s  hopper 4 is filled with 15.7 g
   4.580 s  hopper 7 discards 15.7 g as stale
   4.718 s  hopper 3 has settled
   4.718 s  hopper 3 discards 14.5 g as stale
   4.939 s  hopper 2 is filled with 11.5 g
   4.950 s  hopper 5 is filled with 14.5 g
   4.974 s  hopper 7 is filled with 15.5 g
   4.990 s  hopper 6 has settled
   4.990 s  hopper 6 discards 11.0 g as stale
   5.047 s  hopper 1 is filled with 13.5 g
   5.113 s  hopper 3 is filled with 9.8 g
   5.223 s  hopper 8 has settled
   5.223 s  hopper 8 discards 14.3 g as stale
   5.340 s  hopper 6 is filled with 10.3 g
   5.340 s  hopper 7 has settled
   5.396 s  hopper 4 has settled
   5.539 s  hopper 1 has settled
   5.582 s  hopper 3 has settled
   5.614 s  hopper 5 has settled
   5.690 s  hopper 2 has settled
   5.762 s  hopper 8 is filled with 9.0 g
   5.882 s  hopper 6 has settled
   5.882 s  right bagger takes 3 + 5 + 6 + 7
   6.005 s  hopper 3 drops its load
   6.038 s  hopper 7 drops its load
   6.038 s  hopper 8 has settled
   6.046 s  hopper 5 drops its load
   6.073 s  hopper 6 drops its load
   6.073 s  right bagger seals 50.1 g: good
Order complete: 2 of 2 bags of 50.0 g in 6.073 s

Good bags               2  100.2 g
Rejected bags           0    0.0 g
Stale loads discarded   7  100.8 g
Loads dumped            0    0.0 g
Fresh loads left over   4   49.7 g
Loads fed              19  250.7 g

Stuck gates: 0
Loads sent back: 3
Given away: 0.2 g (0.20% over the labels)
Lost: 100.8 g (40.21% of all fed)
Bag weights: 50.1 g to 50.1 g
Good bags a minute: 19.8
