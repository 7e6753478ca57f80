   0.358 s  hopper 5 is filled with 8.1 g
   0.366 s  hopper 1 is filled with 16.0 g
   0.385 s  hopper 6 is filled with 16.8 g
   0.395 s  hopper 7 is filled with 13.9 g
   0.406 s  hopper 3 is filled with 14.9 g
   0.440 s  hopper 4 is filled with 16.7 g
   0.491 s  hopper 8 is filled with 16.3 g
   0.543 s  hopper 2 is filled with 13.7 g
   0.703 s  hopper 7 has settled
   0.706 s  hopper 1 has settled
   0.913 s  hopper 4 has settled
   0.965 s  hopper 3 has settled
   0.996 s  hopper 6 has settled
   1.137 s  hopper 5 has settled
   1.221 s  hopper 8 has settled
   1.233 s  hopper 2 has settled
   1.233 s  hopper 5 sends back 8.1 g
   1.654 s  hopper 5 is filled with 16.8 g
   2.181 s  hopper 5 has settled
   2.181 s  left bagger takes 4 + 5 + 6
   2.315 s  hopper 4 drops its load
   2.347 s  hopper 5 drops its load
   2.348 s  hopper 6 drops its load
   2.348 s  left bagger seals 50.3 g: good
   2.837 s  hopper 5 is filled with 8.1 g from the belt
   2.874 s  hopper 4 is filled with 11.6 g
   2.913 s  hopper 6 is filled with 16.6 g
   3.158 s  hopper 4 has settled
   3.353 s  hopper 5 has settled
   3.649 s  hopper 6 has settled
   3.649 s  right bagger takes 2 + 4 + 5 + 6
   3.797 s  hopper 6 drops its load
   3.801 s  hopper 2 drops its load
   3.819 s  hopper 4 drops its load
   3.844 s  hopper 5 drops its load
   3.844 s  right bagger seals 50.0 g: good
Order complete: 2 of 2 bags of 50.0 g in 3.844 s

Good bags               2  100.3 g
Rejected bags           0    0.0 g
Stale loads discarded   0    0.0 g
Loads dumped            0    0.0 g
Fresh loads left over   4   61.1 g
Loads fed              11  161.4 g

Stuck gates: 0
Loads sent back: 1
Given away: 0.3 g (0.30% over the labels)
Lost: 0.0 g (0.00% of all fed)
Bag weights: 50.0 g to 50.3 g
Good bags a minute: 31.2
