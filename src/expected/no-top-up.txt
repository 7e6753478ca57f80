   0.365 s  hopper 8 is filled with 11.3 g
   0.372 s  hopper 1 is filled with 15.1 g
   0.387 s  hopper 4 is filled with 12.9 g
   0.435 s  hopper 6 is filled with 12.6 g
   0.462 s  hopper 3 is filled with 10.3 g
   0.504 s  hopper 2 is filled with 13.3 g
   0.504 s  hopper 7 is filled with 10.3 g
   0.530 s  hopper 5 is filled with 16.2 g
   0.795 s  hopper 2 has settled
   0.880 s  hopper 4 has settled
   1.021 s  hopper 5 has settled
   1.058 s  hopper 7 has settled
   1.065 s  hopper 3 has settled
   1.065 s  left bagger takes 2 + 3 + 5 + 7
   1.085 s  hopper 6 has settled
   1.125 s  hopper 8 has settled
   1.209 s  hopper 7 drops its load
   1.231 s  hopper 5 drops its load
   1.240 s  hopper 3 drops its load
   1.248 s  hopper 1 has settled
   1.465 s  hopper 2 has a stuck gate
   1.514 s  hopper 7 is filled with 8.3 g
   1.761 s  hopper 3 is filled with 12.2 g
   1.775 s  hopper 5 is filled with 14.7 g
   2.138 s  hopper 7 has settled
   2.156 s  hopper 3 has settled
   2.344 s  hopper 5 has settled
   2.465 s  left bagger seals 36.8 g: rejected as underweight
   2.465 s  right bagger takes 1 + 3 + 5 + 7
   2.627 s  hopper 5 drops its load
   2.629 s  hopper 7 drops its load
   2.634 s  hopper 3 drops its load
   2.637 s  hopper 1 drops its load
   2.637 s  right bagger seals 50.3 g: good
Order complete: 1 of 1 bag of 50.0 g in 2.637 s

Good bags               1   50.3 g
Rejected bags           1   36.8 g
Stale loads discarded   0    0.0 g
Loads dumped            0    0.0 g
Fresh loads left over   4   50.1 g
Loads fed              11  137.2 g

Stuck gates: 1
Given away: 0.3 g (0.60% over the labels)
Lost: 36.8 g (26.82% of all fed)
Bag weights: 50.3 g to 50.3 g
Good bags a minute: 22.8
