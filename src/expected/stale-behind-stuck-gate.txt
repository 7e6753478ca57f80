   0.360 s  hopper 1 is filled with 15.1 g
   0.409 s  hopper 4 is filled with 14.2 g
   0.434 s  hopper 6 is filled with 16.3 g
   0.436 s  hopper 3 is filled with 9.4 g
   0.516 s  hopper 7 is filled with 8.3 g
   0.518 s  hopper 2 is filled with 15.4 g
   0.530 s  hopper 8 is filled with 8.3 g
   0.555 s  hopper 5 is filled with 11.8 g
   0.780 s  hopper 3 has settled
   0.968 s  hopper 2 has settled
   0.987 s  hopper 7 has settled
   1.087 s  hopper 1 has settled
   1.117 s  hopper 8 has settled
   1.117 s  left bagger waits for better than 6.5 g over
   1.117 s  right bagger waits for better than 6.5 g over
   1.173 s  hopper 5 has settled
   1.173 s  left bagger waits for better than 0.6 g over
   1.173 s  right bagger waits for better than 0.6 g over
   1.211 s  hopper 4 has settled
   1.211 s  left bagger waits for better than 0.5 g over
   1.211 s  right bagger waits for better than 0.5 g over
   1.270 s  hopper 6 has settled
   1.270 s  left bagger takes 1 + 3 + 4 + 5
   1.428 s  hopper 3 drops its load
   1.670 s  hopper 1 has a stuck gate
   1.670 s  hopper 4 has a stuck gate
   1.670 s  hopper 5 has a stuck gate
   1.670 s  left bagger takes 2 + 6 + 7 + 8
   1.806 s  hopper 2 drops its load
   1.811 s  hopper 7 drops its load
   1.835 s  hopper 3 is filled with 12.2 g
   1.849 s  hopper 6 drops its load
   2.070 s  hopper 8 has a stuck gate
   2.256 s  hopper 2 is filled with 13.3 g
   2.319 s  hopper 6 is filled with 8.4 g
   2.388 s  hopper 7 is filled with 9.2 g
   2.529 s  hopper 2 has settled
   2.529 s  left bagger waits for better than 12.7 g over
   2.670 s  left bagger takes 2
   2.694 s  hopper 7 has settled
   2.708 s  hopper 3 has settled
   2.852 s  hopper 2 drops its load
   2.852 s  left bagger seals 62.7 g: good
   3.180 s  hopper 6 has settled
   3.409 s  hopper 2 is filled with 12.1 g
   4.253 s  hopper 2 has settled
   4.672 s  hopper 5 has its gate freed
   4.836 s  hopper 3 discards 12.2 g as stale
   5.234 s  hopper 3 is filled with 14.9 g
   5.294 s  hopper 5 has settled
   5.294 s  hopper 5 discards 11.8 g as stale
   5.320 s  hopper 6 discards 8.4 g as stale
   5.389 s  hopper 7 discards 9.2 g as stale
   5.656 s  hopper 3 has settled
   5.700 s  hopper 5 is filled with 9.4 g
   5.809 s  hopper 6 is filled with 14.0 g
   5.840 s  hopper 7 is filled with 14.4 g
   6.137 s  hopper 7 has settled
   6.410 s  hopper 2 discards 12.1 g as stale
   6.530 s  hopper 6 has settled
   6.585 s  hopper 5 has settled
   6.585 s  right bagger takes 3 + 5 + 6 + 7
   6.720 s  hopper 7 drops its load
   6.733 s  hopper 6 drops its load
   6.757 s  hopper 5 drops its load
   6.762 s  hopper 3 drops its load
   6.762 s  right bagger seals 52.7 g: good
Order complete: 2 of 2 bags of 50.0 g in 6.762 s

Good bags               2  115.4 g
Rejected bags           0    0.0 g
Stale loads discarded   8   91.3 g
Fresh loads left over   0    0.0 g
Loads fed              17  206.7 g

Stuck gates: 4
Given away: 15.4 g (15.40% over the labels)
Lost: 91.3 g (44.17% of all fed)
Bag weights: 52.7 g to 62.7 g
Good bags a minute: 17.7
