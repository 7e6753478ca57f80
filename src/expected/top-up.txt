   0.360 s  hopper 7 is filled with 13.8 g
   0.396 s  hopper 8 is filled with 10.0 g
   0.409 s  hopper 4 is filled with 11.4 g
   0.449 s  hopper 5 is filled with 10.1 g
   0.490 s  hopper 6 is filled with 12.4 g
   0.492 s  hopper 2 is filled with 13.7 g
   0.507 s  hopper 1 is filled with 13.8 g
   0.579 s  hopper 3 is filled with 8.7 g
   0.824 s  hopper 8 has settled
   0.899 s  hopper 1 has settled
   0.925 s  hopper 4 has settled
   0.931 s  hopper 7 has settled
   0.976 s  hopper 6 has settled
   0.976 s  left bagger takes 1 + 6 + 7 + 8
   1.107 s  hopper 6 drops its load
   1.130 s  hopper 1 drops its load
   1.148 s  hopper 7 drops its load
   1.216 s  hopper 5 has settled
   1.223 s  hopper 2 has settled
   1.265 s  hopper 3 has settled
   1.376 s  hopper 8 has a stuck gate
   1.376 s  left bagger takes 5
   1.517 s  hopper 5 drops its load
   1.517 s  left bagger seals 50.1 g: good
Order complete: 1 of 1 bag of 50.0 g in 1.517 s

Good bags              1  50.1 g
Rejected bags          0   0.0 g
Stale loads discarded  0   0.0 g
Fresh loads left over  4  43.8 g
Loads fed              8  93.9 g

Stuck gates: 1
Given away: 0.1 g (0.20% over the labels)
Lost: 0.0 g (0.00% of all fed)
Bag weights: 50.1 g to 50.1 g
Good bags a minute: 39.6
