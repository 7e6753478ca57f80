   0.355 s  hopper 6 is filled with 17.0 g
   0.373 s  hopper 2 is filled with 16.2 g
   0.426 s  hopper 3 is filled with 13.9 g
   0.460 s  hopper 7 is filled with 14.9 g
   0.502 s  hopper 4 is filled with 12.0 g
   0.517 s  hopper 1 is filled with 13.6 g
   0.543 s  hopper 5 is filled with 8.9 g
   0.591 s  hopper 8 is filled with 16.4 g
   0.789 s  hopper 3 has settled
   0.795 s  hopper 5 has settled
   0.816 s  hopper 4 has settled
   0.839 s  hopper 6 has settled
   0.903 s  hopper 8 has settled
   0.962 s  hopper 7 has settled
   1.168 s  hopper 2 has settled
   1.168 s  left bagger waits for better than 1.0 g over
   1.173 s  left bagger takes 2 + 3 + 4 + 5
   1.318 s  hopper 4 drops its load
   1.321 s  hopper 3 drops its load
   1.355 s  hopper 5 drops its load
   1.362 s  hopper 2 drops its load
   1.362 s  left bagger seals 51.0 g: good
Order complete: 1 of 1 bag of 50.0 g in 1.362 s

Good bags              1   51.0 g
Rejected bags          0    0.0 g
Stale loads discarded  0    0.0 g
Loads dumped           0    0.0 g
Fresh loads left over  4   61.9 g
Loads fed              8  112.9 g

Stuck gates: 0
Given away: 1.0 g (2.00% over the labels)
Lost: 0.0 g (0.00% of all fed)
Bag weights: 51.0 g to 51.0 g
Good bags a minute: 44.1
