# Reviews

## 2027-01-09, of 3573a5a (with the return belt)
No bug was found.

### What was tried
- 2,000 traced runs with random options, through a checker written for this review. It has its own books, belt and search, and checks each choice, wait, dump, refill and reject, and the report's figures. They covered labels of 0.1 to 500 g, 8 to 32 hoppers, limits of 0.9 s to 1 h and up to 95% stuck gates, and 377 sent loads back. All agreed, apart from question 3 below.
- The 15 given cases, and README.md's sample and table. All match.
- Each option at its edges, including the largest numbers, times below a millisecond, repeats and malformed values. Nothing panicked.
- 80 runs with a belt, stopped by SIGINT, SIGTERM or SIGHUP, flat out or under `--speed`, some with a slow reader. Each report added up, and agreed with its trace on loads fed, good bags and trips.
- A full disk, closed output, `| head`, `nohup`, and a pause in the middle of a run.
- Large runs. A million bags take 8 s. The slowest search that was found, `--hoppers 32 --label 100000 --max-over 0 --max-wait 1h --send-back`, takes 14 s for 200 bags.

### For the owner to decide
None of these breaks a written rule.
1. **Is it all right that the belt can lose more than dumping does?** `--bags 20000 --hoppers 8 --max-over 0.5 --max-wait 4s` loses 338.7 kg at 33.8 bags a minute. With `--send-back` it loses 363.3 kg at 32.1. Shorter orders averaged over 20 seeds show the same. Loads age on the belt, and stale ones still take a turn in a hopper, which are the two open questions in NOTES.md. README.md only warns that the belt doesn't save everything.
2. **Should stale loads stay on the belt without limit?** `--bags 100000 --hoppers 8 --label 500 --max-over 0 --send-back` takes 117 MB, against 13 MB without the belt, and that grows with the order. README.md says so, and it's part of the second question in NOTES.md.
3. **Should halves round up in the share that's given away?** They go either way. `--seed 29` prints `11.5 g (0.12% over the labels)` for exactly 0.115%, but `--seed 5` prints `49.5 g (0.49% over the labels)` for exactly 0.495%. NOTES.md has halves round up only in the three lines below that one. The grams are right, and a change would alter some of today's reports.

Two gaps that the owner has already accepted act as NOTES.md says:
- A slow order can be given up partway. `--bags 20000 --hoppers 8 --label 1000 --max-over 0` stops at 8,967 bags, with a message and exit code 1.
- After a signal, a trace's reader that waited 7 s got no report. One that waited 3 s did.

### What's called proved
In a scratch copy, these five slips were made together, and all 86 claims still proved. The program has none of them, and README.md now says that these jobs are only tested.
- A bagger reads the clock, waits 30 s, and has its bag judged by the old reading.
- The command hands the line another `--max-wait` than the one that was given.
- A bagger opens only the first two of the hoppers that were chosen.
- Loads are drawn for a 50 g label, whatever the order's is.
- A line that gave up exits with 0.
