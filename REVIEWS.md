# Reviews

## 2027-01-09, of 3573a5a (with the return belt)
No bug was found.

### What was tried
- 2,000 traced runs with random options, through a checker written for this review. It has its own books, belt and search, and checks each choice, wait, dump, refill and reject, and the report's figures. They covered labels of 0.1 to 500 g, 8 to 32 hoppers, limits of 0.9 s to 1 h and up to 95% stuck gates, and 377 sent loads back. All agreed, apart from question 3 below.
- The 15 given cases, and README.md's sample and table. All match.
- Each option at its edges, including the largest numbers, times below a millisecond, repeats and malformed values. Nothing panicked.
- 80 runs with a belt, stopped by SIGINT, SIGTERM or SIGHUP, flat out or under `--speed`, some with a slow reader. Each report added up, and agreed with its trace on loads fed, good bags and trips.
- A full disk, closed output, `| head`, `nohup`, and a pause in the middle of a run.
- Large runs. A million bags take 8 s. The slowest search that was found, `--hoppers 32 --label 100000 --max-over 0 --max-wait 1h --send-back`, takes 14 s for 200 bags.

### For the owner to decide
None of these breaks a written rule.
1. **Is it all right that the belt can lose more than dumping does?** `--bags 20000 --hoppers 8 --max-over 0.5 --max-wait 4s` loses 338.7 kg at 33.8 bags a minute. With `--send-back` it loses 363.3 kg at 32.1. Shorter orders averaged over 20 seeds show the same. Loads age on the belt, and stale ones still take a turn in a hopper, which are the two open questions in NOTES.md. README.md only warns that the belt doesn't save everything.
2. **Should stale loads stay on the belt without limit?** `--bags 100000 --hoppers 8 --label 500 --max-over 0 --send-back` takes 117 MB, against 13 MB without the belt, and that grows with the order. README.md says so, and it's part of the second question in NOTES.md.
3. **Should halves round up in the share that's given away?** They go either way. `--seed 29` prints `11.5 g (0.12% over the labels)` for exactly 0.115%, but `--seed 5` prints `49.5 g (0.49% over the labels)` for exactly 0.495%. NOTES.md has halves round up only in the three lines below that one. The grams are right, and a change would alter some of today's reports.

Two gaps that the owner has already accepted act as NOTES.md says:
- A slow order can be given up partway. `--bags 20000 --hoppers 8 --label 1000 --max-over 0` stops at 8,967 bags, with a message and exit code 1.
- After a signal, a trace's reader that waited 7 s got no report. One that waited 3 s did.

### What's called proved
In a scratch copy, these five slips were made together, and all 86 claims still proved. The program has none of them, and README.md now says that these jobs are only tested.
- A bagger reads the clock, waits 30 s, and has its bag judged by the old reading.
- The command hands the line another `--max-wait` than the one that was given.
- A bagger opens only the first two of the hoppers that were chosen.
- Loads are drawn for a 50 g label, whatever the order's is.
- A line that gave up exits with 0.

## 2027-01-09, of 8ab4185 (a second look at the same code)
No bug was found. This review looked where the one above didn't.

### What was tried
- **The ticket's rule that nothing changes without `--send-back`.** For 600 random sets of options, the trace, the report and the exit code match a build from before the belt (3b6f6f3), with and without `--max-over`. Without it, they also match one from before the upper weight (a3dc838), but for the three added lines. Two large orders are no slower than before the belt: 1.59 s against 1.62 s, and 0.74 s against 0.75 s.
- **Runs that should agree,** for the same 600. `--trace`, `--speed` and having just one core don't change a run. Nor does an upper weight that no bag can reach. A run with the belt follows the one that dumps, until the first load comes off the belt.
- **Short and fractional limits.** 1,500 traces were replayed against the rules on weight, settling, promises, freshness, the belt's order and the books. They had limits from 640 ms, many with a fraction of a millisecond, labels from 0.1 g and up to 97% stuck gates. 151 sent loads back. All held.
- **Where the output goes.** A 3 MB trace arrives whole through a terminal, a socket, a non-blocking pipe, a pipe that's left unread for 130 s, and repeated pauses. A file that can't take it all gives exit code 3, even if just the last byte is lost. Under `--speed 1`, a pipe gets each line within 3 ms. Ctrl-C at a terminal gives a report, and closing the terminal ends the run.
- **Long and slow runs.** 5 million bags take 39 s and under 2 MB, and the rows add up. Of 54 orders of 200 bags on 24 or 32 hoppers, with labels up to 25 kg, the slowest takes 4.4 s.
- **Seeds and spellings.** Neighboring, negative and extreme seeds give each hopper loads of its own. Values such as `1,000`, `50,5`, `5%`, `--max-wait 20` and `--send-back=false` are refused, and not misread.

### For the owner to decide
1. **Should fresh loads that are still on the belt at the end count as lost?** `--hoppers 8 --label 200 --max-over 0.2 --max-wait 1h` reports 51.12% lost. With `--send-back` it reports 1.47%, but clears out 185 loads, which are 10 kg and a fifth of all that was fed. That follows NOTES.md, and the row for leftovers shows them. But fresh leftovers were left out of `Lost` when they could only be what the hoppers and bags held. Now that line can flatter the belt, when the limit is long.
2. **Should a reader who leaves just before the report always end the program quietly?** `--bags 5 --trace | head` ended with exit code 3 and `weigh: the report was lost` in 8 of 200 runs. The rest ended quietly, with 141 or 0. README.md gives both 141 for `| head` and 3 for a lost report, and with a short trace it's a matter of timing. With 200 bags it was always 141.

README.md's figure for the belt's memory is also low. It says up to about 32 bytes a load, but `--bags 67000 --hoppers 8 --label 500 --max-over 0 --send-back` peaks at 107 MB for 2.4 million trips, which is 45 bytes each.
