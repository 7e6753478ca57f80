# Notes

## Open questions
1. Should a time that's at exactly half a millisecond round up too? It only arises if an option has a fraction of a millisecond, as `--patience 500us` does, and the trace and the heading then round it either way. That's kept for now, since the owner asked for no change to them but the share that's given away.

## Rules that must always hold
1. No bag is accepted below its labeled weight, even by a tenth of a gram.
2. A hopper is used only after it has settled.
3. A hopper is never promised to two bags.
4. Product that has waited beyond the limit never reaches a customer, even by way of the belt. It's discarded and counted.
5. Every tenth of a gram that was fed is accounted for. The report's rows add up to it, however often a load goes round.
6. The line never makes more good bags than were ordered, and only calls the order complete when it has made them all.
7. No good bag is over its upper weight, even by a tenth of a gram, whatever the hoppers and baggers do.
8. Only a settled load that's promised to no bag is dumped or sent back. A dump is counted once, as dumped.
9. Without `--max-over` there's no upper weight and nothing is dumped. The option costs such a run no time, and changes nothing in its trace or its report.
10. Without `--send-back` nothing goes onto the belt. The option costs such a run no time, and changes nothing in its trace or its report.
11. No hopper is given a load that's already stale, and no load is discarded from the belt while it's fresh.
12. At the same `--max-wait`, a run's memory doesn't grow with the size of its order.

## Other rules
### Decided by the owner
- Product waits from when it falls into a hopper until its bag is sealed. A wait of exactly the limit is allowed.
- A bag can be too heavy only under `--max-over`. All that a good bag holds above its label counts as given away.
- The feeders run until the last bag. What remains is cleared out, and counted as left over, or as stale if it's beyond the limit.
- A bagger only has to pick one aging load, and gives no more away to save others. So a line with spare hoppers may discard product even if no gate sticks.
- A short bag may wait for a better top-up, though the other bagger may take the one that it passed over.
- A hopper that settles exactly at a short bag's deadline is too late.
- The line is checked every 10 simulated minutes, and gives up if it has made no good bag since the last check, even if the order is only slow. A dump isn't progress.
- Ctrl-C waits 5 s for the trace's reader, so a pager that's left unread for longer never gets the report.

### The upper weight
- `--max-over` is the most that a bag may weigh above its label, in whole tenths of a gram, from 0 up.
- A combination *fits* if it brings the bag to at least its label, and no further than its upper weight, if it has one. A bagger takes only combinations that fit, even for a top-up at its deadline, and whatever `--good-enough` is.
- One load is dumped as soon as all of these are true: a bagger has an empty bag open that nothing fits, the loads on offer together weigh at least the label, no hopper is filling, settling or promised, and neither bag holds any product. A stuck hopper doesn't hold up a dump.
- The oldest load on offer is dumped, from the lowest-numbered hopper in a tie. That takes no time and can't stick, and the hopper refills as usual.

### The return belt
- `--send-back` without `--max-over` is a wrong option.
- With it, each load that would be dumped goes onto the belt instead. The belt holds any number of loads, and takes no time.
- A hopper that has just dropped its load into a bag takes the usual time to fill. It then gets the belt's first load that isn't stale, whole, and no weight is drawn. If there's none, it gets new product. A wait of exactly the limit isn't stale, even if the load will be stale before it has settled.
- The stale loads in front of that one are discarded just then, which takes no time. Each is counted once, as stale, and has a line in the trace, in the belt's order, just before the hopper's own. Loads are discarded from a running belt at no other moment, so a stale one behind a fresh one waits until it's first.
- A hopper that's starting, or that sent back or discarded its load, always gets new product.
- Product goes on aging on the belt. A load's age counts from when it first fell into a hopper, for staleness, for aging and for which load is the oldest. Otherwise a load from the belt is like any other, and can be sent back again.
- What's on the belt when the line stops counts as left over, or as stale if it's beyond the limit.
- Sending a load back isn't progress, so it doesn't keep the line from giving up.

### The report
- It has a row for dumped loads just when `--max-over` is given, even if there are none. Under `--send-back` there never are.
- `Loads fed` counts only new product. Just under `--send-back`, a line after the stuck gates counts each trip onto the belt, even if there are none. A trip isn't a loss.
- However the run ended, its last lines give what was lost, the weights of the lightest and heaviest good bags (or `none`), and the good bags a minute.
- Lost is the rejected bags, the stale loads and the dumped loads, but not fresh leftovers. The rate is over the time as the heading shows it, to the millisecond.
- In those lines, and in the share that's given away, halves round up. The share that's lost is 0.00% if nothing was fed, and the rate is 0.0 if no time passed.

### The line
- A load is 16% to 34% of the label, rounded up to a tenth of a gram. A settled scale reads it exactly.
- A hopper takes 300 to 600 ms to fill, 250 to 900 ms to settle and 120 to 200 ms to drop its load. A bagger takes 1 s to form its next bag.
- A stuck gate drops nothing, is noticed after 400 ms, and is freed 2 to 25 s later. The hopper then settles again. If its load went stale meanwhile, that's when it's discarded.
- A bagger only picks loads that will be fresh for another 400 ms. Those are *on offer*, and one that would be halfway to the limit by then is *aging*.
- A bagger takes the oldest aging load that's in any combination that fits, in the lightest one that has it, even if that gives more away. If no aging load is in one, it chooses and waits as though none were aging.
- A bagger waits for a better combination only if the best one that fits gives away more than `--good-enough`, has no aging load, and some hopper is filling or settling. It chooses the moment that one of those stops being true. `--patience` counts from its first combination that fits, and starts again for a top-up.
- A short bag has 1 s to find a top-up that fits, or less if what's in it would go stale. That doesn't start again if the top-up sticks too. A top-up that's on offer at the deadline is taken. Without one the bag is rejected as underweight, its product is lost, and another bag is made. A bag that's still empty just goes on waiting.
- While one bagger has the order's last bag, the other stands by, and takes over at once if it's rejected.
- A bag that's open when the line stops isn't a reject. Its loads count as left over or stale.
- Under `--speed`, simulated time never gets ahead of the real clock, so an interrupted line is reported as of that moment, to within a real millisecond if the computer keeps up.
- The line stops as soon as its trace can't be written, and there's then no report.
- A reader that has left ends the program by SIGPIPE, and without a message even if the line gave up. If the whole report was already in the pipe when it left, the exit code is the run's own.
- There are 8 to 32 hoppers, since 8 loads always reach the label, and the search slows quickly with more. A label is at most 100 kg, which keeps the totals far from overflowing.
