# Notes

## Rules that must always hold
1. No bag is accepted below its labeled weight or above its upper weight, even by a tenth of a gram, whatever the hoppers and baggers do.
2. A hopper is used only after it has settled.
3. A hopper is never promised to two bags.
4. Stale product never reaches a customer, even by way of the belt. It's discarded and counted.
5. No hopper is given a load that's already stale, and no load is discarded from the belt while it's fresh.
6. Every tenth of a gram that was fed is accounted for. The report's rows add up to it, however often a load goes round.
7. The line never makes more good bags than were ordered, and only calls the order complete when it has made them all.
8. Only a settled load that's promised to no bag is dumped or sent back. A dump is counted once, as dumped.
9. Without `--max-over` there's no upper weight and nothing is dumped. Without `--send-back` nothing goes onto the belt.
10. At the same `--max-wait`, a run's memory doesn't grow with the size of its order.

## Other rules
### The machine
- There are 8 to 32 hoppers, since 8 loads always reach the label, and the search slows quickly with more. A label is at most 100 kg, which keeps the totals far from overflowing.
- A load is 16% to 34% of the label, rounded up to a tenth of a gram. A settled scale reads it exactly.
- A hopper takes 300 to 600 ms to fill, from the feeder or the belt, 250 to 900 ms to settle and 120 to 200 ms to drop its load. A bagger takes 1 s to form its next bag.
- A stuck gate drops nothing, is noticed after 400 ms, and is freed 2 to 25 s later. The hopper then settles again.

### Stale and aging product
- A load's age runs from when it first fell into a hopper until its bag is sealed, including any time on the belt. It's *stale* once that's beyond `--max-wait`, and is still fresh at exactly the limit.
- A stale load in a hopper is discarded once that hopper is settled and free, so one behind a stuck gate has to wait.
- A bagger only picks loads that will be fresh for another 400 ms. Those are *on offer*, and one that would be halfway to the limit by then is *aging*.

### A bagger's choice
- A bagger takes only combinations that fit, even for a top-up at its deadline, and whatever `--good-enough` is. With no upper weight, any that reaches the label fits.
- It takes the oldest aging load that's in any combination that fits, in the lightest one that has it, even if that gives more away. It gives no more away to save other aging loads, so a line with spare hoppers may discard product even if no gate sticks. If no aging load is in one, it chooses and waits as though none were aging.
- It waits for a better combination only if the best one that fits gives away more than `--good-enough`, has no aging load, and some hopper is filling or settling. It chooses the moment that one of those stops being true. `--patience` counts from its first combination that fits, and starts again for a top-up.
- While one bagger has the order's last bag, the other stands by, and takes over at once if it's rejected.

### Short bags
- A short bag has 1 s to find a top-up that fits, or less if what's in it would go stale. That doesn't start again if the top-up sticks too. A bag that's still empty just goes on waiting.
- It may wait for a better top-up, though the other bagger may take the one that it passed over.
- A top-up that's on offer at the deadline is taken, but a hopper that settles exactly then is too late. Without one the bag is rejected as underweight, its product is lost, and another bag is made.

### When nothing fits
- One load is dumped or sent back as soon as all of these are true: a bagger has an empty bag open that nothing fits, the loads on offer together weigh at least the label, no hopper is filling, settling or promised, and neither bag holds any product. A stuck hopper doesn't hold that up.
- It's the oldest load on offer, from the lowest-numbered hopper in a tie. That takes no time and can't stick.

### The return belt
- The belt holds any number of loads, and takes no time.
- A hopper gets a load from it whole, and no weight is drawn. The load only has to be fresh at that moment, even if it will be stale before it has settled. It's then like any other, and can be sent back again.
- A running belt only discards loads at such a refill: the stale ones in front of its first fresh load, or all of them if none is fresh. So a stale load behind a fresh one waits until it's first. Discarding takes no time. Each load is counted once, as stale, and has a line in the trace, in the belt's order, just before the hopper's own.

### Stopping
- The line is checked every 10 simulated minutes, and gives up if it has made no good bag since the last check, even if the order is only slow. Dumping a load or sending one back isn't progress.
- The feeders run until the line stops. What's then in the hoppers, in open bags and on the belt is cleared out, and each load counts as left over if it's fresh, or else as stale. An open bag isn't a reject.
- Under `--speed`, simulated time never gets ahead of the real clock, so an interrupted line is reported as of that moment, to within a real millisecond if the computer keeps up.
- Ctrl-C waits 5 s for the trace's reader, so a pager that's left unread for longer never gets the report.

### The report
- The row for dumped loads is there just when `--max-over` is given, and `Loads sent back` follows the stuck gates just under `--send-back`, even if their counts are 0.
- It has the same lines however the run ended, and `Bag weights` is `none` if there's no good bag. The rate is over the time as the heading shows it, to the millisecond.
- In the shares and the rate, halves round up. The share that's lost is 0.00% if nothing was fed, and the rate is 0.0 if no time passed.
- A time at exactly half a millisecond, in the trace or the heading, may round either way.

### Lost output
- The line stops as soon as its trace can't be written, and there's then no report.
- A reader that has left ends the program by SIGPIPE, and without a message even if the line gave up. If the whole report was already in the pipe when it left, the exit code is the run's own.
