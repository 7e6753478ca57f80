# Notes

## Open questions
- **When does product stop waiting?** The spec doesn't say. Its wait runs from when it falls into a hopper until its bag is sealed, which is the stricter reading. A wait of exactly the limit is allowed.
- **Can a bag be too heavy?** The spec gives no upper limit, so there is none. All that's above the label counts as given away.
- **What happens to product that's in the hoppers when the order ends?** The feeders run until the last bag, so that it has as much choice as the first. What remains is cleared out, and counted as left over, or as stale if it's beyond the limit.
- **Should a bagger give more away to keep product from going stale?** It only has to pick the one oldest load, so a line with more hoppers than it needs discards some even if no gate sticks. `--bags 20000 --hoppers 32 --max-wait 6s --stuck 0` discards 61 kg and gives away 0.1 kg. Filling a bag from aging loads alone, when they're enough, would make that 32 kg and 5 kg.
- **Should a short bag wait for a better top-up?** It does, and the other bagger may take the one that it passed over. `--bags 20000 --stuck 10` rejects 288 bags (11 kg) and gives away 44 kg. Taking the first top-up would make that 148 bags (6 kg) and 49 kg.
- **Should a top-up that settles exactly at the deadline count?** It doesn't. On a troubled line, a hopper settles at just that moment for about 1 reject in 400. The alternative is to let the hoppers act first in that moment.
- **When should the line give up?** The spec runs it until the order is complete. It gives up after one check with no good bag, so that an impossible order ends, but that can also end one that's only slow: `--bags 100000 --stuck 70` stops at 4,444 bags. The alternatives are a longer period, or an option for it.
- **How long should Ctrl-C wait for the trace's reader?** It waits 5 s, so a pager that's left unread for longer never gets the report. The alternative is to wait until it reads, and then SIGTERM couldn't end the program either.

## Rules that must always hold
1. No bag is accepted below its labeled weight, even by a tenth of a gram.
2. A hopper is used only after it has settled.
3. A hopper is never promised to two bags.
4. Product that has waited beyond the limit never reaches a customer. It's discarded and counted.
5. Every tenth of a gram that was fed is accounted for.
6. The line never makes more good bags than were ordered, and only calls the order complete when it has made them all.

## Other rules
- A load is 16% to 34% of the label, rounded up to a tenth of a gram. A settled scale reads it exactly.
- A hopper takes 300 to 600 ms to fill, 250 to 900 ms to settle and 120 to 200 ms to drop its load. A bagger takes 1 s to form its next bag.
- A stuck gate drops nothing, is noticed after 400 ms, and is freed 2 to 25 s later. The hopper then settles again. If its load went stale meanwhile, that's when it's discarded.
- A bagger only picks loads that will be fresh for another 400 ms. If the oldest would be halfway to the limit by then, it's always picked, even if that gives more away.
- A bagger waits for a better combination only if the best one gives away more than `--good-enough`, has no such aging load, and some hopper is filling or settling. It chooses the moment that one of those stops being true. `--patience` counts from its first workable combination, and starts again for a top-up.
- A short bag has 1 s to find a top-up, or less if what's in it would go stale. That doesn't start again if the top-up sticks too. A top-up that's on offer at the deadline is taken, but a hopper that settles at that very moment is too late. Without one it's rejected, its product is lost, and another bag is made. A bag that's still empty just goes on waiting.
- While one bagger has the order's last bag, the other stands by, and takes over at once if it's rejected.
- A bag that's open when the line stops isn't a reject. Its loads count as left over or stale.
- Under `--speed`, simulated time never gets ahead of the real clock, so an interrupted line is reported as of that moment, to within a real millisecond if the computer keeps up.
- The line stops as soon as its trace can't be written, and there's then no report.
- The line is checked every 10 simulated minutes, and gives up if it has made no good bag since the last check.
- There are 8 to 32 hoppers, since 8 loads always fill a bag, and the search slows quickly with more. A label is at most 100 kg, which keeps the totals far from overflowing.
