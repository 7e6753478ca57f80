# Weigh Out the Chip Order

Fills an order of snack bags on a simulated weigher. Many small hoppers refill and settle at the same time, while two baggers each look for a few whose weights add up to just over the label. A bagger may wait a moment for a better combination, uses aging product first, and tops up a bag that a stuck gate left short.

## Running it

    stet build
    tmp/main

prints

    Order complete: 200 of 200 bags of 50.0 g in 125.596 s

    Good bags              200  10,038.8 g
    Rejected bags            0       0.0 g
    Stale loads discarded    0       0.0 g
    Fresh loads left over   10     128.2 g
    Loads fed              811  10,167.0 g

    Stuck gates: 3
    Given away: 38.8 g (0.39% over the labels)

Time is simulated, so that takes an instant, and the same options always give the same run. Some more to try:

    tmp/main --patience 0s                  # never wait: quicker, but more is given away
    tmp/main --stuck 20 --max-wait 5s       # a bad day
    tmp/main --bags 10 --trace --speed 1    # watch it in real time

`--help` lists all of the options. The exit code is 0 for a complete order, 1 if the line gave up, 2 for a wrong option and 3 if the report or the trace couldn't be written. Ctrl-C stops the line, and reports what was made. The program then ends by that signal. If the trace's reader leaves, as `| head` does, it ends quietly with 141.

## What's proved
Product only moves through src/weigher.stet. Whatever order the hoppers and baggers act in:
- A bag is accepted exactly when it's up to its label, and nothing in it has waited beyond the limit.
- Only a hopper that's marked as settled and free can be promised, and a promise never passes to another bag. A bag only gets product from a hopper that was promised to it.
- When a settled, free hopper is checked, its load is discarded and counted exactly if it has waited beyond the limit.
- All that was fed is in a hopper, an open bag or the books, to the tenth of a gram. Once the machine is cleared, it's all in the books.
- Each load that's cleared out is counted once, by number and by weight: as stale if it's beyond the limit, or else as left over.
- There are never more good bags than were ordered, and the order isn't complete with fewer.

For a bagger's choice:
- The hoppers on offer are just those that are settled, free and still fresh at the time that's asked about.
- The choice is the lightest combination of the offers that makes up what the bag lacks, and there is one whenever they weigh enough. If the oldest load is aging, the choice has it, and is the lightest that does. If several are equally old, that holds for one of them.
- These proofs stop at src/line.stet, which works out the times for "fresh" and "aging", and passes the offers on. That part is only tested.

For the rest of the line:
- A hopper is only marked as settled by a task that runs that hopper, after it has slept for a full 250 to 900 ms, whether the hopper was just filled or just freed. That each hopper has just one task is only tested.
- Loads are dated, checked and cleared out, and bags are sealed, by the line's clock, which never runs backward.
- A run's books are read after the clear-out, and it's called complete exactly when the Weigher says so.
- A drawn load is 16% to 34% of the label, rounded up to a tenth of a gram.
- The number of bags, the label and `--max-wait` go unchanged from the parsed options into the line's setup, and from there into the Weigher.

## What's checked at run time
A step that's out of turn, such as filling a full hopper or sealing a bag that still expects a load, stops the program.

## What's only tested
src/audit.tests replays whole runs against SPEC.md and NOTES.md, with books, times and a search of its own. It checks:
- That each hopper fills, settles, drops and is freed in the times that NOTES.md gives, and that stale loads go promptly.
- That each choice in a run is the lightest on offer at that moment, with the aging load if there is one.
- That a bagger waits exactly when it should: to form a bag, to stand by, for a better combination or for a top-up.
- That a short bag is rejected when its time is up, and no sooner.
- That the line gives up exactly when a check finds no new good bag, and that the books match the events.

Other tests cover:
- That an order gets finished, and that a seed repeats a run.
- That loads and times reach both ends of their ranges, and that gates stick as often as was asked.
- That a line that's stopped under `--speed` is reported as it stood at that moment.
- That lost output gives exit code 3, and that a reader who leaves the trace ends the line quietly.
- Reading the options and their defaults, the signals, the trace and the report, including the amount given away.

## The code
| File in src/ | What it has |
|-|-|
| weigher.stet | The hoppers, the open bags, the books and the rules |
| combination.stet, policy.stet | Which hoppers to open, and whether to wait |
| proofs/policy.stet | Lemmas for the proof of a bagger's choice |
| line.stet | A task for each hopper and each bagger, and a watchdog |
| hardware.stet, timeline.stet | The simulated machine, and simulated time |
| main.stet, report.stet, events.stet | The options, the report and the trace |
