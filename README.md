# Weigh Out the Chip Order

Fills an order of snack bags on a simulated weigher. Many small hoppers refill and settle at the same time, while two baggers each look for a few whose weights add up to just over the label. A bagger may wait a moment for a better combination, uses aging product first, and tops up a bag that a stuck gate left short.

## Running it

    stet build
    tmp/main

prints

    Order complete: 200 of 200 bags of 50.0 g in 125.596 s

    Good bags              200  10,038.8 g
    Rejected bags            0       0.0 g
    Stale loads discarded    0       0.0 g
    Fresh loads left over   10     128.2 g
    Loads fed              811  10,167.0 g

    Stuck gates: 3
    Given away: 38.8 g (0.39% over the labels)

Time is simulated, so that takes an instant, and the same options always give the same run. Some more to try:

    tmp/main --patience 0s                  # never wait: quicker, but more is given away
    tmp/main --stuck 20 --max-wait 5s       # a bad day
    tmp/main --bags 10 --trace --speed 1    # watch it in real time

`--help` lists all of the options. The exit code is 0 for a complete order, 1 if the line gave up, 2 for a wrong option and 3 if the report couldn't be written. Ctrl-C stops the line, and reports what was made.

## What's proved
Product only moves through src/weigher.stet. Whatever order the hoppers and baggers act in:
- A bag is accepted exactly when it's up to its label, and nothing in it has waited beyond the limit.
- Only a hopper that's marked as settled and free can be promised, and a promise never passes to another bag. A bag only gets product from a hopper that was promised to it.
- When a settled, free hopper is checked, its load is discarded and counted exactly if it has waited beyond the limit.
- All that was fed is in a hopper, an open bag or the books, to the tenth of a gram. Once the machine is cleared, it's all in the books.
- There are never more good bags than were ordered, and the order isn't complete with fewer.

The search in src/combination.stet is proved to find the lightest combination that reaches its target, whenever there is one.

## What's checked at run time
A step that's out of turn, such as filling a full hopper or sealing a bag that still expects a load, stops the program.

## What's only tested
- That the tasks give the weigher the right times, wait for a hopper to settle before they mark it, and check for stale loads on time. src/audit.tests replays whole runs against the rules, with books of its own.
- That an order gets finished, or else the line gives up.
- Which hoppers the search is offered, when a bagger waits, and how it tops up.
- How the product that's cleared out at the end is split into stale and fresh.
- The report, including the amount given away, and the options and signals.

## The code
| File in src/ | What it has |
|-|-|
| weigher.stet | The hoppers, the open bags, the books and the rules |
| combination.stet, policy.stet | Which hoppers to open, and whether to wait |
| line.stet | A task for each hopper and each bagger, and a watchdog |
| hardware.stet, timeline.stet | The simulated machine, and simulated time |
| main.stet, report.stet, events.stet | The options, the report and the trace |
