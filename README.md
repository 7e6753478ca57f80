# Weigh Out the Chip Order

Fills an order of snack bags on a simulated weigher. Many small hoppers refill and settle at the same time, while two baggers each look for a few whose weights add up to just over the label. A bagger may wait a moment for a better combination, uses aging product first, and tops up a bag that a stuck gate left short. Bags can be given an upper weight too, with a return belt for the loads that don't fit.

## Running it

    stet build
    tmp/main

prints

    Order complete: 200 of 200 bags of 50.0 g in 125.596 s

    Good bags              200  10,038.8 g
    Rejected bags            0       0.0 g
    Stale loads discarded    0       0.0 g
    Fresh loads left over   10     128.2 g
    Loads fed              811  10,167.0 g

    Stuck gates: 3
    Given away: 38.8 g (0.39% over the labels)
    Lost: 0.0 g (0.00% of all fed)
    Bag weights: 50.0 g to 58.1 g
    Good bags a minute: 95.5

Time is simulated, so that takes an instant, and the same options always give the same run. Some more to try:

    tmp/main --patience 0s                  # never wait: quicker, but more is given away
    tmp/main --stuck 20 --max-wait 5s       # a bad day
    tmp/main --max-over 1                   # no bag above 51.0 g
    tmp/main --max-over 1 --send-back       # and loads that don't fit go round again
    tmp/main --bags 10 --trace --speed 1    # watch it in real time

`--help` lists all of the options. The exit code is 0 for a complete order, 1 if the line gave up, 2 for a wrong option and 3 if the report or the trace couldn't be written. Ctrl-C stops the line, and reports what was made. The program then ends by that signal. Otherwise, if the reader leaves before the trace or the report is written, as `| head` may, it ends quietly with 141.

## An upper weight
`--max-over GRAMS` is the most that a bag may weigh above its label, in whole tenths from 0 up. Without it there's no upper weight. Baggers then take only combinations that *fit* between the label and that weight, so a short bag with no top-up that fits is rejected. When the hoppers stand full and nothing fits an empty bag, the oldest load is dumped to make way for another, and the report has a row for those. NOTES.md has the exact rules.

The report's last three lines show what that costs. Lost is the rejected bags, stale loads and dumped loads. With `--bags 20000 --hoppers 10`:

| | Given away | Lost | Heaviest bag | Good bags a minute |
|-|-|-|-|-|
| No upper weight | 3.38% | 0.35% | 65.8 g | 73.2 |
| `--max-over 1` | 0.51% | 4.16% | 51.0 g | 53.4 |
| `--max-over 1 --send-back` | 0.55% | 3.28% | 51.0 g | 48.0 |

## The return belt
`--send-back` needs `--max-over`, and puts each load that would be dumped onto a belt instead. A hopper that has just dropped its load into a bag refills with the belt's first load that isn't stale, or with new product if there's none. Any other hopper gets new product. `Loads fed` counts only new product, and `Loads sent back` counts each trip onto the belt. What's on the belt at the end is cleared out with the rest.

A load goes on aging as it goes round, so `--max-wait` counts from its first hopper. Stale loads at the front of the belt are discarded when a hopper comes to refill from it, and are lost. So the belt doesn't save all that would have been dumped: in the table above it saves about 10 kg, where 25 kg was dumped. With a tighter fit, `--bags 2000 --hoppers 8 --label 200 --max-over 0.2` loses 52.00% by dumping, and 38.19% with the belt. A run's memory depends on `--max-wait`, and not on the size of the order.

Two warnings:
- **Read `Fresh loads left over` beside `Lost`.** Fresh loads on the belt at the end are leftovers, and aren't lost, and with a long `--max-wait` there can be many. `--hoppers 8 --label 200 --max-over 0.2 --max-wait 1h --send-back` loses just 1.47%, but leaves 185 loads over, which are a fifth of all that was fed.
- **With a short `--max-wait`, the belt can lose more than dumping does.** A load can come back fresh and go stale before it's used, and holds up a hopper meanwhile. `--bags 20000 --hoppers 8 --max-over 0.5 --max-wait 4s` loses 25.21% by dumping, and 25.68% with the belt.

## What's proved
Product only moves through the *Weigher* (src/weigher.stet), which holds the hoppers, the open bags, the belt and the *books*: the totals behind the report. Whatever order the hoppers and baggers act in:
- A bag is accepted exactly when it's up to its label, it's within its upper weight if it has one, and nothing in it has waited beyond the limit.
- Only a hopper that's settled and free can be promised to a bag, and a promise never passes to another bag. A bag only gets product from a hopper that was promised to it.
- When a settled, free hopper is checked, its load is discarded and counted if it has waited beyond the limit, and is kept otherwise.
- Only a settled load that's promised to no bag can be dumped or sent back, and it leaves its hopper. Without `--send-back` it's counted once, as dumped, and the belt stays empty. With it, the load joins the end of the belt, the trip is counted, and nothing is ever counted as dumped.
- Loads come off the belt whole, in the order that they went on. They aren't counted as fed again, and one that goes into a hopper has to settle again.
- The belt never gives a hopper a stale load, and no fresh load is discarded from it. A hopper that refills from it gets its first fresh load, if it has one, and just the stale ones in front are discarded, each counted once. Nothing else takes a load off the belt until the clear-out.
- A load's age counts from when it was first fed, so going round never makes it any fresher.
- The books have the weights of the lightest and the heaviest good bag.
- All that was fed is in a hopper, in an open bag, on the belt or in the books, to the tenth of a gram, however often a load goes round. Once the machine is cleared, it's all in the books.
- Each load that's cleared out, even from the belt, is counted once, by number and by weight: as stale if it's beyond the limit, or else as left over.
- There are never more good bags than were ordered, and the order isn't complete with fewer.

For a bagger's choice:
- The loads *on offer* are just those that are settled, free and will still be fresh when the bag is due to be sealed.
- The choice is a combination of them that fits: it makes up what the bag lacks, and gives away no more than any `--max-over`. There's a choice whenever any combination fits.
- The choice is the lightest that fits, unless an *aging* load, one that's about halfway to the limit or more, can be used. It's then the lightest with the oldest such load, or with one of the oldest in a tie.

For the rest of the line:
- A hopper is only marked as settled after a rest of at least 250 ms, whether it was just filled or just freed.
- A load is only dumped or sent back after a check has found that no hopper is filling, settling or promised, that neither bag holds any product, and that the loads on offer weigh at least the label. It's the oldest on offer, from the lowest-numbered hopper in a tie.
- Loads are dated, checked, taken off the belt and cleared out, and bags are judged, by the latest reading of the line's clock, which never runs backward.
- A run's books are read after the clear-out, and the run ends as complete exactly when all of its bags are made.
- A new load is drawn at 16% to 34% of the label, rounded up to a tenth of a gram.
- The line's setup has the number of bags, the label, `--max-wait`, `--max-over` and `--send-back` as they were parsed, and the Weigher gets them unchanged from the setup that the line is run with.

The code that joins these parts is only tested. So tests, and not proofs, show that:
- The command runs the line with that setup, and the report and the exit code match the run.
- No time passes between reading the clock and using that reading. The rules on stale product rest on this.
- The line passes on the right offers, label and upper weight, and works out the right times for sealing and aging.
- A bagger opens the hoppers that were chosen, and a hopper is filled with the weight that was drawn.
- A load is only dumped or sent back when nothing fits, and never late.
- Each hopper is run by just one task.

## What's checked at run time
A step that's out of turn, such as filling a full hopper or sealing a bag that still expects a load, stops the program.

## What's only tested
src/audit.tests replays whole runs against SPEC.md and NOTES.md, with books, times and a search of its own. It checks:
- That each hopper fills, settles, drops and is freed in the times that NOTES.md gives, and that stale loads go promptly.
- That each choice in a run is the lightest on offer that fits at that moment, with the oldest aging load that can be used, if there is one.
- That a load is dumped or sent back exactly when it should be, that it's the right one, and that its hopper refills.
- That a hopper refills from the belt exactly when it has just dropped its load into a bag and the belt has a fresh load, and that the belt only discards loads as such a hopper refills.
- That a bagger waits exactly when it should: to form a bag, to stand by, for a better combination or for a top-up.
- That a short bag is rejected when its time is up, and no sooner.
- That the line gives up exactly when a check finds no new good bag, and that the books match the events.

Other tests cover:
- That an order gets finished, and that a seed repeats a run.
- That loads and times reach both ends of their ranges, and that gates stick as often as was asked.
- That a line that's stopped under `--speed` is reported as it stood at that moment.
- That a run's memory doesn't grow with its order, with or without the belt.
- That a reader who leaves ends the program quietly, with 141 or by a signal that came first, and that output that's lost in another way gives exit code 3.
- Reading the options and their defaults, the signals, the trace and the report, including the amounts given away and lost, the rate and their rounding.

## The code
| File in src/ | What it has |
|-|-|
| weigher.stet | The hoppers, the open bags, the belt, the books and the rules |
| combination.stet, policy.stet | Which hoppers to open, whether to wait, and which load to dump |
| proofs/policy.stet | Lemmas for the proof of a bagger's choice |
| line.stet | A task for each hopper and each bagger, and a watchdog |
| hardware.stet, timeline.stet | The simulated machine, and simulated time |
| main.stet, report.stet, events.stet | The options, the report and the trace |
