# Weigh Out the Chip Order

This command simulates a machine that fills an order of snack bags, and reports how much product was given away or lost. You can use it to see what a setting, such as a tighter weight limit, would cost.

Chips are fed into many small hoppers, and what one hopper holds is a *load*. A hopper has to *settle*, or come to rest so that its scale can be read, before its load is used. Two baggers each fill a bag by opening a few settled hoppers whose loads add up to just over the weight on the label. A bagger may wait a moment for a better combination, and it tops up a bag that a stuck gate left short.

A load that has waited longer than `--max-wait` is *stale*, and is discarded. One that's about halfway to that limit is *aging*, and the baggers use it first.

## Running it
Build the program, and run the usual order of 200 bags of 50 g:

    stet build
    tmp/main

It prints this report:

    Order complete: 200 of 200 bags of 50.0 g in 125.596 s

    Good bags              200  10,038.8 g
    Rejected bags            0       0.0 g
    Stale loads discarded    0       0.0 g
    Fresh loads left over   10     128.2 g
    Loads fed              811  10,167.0 g

    Stuck gates: 3
    Given away: 38.8 g (0.39% over the labels)
    Lost: 0.0 g (0.00% of all fed)
    Bag weights: 50.0 g to 58.1 g
    Good bags a minute: 95.5

Time is simulated, so that takes an instant, and the same options always give the same run. `--help` lists the options, and here are some to try:

    tmp/main --patience 0s                  # never wait: quicker, but more is given away
    tmp/main --stuck 20 --max-wait 5s       # a bad day
    tmp/main --max-over 1                   # no bag above 51.0 g
    tmp/main --max-over 1 --send-back       # and loads that don't fit go round again
    tmp/main --bags 10 --trace --speed 1    # watch each event in real time

The exit code is 0 for a complete order, 1 if the line gave up, 2 for a wrong option and 3 if the report or the trace couldn't be written. Ctrl-C stops the line, and reports what was made. The program then ends by that signal. Otherwise, if the reader leaves before the trace or the report is written, as `| head` may, it ends quietly with 141.

## Reading the report
The first line says how the order ended, and how much simulated time it took. It's *complete* if every bag was made, *stalled* if the line gave up because it had stopped making good bags, and *interrupted* if you stopped it.

Each row has a count and a weight. `Loads fed` is all the new product that went in, and the weights above it show where that ended up, so they add up to it. A bag is rejected if it's short and can't be topped up in time. Leftovers were still in the machine, and still fresh, when it stopped.

`Stuck gates` counts the times that a hopper failed to open. `Given away` is all that the good bags hold above their labels. `Lost` is the rejected bags, the stale loads and any dumped loads, but not the leftovers. The last two lines give the lightest and the heaviest good bag, and how fast good bags were made.

## An upper weight
`--max-over GRAMS` is the most that a bag may weigh above its label, in whole tenths from 0 up. Baggers then take only combinations that *fit* between the label and that weight. When the hoppers stand full and nothing fits an empty bag, the oldest load is *dumped*, or thrown away, to make way for another. The report then has a row for dumped loads.

This table shows what that costs, with `--bags 20000 --hoppers 10`:

| | Given away | Lost | Heaviest bag | Good bags a minute |
|-|-|-|-|-|
| No upper weight | 3.38% | 0.35% | 65.8 g | 73.2 |
| `--max-over 1` | 0.51% | 4.16% | 51.0 g | 53.4 |
| `--max-over 1 --send-back` | 0.55% | 3.28% | 51.0 g | 48.0 |

## The return belt
`--send-back` needs `--max-over`, and puts each load that would be dumped onto a belt instead. A hopper that has just dropped its load into a bag refills with the belt's first load that isn't stale, or with new product if there's none. Any other hopper gets new product. The report's `Loads sent back` counts each trip onto the belt.

A load goes on getting older as it goes round. Stale loads at the front of the belt are discarded when a hopper comes to refill from it, so the belt doesn't save all that would have been dumped. In the table above it saves about 10 kg, where 25 kg was dumped.

There are two things to watch for:
- **Read `Fresh loads left over` beside `Lost`.** Fresh loads on the belt at the end are leftovers, and aren't lost, and with a long `--max-wait` there can be many. `--hoppers 8 --label 200 --max-over 0.2 --max-wait 1h --send-back` loses just 1.47%, but leaves 185 loads over, which are a fifth of all that was fed.
- **With a short `--max-wait`, the belt can lose more than dumping does.** A load can come back fresh and go stale before it's used, and holds up a hopper meanwhile. `--bags 20000 --hoppers 8 --max-over 0.5 --max-wait 4s` loses 25.21% by dumping, and 25.68% with the belt.

## What's proved
`stet prove` shows that these rules hold, whatever order the hoppers and baggers act in:
- A bag is accepted exactly when it's up to its label, within any upper weight, and has nothing stale in it.
- A bag only gets product from settled hoppers that were set aside for it, and no hopper is set aside for two bags.
- Every tenth of a gram that was fed is counted once in the final totals.
- There are never more good bags than were ordered, and a run is complete exactly when all of them are made.
- When a settled, free hopper is checked, its load is discarded if it's stale, and is kept otherwise.
- Only a settled load that's set aside for no bag is dumped or sent back.
- Loads leave the belt in order, and no fresher than they were. While the line runs, the belt gives no hopper a stale load, and discards no fresh one.
- Given the loads that a bagger may pick, the search finds a combination whenever one fits. It finds the lightest, or the lightest with the oldest aging load that can be used.

## What's only tested
The code that joins those parts is only tested. That includes running the line with the options that were given, using each reading of the clock before it's out of date, running each hopper by just one task, passing the right loads and limits to the search, and opening the hoppers that it chose.

Most of the timing is only tested too. src/audit.tests replays whole runs, with totals and a search of its own. It checks that each step takes its time, that stale loads go promptly, and that a bagger waits, rejects, dumps or sends back just when it should. It also checks when a hopper refills from the belt, and when the line gives up.

Other tests cover the report and the trace, the exit codes and signals, that orders get finished, that a seed repeats a run, and that memory doesn't grow with the order. `stet test --scripts` runs them all. A step that's out of turn, such as filling a full hopper, is checked for as the program runs, and stops it.

## The code
NOTES.md has the exact rules that this page leaves out.

| File in src/ | What it has |
|-|-|
| weigher.stet | The hoppers, the open bags, the belt, the totals and the rules |
| combination.stet, policy.stet | Which hoppers to open, whether to wait, and which load to *eject*, which means to dump or send back |
| proofs/policy.stet | Lemmas for the proof of a bagger's choice |
| line.stet | A task for each hopper and each bagger, and a watchdog |
| hardware.stet, timeline.stet | The simulated machine, and simulated time |
| main.stet, report.stet, events.stet | The options, the report and the trace |
| output.tests, expected/ | Whole commands, and exactly what they print |
