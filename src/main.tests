// These tests run the real main on a simulated machine.
import server/scenarios { run_command, start_command }
import ./audit { Recorder }

with Events = Recorder {}

fn with_tool(scene: fn()) { scenarios.run(main, autostart: false, scene) }

test "the options set the order" with scenarios {
  with_tool(() => {
    ran = run_command("--bags 5 --label 28.3 --hoppers 10 --seed 7")
    expect ran.exit_code == 0 and ran.stderr == ""
    expect ran.stdout.starts_with("Order complete: 5 of 5 bags of 28.3 g in ")
  })
}

// Expects the command to print the trace and the report of this setup's run, which is audited.
fn expect_run(arguments: Str, setup: Setup) {
  outcome = line.run(setup)
  audit.check_run(setup, Events.log, outcome)
  trace = Events.log.map(((time, event)) => "{report.trace_line(time, event)}\n").join("")
  with_tool(() => {
    expect run_command("{arguments} --trace").stdout == trace + report.summary(setup.order, outcome)
  })
}

test "each option reaches the line as it was given" with scenarios {
  expect_run(
    "--bags 30 --label 28.3 --hoppers 20 --max-wait 3s --patience 90ms --good-enough 0.2 "
      + "--stuck 10 --seed 7",
    Setup {
      order: Order { bags: 30, label: 28.3, max_wait: 3s },
      hoppers: 20,
      patience: Patience { limit: 90ms, good_enough: 0.2 },
      stuck_chance: 10,
      seed: 7,
    },
  )

  // Each limit has to come into play, or a wrong one would give the same run.
  expect Events.log.any(entry => entry.1 is :discarded(_, _))
  expect Events.log.any(entry => entry.1 is :held_out(_, _))
  expect Events.log.any(entry => entry.1 is :stuck(_))
}

test "an option that's left out has its default" with scenarios {
  expect_run("", Setup {
    order: Order { bags: 200, label: 50.0, max_wait: 20s },
    hoppers: 16,
    patience: Patience { limit: 400ms, good_enough: 0.1 },
    stuck_chance: 1,
    seed: 1,
  })
}

test "an option that's out of range is refused by name" with scenarios {
  (option, value) = each(
    ("--bags", "0"),
    ("--label", "0"),
    ("--label", "49.95"),
    ("--label", "100000.1"),
    ("--hoppers", "7"),
    ("--hoppers", "33"),
    ("--max-wait", "0s"),
    ("--stuck", "101"),
    ("--speed", "0"),
    ("--patience", "-1s"),
    ("--good-enough", "-0.1"),
    ("--max-over", "-0.1"),
    ("--max-over", "0.25"),
    ("--max-over", "1g"),
  )

  with_tool(() => {
    ran = run_command("{option} {value}")
    expect ran.exit_code == 2 and ran.stdout == "" and ran.stderr.contains(option)
  })
}

test "a reader that leaves before the report ends the program quietly" with scenarios {
  with_tool(() => {
    process = start_command("--bags 1")
    process.close_output()
    expect process.wait_for_exit(1m) == 141 and process.stderr() == ""
  })
}

test "a trace comes before the report, and doesn't change it" with scenarios {
  with_tool(() => {
    traced = run_command("--bags 3 --trace").stdout
    expect traced.lines().count(event => event.ends_with(": good")) == 3
    expect traced.ends_with(": good\n{run_command("--bags 3").stdout}")
  })
}

test "an order that can't be filled is reported, and is an error" with scenarios {
  with_tool(() => {
    ran = run_command("--hoppers 8 --max-wait 100ms")
    expect ran.exit_code == 1
    expect ran.stdout.starts_with("Order stalled: 0 of 200 bags of 50.0 g in 600.000 s\n")
    expect ran.stdout.ends_with("""
      Given away: 0.0 g
      Lost: 58,568.8 g (100.00% of all fed)
      Bag weights: none
      Good bags a minute: 0.0

      """)
    expect ran.stderr == "weigh: gave up, since no good bag was made in 600s\n"
  })
}

test "the speed doesn't change the report" with scenarios {
  with_tool(() => {
    expect run_command("--bags 5 --speed 2") == run_command("--bags 5")
  })
}

test "Ctrl-C stops the line, and reports what was made" with scenarios {
  with_tool(() => {
    process = start_command("--speed 1")
    expect process.wait_for_exit(5s) is none
    process.signal(:int)
    expect process.wait_for_exit(1s) == 130
    expect process.stdout().starts_with("Order interrupted: ")
  })
}

test "a reader that leaves the trace ends the line quietly" with scenarios {
  with_tool(() => {
    process = start_command("--trace --speed 1")
    expect process.wait_for_exit(2s) is none
    process.close_output()
    expect process.wait_for_exit(2s) == 141 and process.stderr() == ""
  })
}

type Millis = Int where 0 <= it <= 4000
type Stop = none_sent | int | term | hup

test "whenever the reader leaves, the program ends quietly, with 141 or by its signal" (
  leaves_after: Millis,
  has_trace: Bool,
  stalls: Bool,
  stop: Stop,
) with scenarios {
  order = if stalls { "--hoppers 8 --max-wait 100ms --speed 100" } else { "--bags 10 --speed 1" }
  with_tool(() => {
    process = start_command(if has_trace { "{order} --trace" } else { order })
    expect process.wait_for_exit(100ms + Duration.from_ms(leaves_after)) is none
    match stop {
      :none_sent => {}
      :int => process.signal(:int)
      :term => process.signal(:term)
      :hup => process.signal(:hup)
    }

    process.close_output()
    code = match stop {
      :none_sent => 141
      :int => 130
      :term => 143
      :hup => 129
    }

    expect process.wait_for_exit(1m) == code and process.stderr() == ""
  })
}

test "the usual order's report has no row for dumped loads" with scenarios {
  with_tool(() => {
    ran = run_command("")
    expect ran.exit_code == 0 and ran.stderr == ""
    expect ran.stdout == """
      Order complete: 200 of 200 bags of 50.0 g in 125.596 s

      Good bags              200  10,038.8 g
      Rejected bags            0       0.0 g
      Stale loads discarded    0       0.0 g
      Fresh loads left over   10     128.2 g
      Loads fed              811  10,167.0 g

      Stuck gates: 3
      Given away: 38.8 g (0.39% over the labels)
      Lost: 0.0 g (0.00% of all fed)
      Bag weights: 50.0 g to 58.1 g
      Good bags a minute: 95.5

      """
  })
}

test "an upper weight adds that row, even if nothing is dumped" with scenarios {
  with_tool(() => {
    ran = run_command("--max-over 20")
    expect ran.exit_code == 0 and ran.stderr == ""
    expect ran.stdout == """
      Order complete: 200 of 200 bags of 50.0 g in 125.596 s

      Good bags              200  10,038.8 g
      Rejected bags            0       0.0 g
      Stale loads discarded    0       0.0 g
      Loads dumped             0       0.0 g
      Fresh loads left over   10     128.2 g
      Loads fed              811  10,167.0 g

      Stuck gates: 3
      Given away: 38.8 g (0.39% over the labels)
      Lost: 0.0 g (0.00% of all fed)
      Bag weights: 50.0 g to 58.1 g
      Good bags a minute: 95.5

      """
  })
}

test "a load is dumped when nothing fits, and its hopper refills" with scenarios {
  with_tool(() => {
    ran = run_command("--bags 1 --hoppers 8 --max-over 0.5 --stuck 0 --seed 620 --trace")
    expect ran.exit_code == 0 and ran.stderr == ""
    expect ran.stdout == """
         0.322 s  hopper 6 is filled with 15.6 g
         0.326 s  hopper 4 is filled with 16.6 g
         0.344 s  hopper 7 is filled with 15.7 g
         0.397 s  hopper 3 is filled with 17.0 g
         0.511 s  hopper 8 is filled with 14.7 g
         0.523 s  hopper 5 is filled with 14.9 g
         0.583 s  hopper 1 is filled with 15.5 g
         0.588 s  hopper 2 is filled with 15.9 g
         0.628 s  hopper 6 has settled
         0.685 s  hopper 4 has settled
         0.714 s  hopper 3 has settled
         0.829 s  hopper 5 has settled
         0.841 s  hopper 1 has settled
         0.879 s  hopper 8 has settled
         0.962 s  hopper 2 has settled
         1.205 s  hopper 7 has settled
         1.205 s  hopper 6 dumps 15.6 g
         1.592 s  hopper 6 is filled with 16.9 g
         2.217 s  hopper 6 has settled
         2.217 s  left bagger takes 3 + 4 + 6
         2.401 s  hopper 6 drops its load
         2.403 s  hopper 4 drops its load
         2.405 s  hopper 3 drops its load
         2.405 s  left bagger seals 50.5 g: good
      Order complete: 1 of 1 bag of 50.0 g in 2.405 s

      Good bags              1   50.5 g
      Rejected bags          0    0.0 g
      Stale loads discarded  0    0.0 g
      Loads dumped           1   15.6 g
      Fresh loads left over  5   76.7 g
      Loads fed              9  142.8 g

      Stuck gates: 0
      Given away: 0.5 g (1.00% over the labels)
      Lost: 15.6 g (10.92% of all fed)
      Bag weights: 50.5 g to 50.5 g
      Good bags a minute: 24.9

      """
  })
}

test "a short bag with no top-up that fits is rejected" with scenarios {
  with_tool(() => {
    ran = run_command("--bags 1 --hoppers 8 --max-over 1 --stuck 10 --seed 13 --trace")
    expect ran.exit_code == 0 and ran.stderr == ""
    expect ran.stdout == """
         0.365 s  hopper 8 is filled with 11.3 g
         0.372 s  hopper 1 is filled with 15.1 g
         0.387 s  hopper 4 is filled with 12.9 g
         0.435 s  hopper 6 is filled with 12.6 g
         0.462 s  hopper 3 is filled with 10.3 g
         0.504 s  hopper 2 is filled with 13.3 g
         0.504 s  hopper 7 is filled with 10.3 g
         0.530 s  hopper 5 is filled with 16.2 g
         0.795 s  hopper 2 has settled
         0.880 s  hopper 4 has settled
         1.021 s  hopper 5 has settled
         1.058 s  hopper 7 has settled
         1.065 s  hopper 3 has settled
         1.065 s  left bagger takes 2 + 3 + 5 + 7
         1.085 s  hopper 6 has settled
         1.125 s  hopper 8 has settled
         1.209 s  hopper 7 drops its load
         1.231 s  hopper 5 drops its load
         1.240 s  hopper 3 drops its load
         1.248 s  hopper 1 has settled
         1.465 s  hopper 2 has a stuck gate
         1.514 s  hopper 7 is filled with 8.3 g
         1.761 s  hopper 3 is filled with 12.2 g
         1.775 s  hopper 5 is filled with 14.7 g
         2.138 s  hopper 7 has settled
         2.156 s  hopper 3 has settled
         2.344 s  hopper 5 has settled
         2.465 s  left bagger seals 36.8 g: rejected as underweight
         2.465 s  right bagger takes 1 + 3 + 5 + 7
         2.627 s  hopper 5 drops its load
         2.629 s  hopper 7 drops its load
         2.634 s  hopper 3 drops its load
         2.637 s  hopper 1 drops its load
         2.637 s  right bagger seals 50.3 g: good
      Order complete: 1 of 1 bag of 50.0 g in 2.637 s

      Good bags               1   50.3 g
      Rejected bags           1   36.8 g
      Stale loads discarded   0    0.0 g
      Loads dumped            0    0.0 g
      Fresh loads left over   4   50.1 g
      Loads fed              11  137.2 g

      Stuck gates: 1
      Given away: 0.3 g (0.60% over the labels)
      Lost: 36.8 g (26.82% of all fed)
      Bag weights: 50.3 g to 50.3 g
      Good bags a minute: 22.8

      """
  })
}

test "an aging load that fits nothing is passed over" with scenarios {
  with_tool(() => {
    ran = run_command(
      "--bags 1 --hoppers 8 --max-over 1 --stuck 0 --max-wait 2400ms --seed 14 --trace"
    )
    expect ran.exit_code == 0 and ran.stderr == ""
    expect ran.stdout == """
         0.355 s  hopper 6 is filled with 17.0 g
         0.373 s  hopper 2 is filled with 16.2 g
         0.426 s  hopper 3 is filled with 13.9 g
         0.460 s  hopper 7 is filled with 14.9 g
         0.502 s  hopper 4 is filled with 12.0 g
         0.517 s  hopper 1 is filled with 13.6 g
         0.543 s  hopper 5 is filled with 8.9 g
         0.591 s  hopper 8 is filled with 16.4 g
         0.789 s  hopper 3 has settled
         0.795 s  hopper 5 has settled
         0.816 s  hopper 4 has settled
         0.839 s  hopper 6 has settled
         0.903 s  hopper 8 has settled
         0.962 s  hopper 7 has settled
         1.168 s  hopper 2 has settled
         1.168 s  left bagger waits for better than 1.0 g over
         1.173 s  left bagger takes 2 + 3 + 4 + 5
         1.318 s  hopper 4 drops its load
         1.321 s  hopper 3 drops its load
         1.355 s  hopper 5 drops its load
         1.362 s  hopper 2 drops its load
         1.362 s  left bagger seals 51.0 g: good
      Order complete: 1 of 1 bag of 50.0 g in 1.362 s

      Good bags              1   51.0 g
      Rejected bags          0    0.0 g
      Stale loads discarded  0    0.0 g
      Loads dumped           0    0.0 g
      Fresh loads left over  4   61.9 g
      Loads fed              8  112.9 g

      Stuck gates: 0
      Given away: 1.0 g (2.00% over the labels)
      Lost: 0.0 g (0.00% of all fed)
      Bag weights: 51.0 g to 51.0 g
      Good bags a minute: 44.1

      """
  })
}

test "rejected, stale and dumped product is all lost" with scenarios {
  with_tool(() => {
    ran = run_command("--bags 12 --hoppers 8 --max-over 0.5 --stuck 10 --max-wait 6s --seed 3")
    expect ran.exit_code == 0 and ran.stderr == ""
    expect ran.stdout == """
      Order complete: 12 of 12 bags of 50.0 g in 31.981 s

      Good bags              12  602.4 g
      Rejected bags           1   28.1 g
      Stale loads discarded   6   65.9 g
      Loads dumped           11  142.4 g
      Fresh loads left over   2   22.0 g
      Loads fed              70  860.8 g

      Stuck gates: 3
      Given away: 2.4 g (0.40% over the labels)
      Lost: 236.4 g (27.46% of all fed)
      Bag weights: 50.0 g to 50.5 g
      Good bags a minute: 22.5

      """
  })
}

test "an order that only dumps is given up" with scenarios {
  with_tool(() => {
    ran = run_command("--bags 1 --label 100000 --hoppers 8 --max-over 0 --stuck 0")
    expect ran.exit_code == 1 and ran.stderr.contains("gave up")
    expect ran.stdout == """
      Order stalled: 0 of 1 bag of 100,000.0 g in 600.000 s

      Good bags                0           0.0 g
      Rejected bags            0           0.0 g
      Stale loads discarded    0           0.0 g
      Loads dumped           583  14,581,860.4 g
      Fresh loads left over    7     186,157.2 g
      Loads fed              590  14,768,017.6 g

      Stuck gates: 0
      Given away: 0.0 g
      Lost: 14,581,860.4 g (98.74% of all fed)
      Bag weights: none
      Good bags a minute: 0.0

      """
  })
}

test "a load that's sent back is cleared off the belt, and its hopper gets new product"
    with scenarios {
  with_tool(() => {
    ran = run_command(
      "--bags 1 --hoppers 8 --max-over 0.5 --stuck 0 --seed 620 --send-back --trace"
    )
    expect ran.exit_code == 0 and ran.stderr == ""
    expect ran.stdout == """
         0.322 s  hopper 6 is filled with 15.6 g
         0.326 s  hopper 4 is filled with 16.6 g
         0.344 s  hopper 7 is filled with 15.7 g
         0.397 s  hopper 3 is filled with 17.0 g
         0.511 s  hopper 8 is filled with 14.7 g
         0.523 s  hopper 5 is filled with 14.9 g
         0.583 s  hopper 1 is filled with 15.5 g
         0.588 s  hopper 2 is filled with 15.9 g
         0.628 s  hopper 6 has settled
         0.685 s  hopper 4 has settled
         0.714 s  hopper 3 has settled
         0.829 s  hopper 5 has settled
         0.841 s  hopper 1 has settled
         0.879 s  hopper 8 has settled
         0.962 s  hopper 2 has settled
         1.205 s  hopper 7 has settled
         1.205 s  hopper 6 sends back 15.6 g
         1.592 s  hopper 6 is filled with 16.9 g
         2.217 s  hopper 6 has settled
         2.217 s  left bagger takes 3 + 4 + 6
         2.401 s  hopper 6 drops its load
         2.403 s  hopper 4 drops its load
         2.405 s  hopper 3 drops its load
         2.405 s  left bagger seals 50.5 g: good
      Order complete: 1 of 1 bag of 50.0 g in 2.405 s

      Good bags              1   50.5 g
      Rejected bags          0    0.0 g
      Stale loads discarded  0    0.0 g
      Loads dumped           0    0.0 g
      Fresh loads left over  6   92.3 g
      Loads fed              9  142.8 g

      Stuck gates: 0
      Loads sent back: 1
      Given away: 0.5 g (1.00% over the labels)
      Lost: 0.0 g (0.00% of all fed)
      Bag weights: 50.5 g to 50.5 g
      Good bags a minute: 24.9

      """
  })
}

test "the first hopper to refill after a drop gets the load from the belt" with scenarios {
  with_tool(() => {
    ran = run_command(
      "--bags 2 --hoppers 8 --max-over 0.5 --stuck 0 --seed 638 --send-back --trace"
    )
    expect ran.exit_code == 0 and ran.stderr == ""
    expect ran.stdout == """
         0.358 s  hopper 5 is filled with 8.1 g
         0.366 s  hopper 1 is filled with 16.0 g
         0.385 s  hopper 6 is filled with 16.8 g
         0.395 s  hopper 7 is filled with 13.9 g
         0.406 s  hopper 3 is filled with 14.9 g
         0.440 s  hopper 4 is filled with 16.7 g
         0.491 s  hopper 8 is filled with 16.3 g
         0.543 s  hopper 2 is filled with 13.7 g
         0.703 s  hopper 7 has settled
         0.706 s  hopper 1 has settled
         0.913 s  hopper 4 has settled
         0.965 s  hopper 3 has settled
         0.996 s  hopper 6 has settled
         1.137 s  hopper 5 has settled
         1.221 s  hopper 8 has settled
         1.233 s  hopper 2 has settled
         1.233 s  hopper 5 sends back 8.1 g
         1.654 s  hopper 5 is filled with 16.8 g
         2.181 s  hopper 5 has settled
         2.181 s  left bagger takes 4 + 5 + 6
         2.315 s  hopper 4 drops its load
         2.347 s  hopper 5 drops its load
         2.348 s  hopper 6 drops its load
         2.348 s  left bagger seals 50.3 g: good
         2.837 s  hopper 5 is filled with 8.1 g from the belt
         2.874 s  hopper 4 is filled with 11.6 g
         2.913 s  hopper 6 is filled with 16.6 g
         3.158 s  hopper 4 has settled
         3.353 s  hopper 5 has settled
         3.649 s  hopper 6 has settled
         3.649 s  right bagger takes 2 + 4 + 5 + 6
         3.797 s  hopper 6 drops its load
         3.801 s  hopper 2 drops its load
         3.819 s  hopper 4 drops its load
         3.844 s  hopper 5 drops its load
         3.844 s  right bagger seals 50.0 g: good
      Order complete: 2 of 2 bags of 50.0 g in 3.844 s

      Good bags               2  100.3 g
      Rejected bags           0    0.0 g
      Stale loads discarded   0    0.0 g
      Loads dumped            0    0.0 g
      Fresh loads left over   4   61.1 g
      Loads fed              11  161.4 g

      Stuck gates: 0
      Loads sent back: 1
      Given away: 0.3 g (0.30% over the labels)
      Lost: 0.0 g (0.00% of all fed)
      Bag weights: 50.0 g to 50.3 g
      Good bags a minute: 31.2

      """
  })
}

test "the belt's loads come back in the order that they were sent" with scenarios {
  with_tool(() => {
    ran = run_command(
      "--bags 2 --hoppers 8 --max-over 0.2 --stuck 0 --seed 1339 --send-back --trace"
    )
    expect ran.exit_code == 0 and ran.stderr == ""
    expect ran.stdout == """
         0.302 s  hopper 7 is filled with 8.8 g
         0.384 s  hopper 3 is filled with 13.0 g
         0.448 s  hopper 5 is filled with 15.1 g
         0.504 s  hopper 2 is filled with 13.0 g
         0.511 s  hopper 4 is filled with 13.8 g
         0.526 s  hopper 8 is filled with 15.0 g
         0.560 s  hopper 1 is filled with 14.0 g
         0.576 s  hopper 6 is filled with 16.7 g
         0.651 s  hopper 7 has settled
         0.909 s  hopper 8 has settled
         0.987 s  hopper 2 has settled
         1.099 s  hopper 3 has settled
         1.244 s  hopper 5 has settled
         1.373 s  hopper 4 has settled
         1.436 s  hopper 6 has settled
         1.439 s  hopper 1 has settled
         1.439 s  hopper 7 sends back 8.8 g
         1.862 s  hopper 7 is filled with 10.6 g
         2.395 s  hopper 7 has settled
         2.395 s  hopper 3 sends back 13.0 g
         2.928 s  hopper 3 is filled with 8.1 g
         3.420 s  hopper 3 has settled
         3.420 s  left bagger takes 2 + 3 + 4 + 5
         3.548 s  hopper 4 drops its load
         3.557 s  hopper 2 drops its load
         3.569 s  hopper 5 drops its load
         3.602 s  hopper 3 drops its load
         3.602 s  left bagger seals 50.0 g: good
         3.886 s  hopper 2 is filled with 8.8 g from the belt
         3.925 s  hopper 3 is filled with 13.0 g from the belt
         3.958 s  hopper 4 is filled with 13.8 g
         4.009 s  hopper 5 is filled with 8.5 g
         4.553 s  hopper 3 has settled
         4.592 s  hopper 2 has settled
         4.592 s  right bagger takes 1 + 2 + 6 + 7
         4.717 s  hopper 2 drops its load
         4.717 s  hopper 6 drops its load
         4.733 s  hopper 7 drops its load
         4.736 s  hopper 1 drops its load
         4.736 s  right bagger seals 50.1 g: good
      Order complete: 2 of 2 bags of 50.0 g in 4.736 s

      Good bags               2  100.1 g
      Rejected bags           0    0.0 g
      Stale loads discarded   0    0.0 g
      Loads dumped            0    0.0 g
      Fresh loads left over   4   50.3 g
      Loads fed              12  150.4 g

      Stuck gates: 0
      Loads sent back: 2
      Given away: 0.1 g (0.10% over the labels)
      Lost: 0.0 g (0.00% of all fed)
      Bag weights: 50.0 g to 50.1 g
      Good bags a minute: 25.3

      """
  })
}

test "loads that are sent back aren't lost, or fed twice" with scenarios {
  with_tool(() => {
    ran = run_command(
      "--bags 6 --hoppers 8 --max-over 0.5 --stuck 10 --max-wait 1h --seed 1161 --send-back"
    )
    expect ran.exit_code == 0 and ran.stderr == ""
    expect ran.stdout == """
      Order complete: 6 of 6 bags of 50.0 g in 12.576 s

      Good bags               6  300.5 g
      Rejected bags           1   27.9 g
      Stale loads discarded   0    0.0 g
      Loads dumped            0    0.0 g
      Fresh loads left over   4   49.7 g
      Loads fed              30  378.1 g

      Stuck gates: 2
      Loads sent back: 3
      Given away: 0.5 g (0.17% over the labels)
      Lost: 27.9 g (7.38% of all fed)
      Bag weights: 50.0 g to 50.4 g
      Good bags a minute: 28.6

      """
  })
}

test "the belt adds a line to the report, even if nothing is sent back" with scenarios {
  with_tool(() => {
    ran = run_command("--max-over 20 --send-back")
    expect ran.exit_code == 0 and ran.stderr == ""
    expect ran.stdout == """
      Order complete: 200 of 200 bags of 50.0 g in 125.596 s

      Good bags              200  10,038.8 g
      Rejected bags            0       0.0 g
      Stale loads discarded    0       0.0 g
      Loads dumped             0       0.0 g
      Fresh loads left over   10     128.2 g
      Loads fed              811  10,167.0 g

      Stuck gates: 3
      Loads sent back: 0
      Given away: 38.8 g (0.39% over the labels)
      Lost: 0.0 g (0.00% of all fed)
      Bag weights: 50.0 g to 58.1 g
      Good bags a minute: 95.5

      """
  })
}

test "the same order dumps its loads without the belt" with scenarios {
  with_tool(() => {
    ran = run_command("--bags 6 --hoppers 8 --max-over 0.5 --stuck 10 --max-wait 1h --seed 1161")
    expect ran.exit_code == 0 and ran.stderr == ""
    expect ran.stdout == """
      Order complete: 6 of 6 bags of 50.0 g in 17.533 s

      Good bags               6  300.3 g
      Rejected bags           2   61.0 g
      Stale loads discarded   0    0.0 g
      Loads dumped            5   69.5 g
      Fresh loads left over   7  100.5 g
      Loads fed              41  531.3 g

      Stuck gates: 4
      Given away: 0.3 g (0.10% over the labels)
      Lost: 130.5 g (24.56% of all fed)
      Bag weights: 50.0 g to 50.2 g
      Good bags a minute: 20.5

      """
  })
}

test "the belt is refused without an upper weight" with scenarios {
  with_tool(() => {
    ran = run_command("--send-back")
    expect ran.exit_code == 2 and ran.stdout == "" and ran.stderr.contains("--max-over")
  })
}

test "the belt discards its stale loads, and the hopper gets the first fresh one" with scenarios {
  with_tool(() => {
    ran = run_command(
      "--bags 2 --hoppers 8 --max-over 0.2 --stuck 0 --send-back --trace --max-wait 5s --seed 2069"
    )
    expect ran.exit_code == 0 and ran.stderr == ""
    expect ran.stdout == """
         0.325 s  hopper 1 is filled with 16.8 g
         0.363 s  hopper 7 is filled with 16.9 g
         0.421 s  hopper 8 is filled with 9.0 g
         0.460 s  hopper 4 is filled with 9.7 g
         0.562 s  hopper 3 is filled with 13.3 g
         0.574 s  hopper 5 is filled with 11.5 g
         0.593 s  hopper 6 is filled with 9.8 g
         0.594 s  hopper 2 is filled with 11.7 g
         0.790 s  hopper 7 has settled
         0.806 s  hopper 4 has settled
         0.849 s  hopper 5 has settled
         0.879 s  hopper 1 has settled
         0.895 s  hopper 6 has settled
         1.157 s  hopper 8 has settled
         1.363 s  hopper 3 has settled
         1.376 s  hopper 2 has settled
         1.376 s  hopper 1 sends back 16.8 g
         1.728 s  hopper 1 is filled with 10.7 g
         2.124 s  hopper 1 has settled
         2.124 s  hopper 7 sends back 16.9 g
         2.430 s  hopper 7 is filled with 9.4 g
         3.021 s  hopper 7 has settled
         3.021 s  hopper 8 sends back 9.0 g
         3.485 s  hopper 8 is filled with 11.3 g
         4.142 s  hopper 8 has settled
         4.142 s  hopper 4 sends back 9.7 g
         4.517 s  hopper 4 is filled with 15.3 g
         4.932 s  hopper 4 has settled
         4.932 s  left bagger takes 2 + 3 + 4 + 6
         5.069 s  hopper 2 drops its load
         5.090 s  hopper 6 drops its load
         5.116 s  hopper 4 drops its load
         5.123 s  hopper 3 drops its load
         5.123 s  left bagger seals 50.1 g: good
         5.441 s  the belt discards 16.8 g as stale
         5.441 s  the belt discards 16.9 g as stale
         5.441 s  the belt discards 9.0 g as stale
         5.441 s  hopper 6 is filled with 9.7 g from the belt
         5.477 s  hopper 3 is filled with 10.3 g
         5.482 s  hopper 4 is filled with 8.6 g
         5.575 s  hopper 5 discards 11.5 g as stale
         5.599 s  hopper 2 is filled with 10.6 g
         5.843 s  hopper 6 has settled
         5.843 s  hopper 6 discards 9.7 g as stale
         5.923 s  hopper 3 has settled
         6.063 s  hopper 5 is filled with 14.7 g
         6.291 s  hopper 2 has settled
         6.296 s  hopper 6 is filled with 8.9 g
         6.336 s  hopper 4 has settled
         6.336 s  right bagger takes 2 + 3 + 4 + 7 + 8
         6.457 s  hopper 5 has settled
         6.459 s  hopper 2 drops its load
         6.463 s  hopper 8 drops its load
         6.473 s  hopper 3 drops its load
         6.488 s  hopper 4 drops its load
         6.515 s  hopper 7 drops its load
         6.515 s  right bagger seals 50.2 g: good
      Order complete: 2 of 2 bags of 50.0 g in 6.515 s

      Good bags               2  100.3 g
      Rejected bags           0    0.0 g
      Stale loads discarded   5   63.9 g
      Loads dumped            0    0.0 g
      Fresh loads left over   3   34.3 g
      Loads fed              17  198.5 g

      Stuck gates: 0
      Loads sent back: 4
      Given away: 0.3 g (0.30% over the labels)
      Lost: 63.9 g (32.19% of all fed)
      Bag weights: 50.1 g to 50.2 g
      Good bags a minute: 18.4

      """
  })
}

test "a hopper gets new product if all that's on the belt is stale" with scenarios {
  with_tool(() => {
    ran = run_command(
      "--bags 2 --hoppers 8 --max-over 0.2 --stuck 0 --send-back --trace --max-wait 3s --seed 204"
    )
    expect ran.exit_code == 0 and ran.stderr == ""
    expect ran.stdout == """
         0.329 s  hopper 5 is filled with 14.8 g
         0.375 s  hopper 1 is filled with 15.5 g
         0.437 s  hopper 8 is filled with 13.5 g
         0.459 s  hopper 6 is filled with 15.7 g
         0.465 s  hopper 4 is filled with 17.0 g
         0.537 s  hopper 2 is filled with 14.2 g
         0.538 s  hopper 3 is filled with 9.1 g
         0.589 s  hopper 7 is filled with 16.4 g
         0.678 s  hopper 5 has settled
         0.762 s  hopper 1 has settled
         0.999 s  hopper 4 has settled
         1.015 s  hopper 8 has settled
         1.133 s  hopper 7 has settled
         1.160 s  hopper 6 has settled
         1.257 s  hopper 3 has settled
         1.385 s  hopper 2 has settled
         1.385 s  hopper 5 sends back 14.8 g
         1.772 s  hopper 5 is filled with 10.7 g
         2.244 s  hopper 5 has settled
         2.244 s  hopper 1 sends back 15.5 g
         2.669 s  hopper 1 is filled with 8.7 g
         2.927 s  hopper 1 has settled
         2.927 s  left bagger takes 1 + 2 + 5 + 7
         3.062 s  hopper 2 drops its load
         3.075 s  hopper 7 drops its load
         3.081 s  hopper 5 drops its load
         3.118 s  hopper 1 drops its load
         3.118 s  left bagger seals 50.0 g: good
         3.376 s  the belt discards 14.8 g as stale
         3.376 s  the belt discards 15.5 g as stale
         3.376 s  hopper 2 is filled with 9.0 g
         3.438 s  hopper 8 discards 13.5 g as stale
         3.441 s  hopper 7 is filled with 17.0 g
         3.460 s  hopper 6 discards 15.7 g as stale
         3.466 s  hopper 4 discards 17.0 g as stale
         3.467 s  hopper 5 is filled with 12.8 g
         3.539 s  hopper 3 discards 9.1 g as stale
         3.569 s  hopper 1 is filled with 16.8 g
         3.813 s  hopper 4 is filled with 11.6 g
         3.859 s  hopper 2 has settled
         3.860 s  hopper 7 has settled
         3.926 s  hopper 3 is filled with 15.2 g
         3.944 s  hopper 5 has settled
         3.960 s  hopper 6 is filled with 10.2 g
         4.027 s  hopper 8 is filled with 8.6 g
         4.286 s  hopper 8 has settled
         4.409 s  hopper 1 has settled
         4.477 s  hopper 4 has settled
         4.477 s  right bagger takes 1 + 2 + 4 + 5
         4.530 s  hopper 6 has settled
         4.597 s  hopper 2 drops its load
         4.605 s  hopper 3 has settled
         4.614 s  hopper 5 drops its load
         4.654 s  hopper 4 drops its load
         4.658 s  hopper 1 drops its load
         4.658 s  right bagger seals 50.2 g: good
      Order complete: 2 of 2 bags of 50.0 g in 4.658 s

      Good bags               2  100.2 g
      Rejected bags           0    0.0 g
      Stale loads discarded   6   85.6 g
      Loads dumped            0    0.0 g
      Fresh loads left over   4   51.0 g
      Loads fed              18  236.8 g

      Stuck gates: 0
      Loads sent back: 2
      Given away: 0.2 g (0.20% over the labels)
      Lost: 85.6 g (36.15% of all fed)
      Bag weights: 50.0 g to 50.2 g
      Good bags a minute: 25.8

      """
  })
}

test "a load comes off the belt at exactly the limit" with scenarios {
  with_tool(() => {
    ran = run_command(
      "--bags 2 --hoppers 8 --max-over 0.2 --stuck 0 --send-back --trace --max-wait 4s --seed 4980"
    )
    expect ran.exit_code == 0 and ran.stderr == ""
    expect ran.stdout == """
         0.372 s  hopper 6 is filled with 14.5 g
         0.382 s  hopper 3 is filled with 11.0 g
         0.423 s  hopper 8 is filled with 14.3 g
         0.475 s  hopper 1 is filled with 15.7 g
         0.481 s  hopper 2 is filled with 15.3 g
         0.531 s  hopper 4 is filled with 14.3 g
         0.544 s  hopper 5 is filled with 14.3 g
         0.579 s  hopper 7 is filled with 15.7 g
         0.746 s  hopper 6 has settled
         0.842 s  hopper 5 has settled
         0.908 s  hopper 8 has settled
         1.022 s  hopper 7 has settled
         1.028 s  hopper 3 has settled
         1.052 s  hopper 2 has settled
         1.141 s  hopper 1 has settled
         1.230 s  hopper 4 has settled
         1.230 s  hopper 6 sends back 14.5 g
         1.587 s  hopper 6 is filled with 11.4 g
         2.168 s  hopper 6 has settled
         2.168 s  hopper 3 sends back 11.0 g
         2.643 s  hopper 3 is filled with 13.0 g
         2.924 s  hopper 3 has settled
         2.924 s  hopper 8 sends back 14.3 g
         3.396 s  hopper 8 is filled with 11.4 g
         3.781 s  hopper 8 has settled
         3.781 s  left bagger takes 3 + 4 + 6 + 8
         3.926 s  hopper 3 drops its load
         3.955 s  hopper 4 drops its load
         3.966 s  hopper 6 drops its load
         3.976 s  hopper 8 drops its load
         3.976 s  left bagger seals 50.1 g: good
         4.230 s  hopper 3 is filled with 14.5 g from the belt
         4.353 s  hopper 6 is filled with 11.0 g from the belt
         4.423 s  hopper 8 is filled with 14.3 g from the belt
         4.476 s  hopper 1 discards 15.7 g as stale
         4.482 s  hopper 2 discards 15.3 g as stale
         4.545 s  hopper 5 discards 14.3 g as stale
         4.552 s  hopper 4 is filled with 15.7 g
         4.580 s  hopper 7 discards 15.7 g as stale
         4.718 s  hopper 3 has settled
         4.718 s  hopper 3 discards 14.5 g as stale
         4.939 s  hopper 2 is filled with 11.5 g
         4.950 s  hopper 5 is filled with 14.5 g
         4.974 s  hopper 7 is filled with 15.5 g
         4.990 s  hopper 6 has settled
         4.990 s  hopper 6 discards 11.0 g as stale
         5.047 s  hopper 1 is filled with 13.5 g
         5.113 s  hopper 3 is filled with 9.8 g
         5.223 s  hopper 8 has settled
         5.223 s  hopper 8 discards 14.3 g as stale
         5.340 s  hopper 6 is filled with 10.3 g
         5.340 s  hopper 7 has settled
         5.396 s  hopper 4 has settled
         5.539 s  hopper 1 has settled
         5.582 s  hopper 3 has settled
         5.614 s  hopper 5 has settled
         5.690 s  hopper 2 has settled
         5.762 s  hopper 8 is filled with 9.0 g
         5.882 s  hopper 6 has settled
         5.882 s  right bagger takes 3 + 5 + 6 + 7
         6.005 s  hopper 3 drops its load
         6.038 s  hopper 7 drops its load
         6.038 s  hopper 8 has settled
         6.046 s  hopper 5 drops its load
         6.073 s  hopper 6 drops its load
         6.073 s  right bagger seals 50.1 g: good
      Order complete: 2 of 2 bags of 50.0 g in 6.073 s

      Good bags               2  100.2 g
      Rejected bags           0    0.0 g
      Stale loads discarded   7  100.8 g
      Loads dumped            0    0.0 g
      Fresh loads left over   4   49.7 g
      Loads fed              19  250.7 g

      Stuck gates: 0
      Loads sent back: 3
      Given away: 0.2 g (0.20% over the labels)
      Lost: 100.8 g (40.21% of all fed)
      Bag weights: 50.1 g to 50.1 g
      Good bags a minute: 19.8

      """
  })
}

test "stale loads don't clog the belt in a long order" with scenarios {
  with_tool(() => {
    ran = run_command("--bags 2000 --hoppers 8 --label 200 --max-over 0.2 --send-back")
    expect ran.exit_code == 0 and ran.stderr == ""
    expect ran.stdout == """
      Order complete: 2,000 of 2,000 bags of 200.0 g in 12054.933 s

      Good bags               2,000  400,192.0 g
      Rejected bags              77   11,749.5 g
      Stale loads discarded   4,580  235,705.3 g
      Loads dumped                0        0.0 g
      Fresh loads left over       6      284.5 g
      Loads fed              12,965  647,931.3 g

      Stuck gates: 80
      Loads sent back: 8,419
      Given away: 192.0 g (0.05% over the labels)
      Lost: 247,454.8 g (38.19% of all fed)
      Bag weights: 200.0 g to 200.2 g
      Good bags a minute: 10.0

      """
  })
}

test "a short limit can make the belt lose more than dumping does" with scenarios {
  with_tool(() => {
    ran = run_command("--bags 20000 --hoppers 8 --max-over 0.5 --max-wait 4s --send-back")
    expect ran.exit_code == 0 and ran.stderr == ""
    expect ran.stdout == """
      Order complete: 20,000 of 20,000 bags of 50.0 g in 36024.690 s

      Good bags               20,000  1,004,621.1 g
      Rejected bags              678     25,563.6 g
      Stale loads discarded   24,584    321,600.4 g
      Loads dumped                 0          0.0 g
      Fresh loads left over        3         40.3 g
      Loads fed              108,108  1,351,825.4 g

      Stuck gates: 844
      Loads sent back: 5,382
      Given away: 4,621.1 g (0.46% over the labels)
      Lost: 347,164.0 g (25.68% of all fed)
      Bag weights: 50.0 g to 50.5 g
      Good bags a minute: 33.3

      """
  })
}

test "fresh loads on the belt at the end are left over, and aren't lost" with scenarios {
  with_tool(() => {
    ran = run_command("--hoppers 8 --label 200 --max-over 0.2 --max-wait 1h --send-back")
    expect ran.exit_code == 0 and ran.stderr == ""
    expect ran.stdout == """
      Order complete: 200 of 200 bags of 200.0 g in 1288.924 s

      Good bags                200  40,020.7 g
      Rejected bags              5     748.8 g
      Stale loads discarded      0       0.0 g
      Loads dumped               0       0.0 g
      Fresh loads left over    185  10,053.1 g
      Loads fed              1,008  50,822.6 g

      Stuck gates: 5
      Loads sent back: 981
      Given away: 20.7 g (0.05% over the labels)
      Lost: 748.8 g (1.47% of all fed)
      Bag weights: 200.0 g to 200.2 g
      Good bags a minute: 9.3

      """
  })
}

test "a giveaway of exactly 0.495% is rounded up" with scenarios {
  with_tool(() => {
    ran = run_command("--seed 5")
    expect ran.exit_code == 0 and ran.stderr == ""
    expect ran.stdout == """
      Order complete: 200 of 200 bags of 50.0 g in 128.347 s

      Good bags              200  10,049.5 g
      Rejected bags            0       0.0 g
      Stale loads discarded    4      56.6 g
      Fresh loads left over    9     119.9 g
      Loads fed              821  10,226.0 g

      Stuck gates: 6
      Given away: 49.5 g (0.50% over the labels)
      Lost: 56.6 g (0.55% of all fed)
      Bag weights: 50.0 g to 58.9 g
      Good bags a minute: 93.5

      """
  })
}

test "a giveaway of exactly 0.115% is rounded up" with scenarios {
  with_tool(() => {
    ran = run_command("--seed 29")
    expect ran.exit_code == 0 and ran.stderr == ""
    expect ran.stdout == """
      Order complete: 200 of 200 bags of 50.0 g in 124.878 s

      Good bags              200  10,011.5 g
      Rejected bags            0       0.0 g
      Stale loads discarded    0       0.0 g
      Fresh loads left over   12     148.7 g
      Loads fed              810  10,160.2 g

      Stuck gates: 2
      Given away: 11.5 g (0.12% over the labels)
      Lost: 0.0 g (0.00% of all fed)
      Bag weights: 50.0 g to 51.9 g
      Good bags a minute: 96.1

      """
  })
}
