// Each test here checks all that one command prints. It first shows the lines that it's about, and
// then compares the whole output with a file in expected/.
import server/scenarios { CommandResult, run_command }
import ./main { with_tool }

const expected_files = embed "expected/"

fn expected(name: Str) -> Text {
  (_, bytes) = expected_files.first_where(file => file.0 == name) else panic("no such file")
  bytes.utf8() else panic("it isn't text")
}

// Returns `text` with each change made in the one place where it applies.
fn changed(text: Str, changes: [(Str, Str)]) -> Text {
  var result: Text = text
  for (before, after) in changes {
    expect result.count(before) == 1
    result = result.replace(before, after)
  }

  result
}

// Returns what the command prints, and expects it to end with this code and message.
fn output_of(arguments: Str, exit_code: Int = 0, stderr: Str = "") -> Text {
  var ran = CommandResult {}
  with_tool(() => { ran = run_command(arguments) })
  expect ran.exit_code == exit_code and ran.stderr == stderr
  ran.stdout
}

const gave_up = "weigh: gave up, since no good bag was made in 600s\n"

// The report

test "the usual order's report has no row for dumped loads" with scenarios {
  output = output_of("")
  expect not output.contains("dumped")
  expect output == expected("usual.txt")
}

const adds_dumped_row = ("Fresh loads", "Loads dumped             0       0.0 g\nFresh loads")

test "an upper weight adds that row, even if nothing is dumped" with scenarios {
  expect output_of("--max-over 20") == changed(expected("usual.txt"), [adds_dumped_row])
}

test "the belt adds a line to the report, even if nothing is sent back" with scenarios {
  adds_trips = ("Given away", "Loads sent back: 0\nGiven away")
  expect output_of("--max-over 20 --send-back")
    == changed(expected("usual.txt"), [adds_dumped_row, adds_trips])
}

test "rejected, stale and dumped product is all lost" with scenarios {
  output = output_of("--bags 12 --hoppers 8 --max-over 0.5 --stuck 10 --max-wait 6s --seed 3")
  expect output.contains("""
    Rejected bags           1   28.1 g
    Stale loads discarded   6   65.9 g
    Loads dumped           11  142.4 g
    """)
  expect output.contains("Lost: 236.4 g")
  expect output == expected("every-kind-of-loss.txt")
}

test "a giveaway of exactly 0.495% is rounded up" with scenarios {
  output = output_of("--seed 5")
  expect output.contains("Given away: 49.5 g (0.50% over the labels)")
  expect output == expected("giveaway-0.495.txt")
}

test "a giveaway of exactly 0.115% is rounded up" with scenarios {
  output = output_of("--seed 29")
  expect output.contains("Given away: 11.5 g (0.12% over the labels)")
  expect output == expected("giveaway-0.115.txt")
}

// Orders with no upper weight

test "a bagger with no patience finishes sooner, and gives more away" with scenarios {
  output = output_of("--patience 0s")
  expect output.contains("in 119.314 s") and output.contains("Given away: 87.6 g")
  expect output == expected("no-patience.txt")
}

test "a patient bagger gives little away, though half a gram is good enough" with scenarios {
  output = output_of("--bags 100 --label 28.3 --patience 2s --good-enough 0.5 --speed 100000")
  expect output.contains("Bag weights: 28.3 g to 28.8 g")
  expect output == expected("long-patience.txt")
}

test "the lightest label takes one load a bag" with scenarios {
  output = output_of("--bags 1000 --label 0.1 --hoppers 32")
  expect output.contains("Bag weights: 0.1 g to 0.1 g")
  expect output == expected("lightest-label.txt")
}

test "a bag that a stuck gate leaves short is topped up" with scenarios {
  output = output_of("--bags 1 --hoppers 8 --stuck 10 --seed 3 --trace")
  expect output.contains("1.376 s  hopper 8 has a stuck gate")
  expect output.contains("1.376 s  left bagger takes 5")
  expect output == expected("top-up.txt")
}

test "a load that goes stale behind a stuck gate is discarded once it has settled" with scenarios {
  output = output_of("--bags 2 --hoppers 8 --stuck 20 --max-wait 3s --seed 907 --trace")
  expect output.contains("4.672 s  hopper 5 has its gate freed")
  expect output.contains("5.294 s  hopper 5 has settled")
  expect output.contains("5.294 s  hopper 5 discards 11.8 g as stale")
  expect output == expected("stale-behind-stuck-gate.txt")
}

test "an order is given up if every gate sticks, and no bag is rejected" with scenarios {
  output = output_of("--bags 3 --hoppers 8 --stuck 100", 1, gave_up)
  expect output.starts_with("Order stalled: 0 of 3 bags")
  expect output.contains("Rejected bags            0      0.0 g")
  expect output == expected("every-gate-sticks.txt")
}

// The upper weight

const one_dump = "--bags 1 --hoppers 8 --max-over 0.5 --stuck 0 --seed 620 --trace"

test "a load is dumped when nothing fits, and its hopper refills" with scenarios {
  output = output_of(one_dump)
  expect output.contains("1.205 s  hopper 6 dumps 15.6 g")
  expect output.contains("1.592 s  hopper 6 is filled with 16.9 g")
  expect output == expected("dump.txt")
}

test "a short bag with no top-up that fits is rejected" with scenarios {
  output = output_of("--bags 1 --hoppers 8 --max-over 1 --stuck 10 --seed 13 --trace")
  expect output.contains("1.465 s  hopper 2 has a stuck gate")
  expect output.contains("2.465 s  left bagger seals 36.8 g: rejected as underweight")
  expect output == expected("no-top-up.txt")
}

test "an aging load that fits nothing is passed over" with scenarios {
  output =
    output_of("--bags 1 --hoppers 8 --max-over 1 --stuck 0 --max-wait 2400ms --seed 14 --trace")

  // A load is aging after 800 ms, so hopper 6's is by 1.155 s, and hopper 2's by 1.173 s.
  expect output.contains("1.168 s  left bagger waits for better than 1.0 g over")
  expect output.contains("1.173 s  left bagger takes 2 + 3 + 4 + 5")
  expect output == expected("aging-load-passed-over.txt")
}

test "an order that only dumps is given up" with scenarios {
  output = output_of("--bags 1 --label 100000 --hoppers 8 --max-over 0 --stuck 0", 1, gave_up)
  expect output.starts_with("Order stalled: 0 of 1 bag")
  expect output == expected("only-dumps.txt")
}

// The return belt

test "a load that's sent back is cleared off the belt, and its hopper gets new product"
    with scenarios {
  expect output_of("{one_dump} --send-back") == changed(expected("dump.txt"), [
    ("hopper 6 dumps 15.6 g", "hopper 6 sends back 15.6 g"),
    ("Loads dumped           1   15.6 g", "Loads dumped           0    0.0 g"),
    ("Fresh loads left over  5   76.7 g", "Fresh loads left over  6   92.3 g"),
    ("Given away", "Loads sent back: 1\nGiven away"),
    ("Lost: 15.6 g (10.92% of all fed)", "Lost: 0.0 g (0.00% of all fed)"),
  ])
}

const two_bags = "--bags 2 --hoppers 8 --stuck 0 --send-back --trace"

test "the first hopper to refill after a drop gets the load from the belt" with scenarios {
  output = output_of("{two_bags} --max-over 0.5 --seed 638")
  expect output.contains("1.233 s  hopper 5 sends back 8.1 g")
  expect output.contains("2.837 s  hopper 5 is filled with 8.1 g from the belt")
  expect output == expected("belt-refill.txt")
}

test "the belt's loads come back in the order that they were sent" with scenarios {
  output = output_of("{two_bags} --max-over 0.2 --seed 1339")
  expect output.contains("1.439 s  hopper 7 sends back 8.8 g")
  expect output.contains("2.395 s  hopper 3 sends back 13.0 g")
  expect output.contains("3.886 s  hopper 2 is filled with 8.8 g from the belt")
  expect output.contains("3.925 s  hopper 3 is filled with 13.0 g from the belt")
  expect output == expected("belt-order.txt")
}

const stuck_order = "--bags 6 --hoppers 8 --max-over 0.5 --stuck 10 --max-wait 1h --seed 1161"

test "loads that are sent back aren't lost, or fed twice" with scenarios {
  output = output_of("{stuck_order} --send-back")
  expect output.contains("Loads sent back: 3")
  expect output.contains("Rejected bags           1   27.9 g") and output.contains("Lost: 27.9 g")
  expect output == expected("belt-report.txt")
}

test "the same order dumps its loads without the belt" with scenarios {
  output = output_of(stuck_order)
  expect output.contains("Loads dumped            5   69.5 g")
  expect output == expected("belt-report-if-dumped.txt")
}

test "with nothing allowed over, the belt fills each bag to just its label" with scenarios {
  output =
    output_of("--bags 8 --hoppers 8 --max-over 0 --stuck 0 --max-wait 10s --seed 339 --send-back")
  expect output.contains("Loads sent back: 6") and output.contains("Bag weights: 50.0 g to 50.0 g")
  expect output == expected("belt-exact-fit.txt")
}

// Stale loads on the belt

test "the belt discards its stale loads, and the hopper gets the first fresh one" with scenarios {
  output = output_of("{two_bags} --max-over 0.2 --max-wait 5s --seed 2069")
  expect output.contains("""
       5.441 s  the belt discards 16.8 g as stale
       5.441 s  the belt discards 16.9 g as stale
       5.441 s  the belt discards 9.0 g as stale
       5.441 s  hopper 6 is filled with 9.7 g from the belt
    """)
  expect output == expected("belt-discards-some.txt")
}

test "a hopper gets new product if all that's on the belt is stale" with scenarios {
  output = output_of("{two_bags} --max-over 0.2 --max-wait 3s --seed 204")
  expect output.contains("""
       3.376 s  the belt discards 14.8 g as stale
       3.376 s  the belt discards 15.5 g as stale
       3.376 s  hopper 2 is filled with 9.0 g
    """)
  expect output == expected("belt-discards-all.txt")
}

test "a load comes off the belt at exactly the limit" with scenarios {
  output = output_of("{two_bags} --max-over 0.2 --max-wait 4s --seed 4980")
  expect output.contains("0.423 s  hopper 8 is filled with 14.3 g")
  expect output.contains("4.423 s  hopper 8 is filled with 14.3 g from the belt")
  expect output == expected("belt-at-the-limit.txt")
}

test "stale loads don't clog the belt in a long order" with scenarios {
  output = output_of("--bags 2000 --hoppers 8 --label 200 --max-over 0.2 --send-back")
  expect output.contains("(38.19% of all fed)")
  expect output == expected("belt-long-order.txt")
}

test "a short limit can make the belt lose more than dumping does" with scenarios {
  output = output_of("--bags 20000 --hoppers 8 --max-over 0.5 --max-wait 4s --send-back")
  expect output.contains("(25.68% of all fed)")  // Dumping loses 25.21%.
  expect output == expected("belt-short-limit.txt")
}

test "fresh loads on the belt at the end are left over, and aren't lost" with scenarios {
  output = output_of("--hoppers 8 --label 200 --max-over 0.2 --max-wait 1h --send-back")
  expect output.contains("Fresh loads left over    185  10,053.1 g")
  expect output.contains("Lost: 748.8 g")
  expect output == expected("belt-long-limit.txt")
}
