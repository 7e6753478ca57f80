const order = Order { bags: 40, label: 50.0, max_wait: 20s }

test "a complete order" {
  books = Books {
    fed: Tally { count: 172, weight: 2153.5 },
    good: Tally { count: 40, weight: 2003.2 },
    rejected: Tally { count: 1, weight: 38.1 },
    stale: Tally { count: 2, weight: 24.8 },
    left_over: Tally { count: 7, weight: 87.4 },
    stuck_gates: 3,
    good_weights: WeightRange { lightest: 50.0, heaviest: 51.2 },
  }

  expect summary(order, Outcome { ending: :complete, books, elapsed: 25250ms }) == """
    Order complete: 40 of 40 bags of 50.0 g in 25.250 s

    Good bags               40  2,003.2 g
    Rejected bags            1     38.1 g
    Stale loads discarded    2     24.8 g
    Fresh loads left over    7     87.4 g
    Loads fed              172  2,153.5 g

    Stuck gates: 3
    Given away: 3.2 g (0.16% over the labels)
    Lost: 62.9 g (2.92% of all fed)
    Bag weights: 50.0 g to 51.2 g
    Good bags a minute: 95.0

    """
}

test "dumped loads have a row after the stale ones, and are lost" {
  books = Books {
    fed: Tally { count: 4, weight: 50.0 },
    stale: Tally { count: 1, weight: 10.0 },
    dumped: Tally { count: 2, weight: 25.0 },
    left_over: Tally { count: 1, weight: 15.0 },
  }

  text = summary(Order { ..order, max_over: 0.0 }, Outcome { ending: :stalled, books, elapsed: 9s })
  expect text.contains("Stale loads discarded  1  10.0 g\nLoads dumped           2  25.0 g\n")
  expect text.contains("Lost: 35.0 g (70.00% of all fed)\n")
}

test "trips onto the belt are counted after the stuck gates, and aren't lost" {
  load = Tally { count: 1, weight: 15.0 }
  books = Books { fed: load, left_over: load, sent_back: 1234 }
  belted = Order { ..order, max_over: 0.0, send_back: true }
  text = summary(belted, Outcome { ending: :interrupted, books, elapsed: 9s })
  expect text.contains("Stuck gates: 0\nLoads sent back: 1,234\nGiven away: 0.0 g\nLost: 0.0 g")
}

test "a line that's stopped before anything happens" {
  text = summary(order, Outcome { ending: :interrupted, books: Books {}, elapsed: 0s })
  expect text.lines().last_items(3)
    == ["Lost: 0.0 g (0.00% of all fed)", "Bag weights: none", "Good bags a minute: 0.0"]
}

// Halves round up, even those that a float holds as just below a half.
test percentage {
  0.1, 80.0      => 0.13
  0.1, 80.1      => 0.12
  20.1, 2000.0   => 1.01
  2000.0, 2000.0 => 100.00
}

test bags_a_minute {
  1, 48s        => 1.3
  1, 48001ms    => 1.2
  1, 48000400us => 1.3  // The heading says 48.000 s.
  3, 1200s      => 0.2
  0, 400us      => 0.0
}

test trace_line {
  1s, :filled(0, 12.5)            => "   1.000 s  hopper 1 is filled with 12.5 g"
  1s, :filled_from_belt(1, 15.6)  => "   1.000 s  hopper 2 is filled with 15.6 g from the belt"
  1s, :settled(0)                 => "   1.000 s  hopper 1 has settled"
  1s, :held_out(:left, 0.4)       => "   1.000 s  left bagger waits for better than 0.4 g over"
  1s, :released(0)                => "   1.000 s  hopper 1 drops its load"
  1s, :stuck(0)                   => "   1.000 s  hopper 1 has a stuck gate"
  1s, :freed(0)                   => "   1.000 s  hopper 1 has its gate freed"
  1s, :discarded(0, 12.5)         => "   1.000 s  hopper 1 discards 12.5 g as stale"
  1s, :discarded_from_belt(16.8)  => "   1.000 s  the belt discards 16.8 g as stale"
  1s, :dumped(5, 15.6)            => "   1.000 s  hopper 6 dumps 15.6 g"
  1s, :sent_back(5, 15.6)         => "   1.000 s  hopper 6 sends back 15.6 g"
  1s, :sealed(:left, 50.1, :good) => "   1.000 s  left bagger seals 50.1 g: good"
}

expect trace_line(1500ms, :chose(:left, [9, 0, 3])) == "   1.500 s  left bagger takes 1 + 4 + 10"

expect trace_line(2s, :sealed(:right, 49.9, :underweight))
  == "   2.000 s  right bagger seals 49.9 g: rejected as underweight"

type Hundredths = Int where 0 <= it < 10_000
type Multiple = Int where 1 <= it <= 1_000_000_000
type Nudge = Int where -1 <= it <= 1

// The part is at a half between two hundredths of a percent, or a tenth of a gram to either side.
test "every share in the report goes to the nearest hundredth, and a half goes up" (
  below: Hundredths,
  bags: Multiple,
  nudge: Nudge,
) {
  whole = Grams.units(20_000 * bags)
  part = Grams.units((2 * below + 1) * bags + nudge)
  books = Books {
    fed: Tally { count: 1, weight: whole },
    good: Tally { count: bags, weight: whole + part },
    stale: Tally { count: 1, weight: part },
  }

  text = summary(Order { ..order, label: 2000.0 }, Outcome { ending: :stalled, books, elapsed: 9s })
  nearest = if nudge < 0 { below } else { below + 1 }
  share = "({nearest / 100}.{(nearest % 100).zero_pad(2)}%"
  shares = text.lines().filter(line => line.contains("%"))
  expect shares.size == 2 and shares.all(line => line.contains(share))
}
