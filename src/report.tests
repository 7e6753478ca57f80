import ./weigher { Books }

const order = Order { bags: 40, label: 50.0, max_wait: 20s }

test "a complete order" {
  books = Books {
    fed: Tally { count: 163, weight: 2041.3 },
    good: Tally { count: 40, weight: 2003.2 },
    rejected: Tally { count: 1, weight: 38.1 },
  }

  expect summary(order, Outcome { books, elapsed: 25250ms }) == """
    Order complete: 40 bags of 50.0 g in 25.250 s

    Good bags       40  2,003.2 g
    Rejected bags    1     38.1 g
    Loads fed      163  2,041.3 g

    Given away: 3.2 g (0.16% over the labels)

    """
}

expect trace_line(1500ms, :chose(:left, [9, 0, 3])) == "   1.500 s  left bagger takes 1 + 4 + 10"

expect trace_line(2s, :sealed(:right, 49.9, :underweight))
  == "   2.000 s  right bagger seals 49.9 g: rejected as underweight"
