const usual = Setup { order: Order { bags: 40, label: 50.0, max_wait: 20s }, hoppers: 16, seed: 1 }

fn for_bags(bags: Int) -> Setup { Setup { ..usual, order: Order { ..usual.order, bags } } }

test "the line makes just the bags that were ordered" {
  bags = each(1, 2, 3, 40)
  books = run(Setup { ..for_bags(bags), hoppers: each(8, 16, 32) }).books
  expect books.good.count == bags and books.rejected.count == 0
}

test "the two baggers work at the same time" {
  // One bagger would take this long just to form the bags.
  expect run(usual).elapsed < hardware.forming_time * 39
}

test "a seed gives the same run however the tasks are scheduled" {
  expected = run(for_bags(3))
  expect simulate(only: [], () => run(for_bags(3))) == expected
  expect run(Setup { ..for_bags(3), seed: 2 }) != expected
}
