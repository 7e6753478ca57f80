// Returns a weigher for 25 g bags whose hoppers were filled at the start, and have settled.
fn settled(
  weights: [Portion],
  bags: BagCount = 2,
  max_over: Giveaway? = none,
  send_back: Bool = false,
) -> Weigher {
  order = Order { bags, label: 25.0, max_wait: 10s, max_over, send_back }
  var weigher = Weigher.new(order, weights.size)
  for hopper, weight in weights {
    weigher.fill(hopper, Load { weight, filled_at: 0s })
    weigher.settle(hopper)
  }

  weigher
}

fn Weigher.load_bag(edit self, bagger: Bagger, hoppers: [Size]) {
  expect @open_bag(bagger)
  for hopper in hoppers {
    expect @promise(hopper, bagger)
    @release(hopper)
  }
}

test "a bag at its label is good, and one a tenth of a gram below is rejected" {
  var weigher = settled([12.5, 12.5, 12.5, 12.4])
  weigher.load_bag(:left, [0, 1])
  weigher.load_bag(:right, [2, 3])
  expect weigher.seal(:left, 1s) == :good
  expect weigher.seal(:right, 1s) == :underweight
  expect weigher.books == Books {
    fed: Tally { count: 4, weight: 49.9 },
    good: Tally { count: 1, weight: 25.0 },
    rejected: Tally { count: 1, weight: 24.9 },
    good_weights: WeightRange { lightest: 25.0, heaviest: 25.0 },
  }
}

test "a bag at its upper weight is good, and one a tenth of a gram above is rejected" {
  max_over: Giveaway = each(0.0, 0.5)
  var weigher = settled([12.5, 12.5 + max_over, 12.5, 12.6 + max_over], max_over: max_over)
  weigher.load_bag(:left, [0, 1])
  weigher.load_bag(:right, [2, 3])
  expect weigher.seal(:left, 1s) == :good
  expect weigher.seal(:right, 1s) == :overweight
  expect weigher.books.good == Tally { count: 1, weight: 25.0 + max_over }
  expect weigher.books.rejected == Tally { count: 1, weight: 25.1 + max_over }
}

test "any full bag is good with no upper weight, or with the largest one" {
  largest: Giveaway = Grams.units(Int.max_value())
  var weigher = settled([9000.0], max_over: each(none, largest))
  weigher.load_bag(:left, [0])
  expect weigher.seal(:left, 1s) == :good
}

test "the books keep the lightest and the heaviest good bag" {
  var weigher = settled([26.0, 27.5, 9.0, 25.1, 26.5], bags: 4)
  for hopper in 0..5 {
    weigher.load_bag(:left, [hopper])
    _ = weigher.seal(:left, 1s)
  }

  expect weigher.books.good_weights == WeightRange { lightest: 25.1, heaviest: 27.5 }
}

test "a hopper can't be promised until it has settled" {
  var weigher = Weigher.new(Order { bags: 1, label: 25.0, max_wait: 10s }, 1)
  expect weigher.open_bag(:left)
  expect not weigher.promise(0, :left)
  weigher.fill(0, Load { weight: 9.0, filled_at: 0s })
  expect not weigher.promise(0, :left)
  weigher.settle(0)
  expect weigher.promise(0, :left)
}

test "a hopper goes to the first bag that asks" {
  var weigher = settled([9.0])
  expect weigher.open_bag(:left) and weigher.open_bag(:right)
  expect weigher.promise(0, :right)
  expect not weigher.promise(0, :left)
  weigher.release(0)
  expect weigher.bags.map(bag => bag?.weight()) == [0.0, 9.0]
}

test "only one bagger gets the last bag, until that one is rejected" {
  var weigher = settled([9.0, 25.0], bags: 1)
  weigher.load_bag(:left, [0])
  expect not weigher.open_bag(:right)
  expect weigher.seal(:left, 1s) == :underweight
  expect not weigher.is_complete()

  weigher.load_bag(:right, [1])
  expect weigher.seal(:right, 1s) == :good
  expect weigher.is_complete() and not weigher.open_bag(:left)
}

test "product may wait for the limit, and no longer" {
  var weigher = settled([25.0, 25.0, 9.0])
  weigher.load_bag(:left, [0])
  weigher.load_bag(:right, [1])
  expect weigher.seal(:left, 10s) == :good
  expect not weigher.discard_if_stale(2, 10s)

  expect weigher.seal(:right, 10s + 1us) == :stale
  expect weigher.discard_if_stale(2, 10s + 1us)
  expect weigher.books.rejected == Tally { count: 1, weight: 25.0 }
  expect weigher.books.stale == Tally { count: 1, weight: 9.0 }
}

test "draining tells stale product from fresh, in hoppers and in open bags" {
  var weigher = settled([1.0, 2.0, 4.0])
  weigher.load_bag(:left, [0, 1])
  weigher.fill(0, Load { weight: 8.0, filled_at: 5s })
  weigher.drain(11s)
  expect weigher.books.stale == Tally { count: 3, weight: 7.0 }
  expect weigher.books.left_over == Tally { count: 1, weight: 8.0 }
}

test "a stuck hopper keeps its load, and settles again before it's used" {
  var weigher = settled([9.0])
  expect weigher.open_bag(:left) and weigher.promise(0, :left)
  weigher.jam(0)
  expect not weigher.is_expecting(:left) and weigher.shortfall(:left) == 25.0
  expect not weigher.promise(0, :left)
  weigher.unjam(0)
  expect not weigher.promise(0, :left)
  weigher.settle(0)
  expect weigher.offers(10s) == [Offer { hopper: 0, load: Load { weight: 9.0, filled_at: 0s } }]
  expect weigher.offers(10s + 1us).is_empty()
}

test "only a settled, free load is dumped, and it's counted once" {
  var weigher = settled([9.0])
  expect weigher.open_bag(:left) and weigher.promise(0, :left)
  expect weigher.eject(0) is none
  weigher.jam(0)
  expect weigher.eject(0) is none
  weigher.unjam(0)
  expect weigher.eject(0) is none
  weigher.settle(0)
  expect weigher.eject(0) == :dumped
  expect weigher.eject(0) is none

  weigher.drain(1s)
  once = Tally { count: 1, weight: 9.0 }
  expect weigher.books == Books { fed: once, dumped: once, stuck_gates: 1 }
}

test "the machine is at rest with a stuck gate, but not while product is on its way" {
  var weigher = settled([9.0, 9.0])
  expect weigher.open_bag(:right) and weigher.is_at_rest()
  expect weigher.promise(0, :right) and not weigher.is_at_rest()
  weigher.jam(0)
  expect weigher.is_at_rest()

  expect weigher.promise(1, :right)
  weigher.release(1)
  weigher.fill(1, Load { weight: 9.0, filled_at: 1s })
  weigher.settle(1)
  expect not weigher.is_at_rest()
  expect weigher.seal(:right, 2s) == :underweight and weigher.is_at_rest()

  expect weigher.eject(1) == :dumped and not weigher.is_at_rest()
  weigher.fill(1, Load { weight: 9.0, filled_at: 2s })
  expect not weigher.is_at_rest()
}

test "loads come off the belt in the order that they went on, and aren't fed again" {
  var weigher = settled([7.0, 8.0, 9.0], send_back: true)
  for hopper in [1, 2, 0] { expect weigher.eject(hopper) == :sent_back }
  expect weigher.fill_from_belt(0, 1s).load?.weight == 8.0

  // It has to settle before it can go round again.
  expect weigher.eject(0) is none
  weigher.settle(0)
  expect weigher.eject(0) == :sent_back
  expect [0, 1, 2].map(hopper => weigher.fill_from_belt(hopper, 1s).load?.weight) == [9.0, 7.0, 8.0]

  weigher.drain(1s)
  all = Tally { count: 3, weight: 24.0 }
  expect weigher.books == Books { fed: all, left_over: all, sent_back: 4 }
}

test "a load that's dumped doesn't come back" {
  var weigher = settled([9.0])
  expect weigher.eject(0) == :dumped
  expect weigher.fill_from_belt(0, 1s).load is none and weigher.hopper(0) is :empty
}

test "going round doesn't make a load any fresher" {
  var weigher = settled([25.0, 9.0], send_back: true)
  for hopper in 0..2 {
    expect weigher.eject(hopper) == :sent_back
    expect weigher.fill_from_belt(hopper, 1s).load?.filled_at == 0s
    weigher.settle(hopper)
  }

  weigher.load_bag(:left, [0])
  expect weigher.seal(:left, 10s + 1us) == :stale
  expect weigher.discard_if_stale(1, 10s + 1us)
}

test "the belt discards just the stale loads in front of its first fresh one" {
  (old_load, at_limit) = (Load { weight: 1.0, filled_at: 0s }, Load { weight: 2.0, filled_at: 1us })
  var weigher = settled([1.0], send_back: true)
  expect weigher.eject(0) == :sent_back
  for load in [old_load, at_limit, old_load] {
    weigher.fill(0, load)
    weigher.settle(0)
    expect weigher.eject(0) == :sent_back
  }

  now = 10s + 1us
  expect weigher.fill_from_belt(0, now)
    == Refill { discarded: [old_load, old_load], load: at_limit }
  expect weigher.books.stale == Tally { count: 2, weight: 2.0 } and weigher.belt.size == 1

  weigher.settle(0)
  expect weigher.discard_if_stale(0, now + 1us)
  expect weigher.fill_from_belt(0, now + 1us) == Refill { discarded: [old_load], load: none }
  expect weigher.books.stale == weigher.books.fed and weigher.hopper(0) is :empty
}

test "draining clears the belt once, and tells stale product from fresh there too" {
  var weigher = settled([1.0], send_back: true)
  expect weigher.eject(0) == :sent_back
  weigher.fill(0, Load { weight: 2.0, filled_at: 1us })
  weigher.settle(0)
  expect weigher.eject(0) == :sent_back
  for _ in 0..2 {
    weigher.drain(10s + 1us)
    expect weigher.books.stale == Tally { count: 1, weight: 1.0 }
    expect weigher.books.left_over == Tally { count: 1, weight: 2.0 }
  }
}
