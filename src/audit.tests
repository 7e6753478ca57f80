// Replays a run's events, and checks the spec's rules on them. It keeps books of its own in whole
// tenths of a gram, and shares no logic with the line.
import ./events { Event, Events }
import ./weigher { Bagger, Order, Tally }
import ./line { Outcome }

pub shared type Recorder { pub log: List<(Duration, Event)> = [] }

pub Recorder is Events {
  fn record(edit self, time: Duration, event: Event) { @log.push((time, event)) }
}

data Chips { tenths: Int, since: Duration, settled_at: Duration? = none, owner: Bagger? = none }

// A stale load should be discarded within a millisecond, or else as soon as its hopper settles.
fn is_overdue(chips: Chips, order: Order, time: Duration) -> Bool {
  settled_at = chips.settled_at else return false
  time > settled_at and time - chips.since > order.max_wait + 1ms
}

fn tenths_of(tally: Tally) -> (Int, Int) { (tally.count, tally.weight.units) }

fn total(weights: [Int]) -> (Int, Int) { (weights.size, weights.sum()) }

pub fn check_run(order: Order, log: [(Duration, Event)], outcome: Outcome) {
  expect log.map(entry => entry.0).is_sorted()

  var hoppers = Map<Int, Chips>(), bags = Map<Bagger, List<Chips>>()
  var fed = List<Int>(), good = List<Int>(), rejected = List<Int>(), stale = List<Int>()
  for (time, event) in log {
    expect not hoppers.any((_, chips) => is_overdue(chips, order, time))
    match event {
      :filled(hopper, weight) => {
        expect not hoppers.has(hopper)
        hoppers[hopper] = Chips { tenths: weight.units, since: time }
        fed.push(weight.units)
      }
      :settled(hopper) => {
        expect time - hoppers[hopper].since >= 250ms  // No scale settles faster than this.
        hoppers[hopper].settled_at = time
      }
      :held_out(_, _) => {}
      :chose(bagger, chosen) => for hopper in chosen {
        expect hoppers[hopper].settled_at is not none and hoppers[hopper].owner is none
        hoppers[hopper].owner = bagger
      }
      :released(hopper) => {
        chips = hoppers.swap_remove(hopper) else panic("an empty hopper was released")
        owner = chips.owner else panic("a hopper was released without a promise")
        bags.get_or_insert(owner, []).push(chips)
      }
      :stuck(hopper) => {
        expect hoppers[hopper].owner is not none
        hoppers[hopper].owner = none
        hoppers[hopper].settled_at = none
      }
      :freed(hopper) => expect hoppers[hopper].settled_at is none
      :discarded(hopper, weight) => {
        chips = hoppers.swap_remove(hopper) else panic("an empty hopper was discarded")
        expect time - chips.since > order.max_wait and chips.owner is none
        expect weight.units == chips.tenths
        stale.push(chips.tenths)
      }
      :sealed(bagger, weight, verdict) => {
        expect not hoppers.any((_, chips) => chips.owner == bagger)
        contents = bags.swap_remove(bagger) else []
        tenths = contents.sum(chips => chips.tenths)
        expect weight.units == tenths
        expect (verdict is :good) == (tenths >= order.label.units)

        // The baggers plan ahead, so not even a rejected bag has stale product in it.
        expect contents.all(chips => time - chips.since <= order.max_wait)
        if verdict is :good { good.push(tenths) } else { rejected.push(tenths) }
      }
    }
  }

  var left_over = List<Int>()
  for chips in hoppers.values() + bags.values().flat_map(contents => contents) {
    is_fresh = outcome.elapsed - chips.since <= order.max_wait
    if is_fresh { left_over.push(chips.tenths) } else { stale.push(chips.tenths) }
  }

  books = outcome.books
  expect good.size <= order.bags
  expect (outcome.ending is :complete) == (good.size == order.bags)
  expect books.stuck_gates == log.count(entry => entry.1 is :stuck(_))
  expect tenths_of(books.stale) == total(stale)
  expect tenths_of(books.left_over) == total(left_over)
  expect tenths_of(books.fed) == total(fed)
  expect tenths_of(books.good) == total(good)
  expect tenths_of(books.rejected) == total(rejected)
}
