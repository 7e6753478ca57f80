// The state of the machine: its hoppers, its open bags, its return belt and its books. Product only
// moves through the methods here, which never wait, so the rules hold however callers take turns.
//
// After the plain types come the Weigher and its rules, the terms that all of the claims use, the
// queries, the steps and the clear-out.
import ./grams { Giveaway, Grams, Portion }

pub type BagCount = Int where it >= 1

pub data Order {
  bags: BagCount,
  label: Portion,
  max_wait: Duration,          // This is the longest from feeding a load to sealing it in a bag.
  max_over: Giveaway? = none,  // Without this, a bag has no upper weight.
  send_back: Bool = false,     // With this, a load that would be dumped goes onto the belt.
}

pub type Bagger = left | right

// Times are measured from the start of the run. `filled_at` is when the load first fell into a
// hopper, so it goes on aging however often it's sent back.
pub data Load { weight: Portion, filled_at: Duration }

pub fn Order.is_stale(self, load: Load, now: Duration) -> Bool { now - load.filled_at > @max_wait }

pub type Hopper = empty | settling(Load) | ready(Load) | promised(Load, Bagger) | stuck(Load)

pub fn Hopper.load(self) -> Load? {
  match self {
    :empty => none
    :settling(load) | :ready(load) | :promised(load, _) | :stuck(load) => load
  }
}

pub fn Hopper.is_promised_to(self, bagger: Bagger) -> Bool {
  self is :promised(_, holder) and holder == bagger
}

pub data Bag { loads: List<Load> = [] }

pub fn Bag.weight(self) -> Grams { @loads.sum(load => Grams(load.weight)) }

pub type Verdict = good | underweight | overweight | stale

// A load that's ejected to make way for another is either dumped, and so lost, or put on the belt.
pub type Ejection = dumped | sent_back

// A number of bags or loads, and what they weigh together.
pub data Tally { count: Size = 0, weight: Grams = 0 }

fn Tally.add(edit self, weight: Grams) {
  @count += 1
  @weight += weight
}

pub data WeightRange { lightest: Grams, heaviest: Grams }

fn widened(range: WeightRange?, weight: Grams) -> WeightRange {
  known = range else return WeightRange { lightest: weight, heaviest: weight }
  WeightRange { lightest: min(known.lightest, weight), heaviest: max(known.heaviest, weight) }
}

pub data Books {
  fed: Tally = Tally {},
  good: Tally = Tally {},
  rejected: Tally = Tally {},
  stale: Tally = Tally {},      // These loads were discarded, and aren't in any sealed bag.
  dumped: Tally = Tally {},     // These loads were lost to make way for others, since nothing fit.
  left_over: Tally = Tally {},  // These loads were still fresh when the line stopped.
  stuck_gates: Size = 0,
  sent_back: Size = 0,  // This counts trips onto the belt, and a load can make several.
  good_weights: WeightRange? = none,
}

// What came off the belt for a hopper: the stale loads in front, and then its own load, if any.
pub data Refill { discarded: List<Load>, load: Load? }

pub data Offer { hopper: Size, load: Load }

// The Weigher and its rules

pub type Weigher {
  pub readonly order: Order,
  pub readonly hoppers: List<Hopper>,
  pub readonly bags: [Bag?; 2] = [none, none],  // Each bagger has at most one bag open.
  pub readonly belt: Deque<Load> = Deque(),
  pub readonly books: Books = Books {},
}
  // All that was fed is in the books, in a hopper or an open bag, or on the belt.
  claim @books.fed.weight.units
    == weight_accounted_for(@books)
      + @hoppers.sum(hopper => weight_in_hopper(hopper))
      + weight_in_bag(@bags[0])
      + weight_in_bag(@bags[1])
      + @belt.items().sum(load => load.weight.units)

  // With the belt nothing is dumped, and without it nothing is sent back.
  claim if @order.send_back {
    @books.dumped == Tally {}
  } else {
    @belt.items().size == 0 and @books.sent_back == 0
  }

  // The order isn't exceeded, even if every open bag turns out good.
  claim @books.good.count + one_if_open(@bags[0]) + one_if_open(@bags[1]) <= @order.bags

  // The good bags' total covers their labels, so what's given away is never negative. The claim on
  // the lightest bag doesn't mention that total, and those on `seal` only cover one step.
  claim @books.good.weight.units >= @books.good.count * @order.label.units

  // Even the heaviest good bag is within the upper weight, and the lightest is up to its label.
  claim (@books.good_weights is none) == (@books.good.count == 0)
  claim if @books.good_weights is some(range) {
    range.lightest >= @order.label and is_within_upper_weight(@order, range.heaviest.units)
  }

  // A promise is always to a bag that's open, so it can't carry over to the bagger's next one.
  claim every hopper in @hoppers {
    if hopper is :promised(_, bagger) { @bags[Int(bagger)] is not none }
  }

  // Product only enters a bag through `release`, and bags are only accepted by `seal`.
  claim every method except [release] {
    every side in 0..2 {
      loads_in_bag(@bags[side]).size == 0
        or loads_in_bag(@bags[side]) == loads_in_bag(old @bags[side])
    }
  }
  claim every method except [seal] {
    @books.good == old @books.good
      and @books.good_weights == old @books.good_weights
      and @books.rejected == old @books.rejected
  }

  // The rest of the books only change in the steps that say by how much.
  claim every method except [fill] { @books.fed == old @books.fed }
  claim every method except [fill_from_belt, discard_if_stale, drain] {
    @books.stale == old @books.stale
  }
  claim every method except [eject] {
    @books.dumped == old @books.dumped and @books.sent_back == old @books.sent_back
  }
  claim every method except [drain] { @books.left_over == old @books.left_over }

  // The same goes for the belt.
  claim every method except [eject, fill_from_belt, drain] { @belt.items() == old @belt.items() }

  // Old product never passes for new: every load that wasn't just fed has the date that it had.
  claim every method except [fill] {
    every load: Load {
      if holds(self, load) { holds(old self, load) }
    }
  }

  // A hopper is only given a load by the feeder or by the belt.
  claim every method except [fill, fill_from_belt] {
    every at, hopper in @hoppers {
      if (old @hoppers)[at] is :empty { hopper is :empty }
    }
  }

  // Only `settle` marks a hopper as settled, and only `promise` sets one aside.
  claim every method except [settle] {
    every at, hopper in @hoppers {
      if hopper is :ready(_) { hopper == (old @hoppers)[at] }
    }
  }
  claim every method except [promise] {
    every at, hopper in @hoppers {
      if hopper is :promised(_, _) { hopper == (old @hoppers)[at] }
    }
  }

  claim every method {
    @order == old @order
      and @hoppers.size == old @hoppers.size
      and every at in 0..@hoppers.size { may_become((old @hoppers)[at], @hoppers[at]) }
  }

// Terms for the claims. They repeat some of the code on purpose, so that a slip in it can't hide.
// Their weights are in tenths of a gram.

spec fn loads_in_hopper(hopper: Hopper) -> [Load] {
  match hopper {
    :empty => []
    :settling(load) | :ready(load) | :promised(load, _) | :stuck(load) => [load]
  }
}

spec fn loads_in_hoppers(hoppers: [Hopper]) -> [Load] {
  hoppers.flat_map(hopper => loads_in_hopper(hopper))
}

spec fn loads_in_bag(bag: Bag?) -> [Load] {
  if bag is some(open) { open.loads } else { [] }
}

spec fn loads_in_weigher(weigher: Weigher) -> [Load] {
  loads_in_hoppers(weigher.hoppers)
    + loads_in_bag(weigher.bags[0])
    + loads_in_bag(weigher.bags[1])
    + weigher.belt.items()
}

spec fn holds(weigher: Weigher, load: Load) -> Bool {
  (any hopper in weigher.hoppers { loads_in_hopper(hopper).has(load) })
    or loads_in_bag(weigher.bags[0]).has(load)
    or loads_in_bag(weigher.bags[1]).has(load)
    or weigher.belt.items().has(load)
}

spec fn weight_in_hopper(hopper: Hopper) -> Int {
  loads_in_hopper(hopper).sum(load => load.weight.units)
}

spec fn weight_in_bag(bag: Bag?) -> Int { loads_in_bag(bag).sum(load => load.weight.units) }

spec fn weight_accounted_for(books: Books) -> Int {
  books.good.weight.units
    + books.rejected.weight.units
    + books.stale.weight.units
    + books.dumped.weight.units
    + books.left_over.weight.units
}

spec fn is_within_upper_weight(order: Order, tenths: Int) -> Bool {
  if order.max_over is some(most) { tenths <= order.label.units + most.units }
}

spec fn one_if_open(bag: Bag?) -> Int {
  if bag is none { 0 } else { 1 }
}

spec fn is_one_more(before: Tally, after: Tally, tenths: Int) -> Bool {
  after.count == before.count + 1 and after.weight.units == before.weight.units + tenths
}

spec fn has_added(before: Tally, after: Tally, loads: [Load]) -> Bool {
  after.count == before.count + loads.size
    and after.weight.units == before.weight.units + loads.sum(load => load.weight.units)
}

// The range takes in one more weight, and grows no further than it has to.
spec fn takes_in(before: WeightRange?, after: WeightRange?, tenths: Int) -> Bool {
  after is some(range)
    and range.lightest.units == min(before?.lightest.units else tenths, tenths)
    and range.heaviest.units == max(before?.heaviest.units else tenths, tenths)
}

spec fn is_written_off(
  before: Books,
  after: Books,
  loads: [Load],
  limit: Duration,
  now: Duration,
) -> Bool {
  stale = loads.filter(load => now - load.filled_at > limit)
  fresh = loads.filter(load => now - load.filled_at <= limit)
  has_added(before.stale, after.stale, stale)
    and has_added(before.left_over, after.left_over, fresh)
}

// A hopper has to settle before it's promised, and a promise never passes to another bag.
spec fn may_become(before: Hopper, after: Hopper) -> Bool {
  before == after or match after {
    :empty => true
    :settling(load) => before is :empty or before == :stuck(load)
    :ready(load) => before == :settling(load)
    :promised(load, _) => before == :ready(load)
    :stuck(load) => before is :promised(held, _) and held == load
  }
}

spec fn others_are_unchanged(before: [Hopper], after: [Hopper], hopper: Size) -> Bool {
  every at, state in after { at == hopper or state == before[at] }
}

pub spec fn has_no_repeats(offers: [Offer]) -> Bool {
  every i in 0..offers.size {
    every j in 0..i { offers[i].hopper != offers[j].hopper }
  }
}

// Queries

pub fn Weigher.hopper(self, hopper: Size) -> Hopper { @hoppers[hopper] }

pub fn Weigher.read_books(self) -> Books { @books }

pub fn Weigher.is_complete(self) -> Bool {
  claim result == (@books.good.count >= @order.bags)

  @books.good.count == @order.bags
}

pub fn Weigher.bag_weight(self, bagger: Bagger) -> Grams {
  bag = @bags[Int(bagger)] else panic("only an open bag can be weighed")
  bag.weight()
}

// Returns what the bagger's open bag still needs, which is 0 or less once it's full.
pub fn Weigher.shortfall(self, bagger: Bagger) -> Grams {
  claim result.units == @order.label.units - weight_in_bag(@bags[Int(bagger)])

  @order.label - @bag_weight(bagger)
}

// Returns the last time at which the bagger's bag is all fresh, or none while it's empty.
pub fn Weigher.fresh_until(self, bagger: Bagger) -> Duration? {
  bag = @bags[Int(bagger)] else panic("only an open bag can go stale")
  bag.loads.map(load => load.filled_at + @order.max_wait).min()
}

pub fn Weigher.is_expecting(self, bagger: Bagger) -> Bool {
  @hoppers.any(hopper => hopper.is_promised_to(bagger))
}

// Returns the hoppers that are settled and free, and would still be fresh at `sealed_by`.
pub fn Weigher.offers(self, sealed_by: Duration) -> List<Offer> {
  claim every offer: Offer {
    result.has(offer)
      == (@hoppers.get(offer.hopper) == :ready(offer.load)
        and sealed_by - offer.load.filled_at <= @order.max_wait)
  }

  claim has_no_repeats(result)

  var offers = List<Offer>()
  for hopper, state in @hoppers {
    if state is :ready(load) and not @order.is_stale(load, sealed_by) {
      offers.push(Offer { hopper, load })
    }
  }

  offers
}

// Returns whether any hopper is on its way to being offered.
pub fn Weigher.is_more_coming(self) -> Bool {
  @hoppers.any(hopper => hopper is :empty | :settling(_))
}

// Returns whether no hopper is filling, settling or promised, and neither bag holds any product.
pub fn Weigher.is_at_rest(self) -> Bool {
  claim result
    == ((every hopper in @hoppers { hopper is :ready(_) | :stuck(_) })
      and loads_in_bag(@bags[0]).size == 0
      and loads_in_bag(@bags[1]).size == 0)

  not @is_more_coming()
    and not @hoppers.any(hopper => hopper is :promised(_, _))
    and not @bags.any(bag => bag is some(open) and not open.loads.is_empty())
}

// Steps

pub fn Weigher.new(order: Order, hopper_count: Size) -> Weigher {
  claim result.order == order and result.books == Books {}
  claim every hopper in result.hoppers { hopper is :empty }

  Weigher { order, hoppers: List.filled(hopper_count, Hopper.empty) }
}

pub fn Weigher.fill(edit self, hopper: Size, load: Load) {
  require @hoppers[hopper] is :empty
  claim @hoppers[hopper] == :settling(load)
  claim is_one_more(old @books.fed, @books.fed, load.weight.units)

  @hoppers[hopper] = :settling(load)
  @books.fed.add(load.weight)
}

// Moves the belt's first fresh load into the hopper, and discards the stale ones in front of it.
pub fn Weigher.fill_from_belt(edit self, hopper: Size, now: Duration) -> Refill {
  require @hoppers[hopper] is :empty

  // The hopper is never given a load that's already stale, and no fresh load is discarded.
  claim every load in loads_in_hopper(@hoppers[hopper]) { now - load.filled_at <= @order.max_wait }
  claim every load in result.discarded { now - load.filled_at > @order.max_wait }

  // Loads come off in order, and the hopper only goes without if there are none left.
  claim result.discarded + loads_in_hopper(@hoppers[hopper]) + @belt.items() == old @belt.items()
  claim if result.load is some(load) {
    @hoppers[hopper] == :settling(load)
  } else {
    @hoppers[hopper] is :empty and @belt.items().size == 0
  }

  claim others_are_unchanged(old @hoppers, @hoppers, hopper)
  claim has_added(old @books.stale, @books.stale, result.discarded)
  claim if (old @belt.items()).size == 0 { self == old self }

  var discarded = List<Load>()
  while @belt.pop_front() is some(load) {
    if not @order.is_stale(load, now) {
      @hoppers[hopper] = :settling(load)
      return Refill { discarded, load }
    }

    @books.stale.add(load.weight)
    discarded.push(load)
  }

  Refill { discarded, load: none }
}

pub fn Weigher.settle(edit self, hopper: Size) {
  claim @hoppers[hopper] is :ready(_) and others_are_unchanged(old @hoppers, @hoppers, hopper)

  :settling(load) = @hoppers[hopper] else panic("only a hopper that was disturbed can settle")
  @hoppers[hopper] = :ready(load)
}

// Returns false if the good bags and the other bagger's open one already cover the order.
pub fn Weigher.open_bag(edit self, bagger: Bagger) -> Bool {
  require @bags[Int(bagger)] is none
  claim result == (old @books.good.count + one_if_open(old @bags[1 - Int(bagger)]) < @order.bags)

  if @books.good.count + @bags.count(bag => bag is not none) >= @order.bags { return false }
  @bags[Int(bagger)] = Bag {}
  true
}

// Sets a hopper aside for the bagger's open bag. Returns false if it isn't settled and free.
pub fn Weigher.promise(edit self, hopper: Size, bagger: Bagger) -> Bool {
  require @bags[Int(bagger)] is not none
  claim result == (old @hoppers[hopper] is :ready(_))
  claim if result {
    @hoppers[hopper] is :promised(_, holder)
      and holder == bagger
      and others_are_unchanged(old @hoppers, @hoppers, hopper)
  } else {
    self == old self
  }

  :ready(load) = @hoppers[hopper] else return false
  @hoppers[hopper] = :promised(load, bagger)
  true
}

// Drops a hopper's load into the bag that it was promised to.
pub fn Weigher.release(edit self, hopper: Size) {
  claim old @hoppers[hopper] is :promised(held, holder)
    and @hoppers[hopper] is :empty
    and loads_in_bag(@bags[Int(holder)]) == loads_in_bag((old @bags)[Int(holder)]) + [held]
    and @bags[1 - Int(holder)] == (old @bags)[1 - Int(holder)]

  :promised(load, bagger) = @hoppers[hopper] else panic("only a promised hopper opens its gate")
  edit bag = @bags[Int(bagger)] else panic("a promise is to an open bag")
  bag.loads.push(load)
  @hoppers[hopper] = :empty
}

// Ends a promise that the hopper couldn't keep. The load stays in it, and goes on aging.
pub fn Weigher.jam(edit self, hopper: Size) {
  :promised(load, _) = @hoppers[hopper] else panic("only a promised hopper tries its gate")
  @hoppers[hopper] = :stuck(load)
  @books.stuck_gates += 1
}

// Freeing a gate shakes the scale, so the hopper has to settle again.
pub fn Weigher.unjam(edit self, hopper: Size) {
  :stuck(load) = @hoppers[hopper] else panic("only a stuck gate is freed")
  @hoppers[hopper] = :settling(load)
}

// Closes the bagger's bag, and accepts or rejects it.
pub fn Weigher.seal(edit self, bagger: Bagger, now: Duration) -> Verdict {
  require not @is_expecting(bagger)

  // A bag is good exactly when it's up to its label and within any upper weight, and none of it has
  // waited beyond the limit.
  claim (result is :good)
    == (weight_in_bag(old @bags[Int(bagger)]) >= @order.label.units
      and is_within_upper_weight(@order, weight_in_bag(old @bags[Int(bagger)]))
      and every load in loads_in_bag(old @bags[Int(bagger)]) {
        now - load.filled_at <= @order.max_wait
      })

  claim if result is :good {
    is_one_more(old @books.good, @books.good, weight_in_bag(old @bags[Int(bagger)]))
      and takes_in(
        old @books.good_weights,
        @books.good_weights,
        weight_in_bag(old @bags[Int(bagger)]),
      )
      and @books.rejected == old @books.rejected
  } else {
    is_one_more(old @books.rejected, @books.rejected, weight_in_bag(old @bags[Int(bagger)]))
      and @books.good == old @books.good
      and @books.good_weights == old @books.good_weights
  }

  bag = @bags[Int(bagger)].take() else panic("only an open bag can be sealed")
  verdict = @order.judge(bag, now)
  weight = bag.weight()
  if verdict is :good {
    @books.good.add(weight)
    @books.good_weights = widened(@books.good_weights, weight)
  } else {
    @books.rejected.add(weight)
  }

  verdict
}

fn Order.judge(self, bag: Bag, now: Duration) -> Verdict {
  if bag.weight() < @label { return :underweight }
  if @max_over is some(most) and bag.weight() - @label > most { return :overweight }
  if bag.loads.any(load => @is_stale(load, now)) { :stale } else { :good }
}

// Empties a settled, free hopper whose load has waited too long, and returns whether it did.
pub fn Weigher.discard_if_stale(edit self, hopper: Size, now: Duration) -> Bool {
  claim if old @hoppers[hopper] is :ready(held) and now - held.filled_at > @order.max_wait {
    result
      and @hoppers[hopper] is :empty
      and is_one_more(old @books.stale, @books.stale, held.weight.units)
  } else {
    not result and self == old self
  }

  :ready(load) = @hoppers[hopper] else return false
  if not @order.is_stale(load, now) { return false }
  @books.stale.add(load.weight)
  @hoppers[hopper] = :empty
  true
}

// Empties a hopper to make way for another load, and returns where its load went. Returns none if
// it isn't settled and free.
pub fn Weigher.eject(edit self, hopper: Size) -> Ejection? {
  claim if old @hoppers[hopper] is :ready(held) {
    @hoppers[hopper] is :empty
      and others_are_unchanged(old @hoppers, @hoppers, hopper)
      and if @order.send_back {
        result == :sent_back
          and @belt.items() == old @belt.items() + [held]
          and @books.sent_back == old @books.sent_back + 1
      } else {
        result == :dumped and is_one_more(old @books.dumped, @books.dumped, held.weight.units)
      }
  } else {
    result is none and self == old self
  }

  :ready(load) = @hoppers[hopper] else return none
  @hoppers[hopper] = :empty
  if @order.send_back {
    @belt.push_back(load)
    @books.sent_back += 1
    :sent_back
  } else {
    @books.dumped.add(load.weight)
    :dumped
  }
}

// The clear-out

// Clears out the hoppers, the open bags and the belt when the line has stopped.
pub fn Weigher.drain(edit self, now: Duration) {
  // The books then account for all that was fed.
  claim @books.fed.weight.units == weight_accounted_for(@books)

  // Each load that was left is counted once: as stale if it's beyond the limit, or else as fresh.
  claim is_written_off(old @books, @books, loads_in_weigher(old self), @order.max_wait, now)

  for at, hopper in @hoppers {
    invariant is_written_off(
      old @books,
      @books,
      loads_in_hoppers(@hoppers[..at]),
      @order.max_wait,
      now,
    )
    invariant weight_accounted_for(@books)
      == weight_accounted_for(old @books) + @hoppers[..at].sum(done => weight_in_hopper(done))

    if hopper.load() is some(load) { @books.write_off([load], @order, now) }
  }

  if @bags[0] is some(bag) { @books.write_off(bag.loads, @order, now) }

  // Adding one bag at a time keeps the proof quick.
  prove is_written_off(
    old @books,
    @books,
    loads_in_hoppers(@hoppers) + loads_in_bag(@bags[0]),
    @order.max_wait,
    now,
  )
  if @bags[1] is some(bag) { @books.write_off(bag.loads, @order, now) }
  @books.write_off(replace(edit @belt, Deque()).into_list(), @order, now)
  @hoppers = List.filled(@hoppers.size, Hopper.empty)
  @bags = [none, none]
}

fn Books.write_off(edit self, loads: [Load], order: Order, now: Duration) {
  claim is_written_off(old self, self, loads, order.max_wait, now)
  claim weight_accounted_for(self)
    == weight_accounted_for(old self) + loads.sum(load => load.weight.units)

  for at, load in loads {
    invariant is_written_off(old self, self, loads[..at], order.max_wait, now)

    if order.is_stale(load, now) { @stale.add(load.weight) } else { @left_over.add(load.weight) }
  }
}
