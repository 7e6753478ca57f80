// Replays a run's events, and checks the rules of SPEC.md and NOTES.md on them. It keeps books of
// its own in whole tenths of a gram, and shares no logic or constants with the line.
import ./events { Event, Events }
import ./weigher { Bagger, Tally, Verdict }
import ./line { Outcome, Setup }

pub shared type Recorder { pub log: List<(Duration, Event)> = [] }

pub Recorder is Events {
  fn record(edit self, time: Duration, event: Event) { @log.push((time, event)) }
}

const gate_time = 400ms

data Chips { tenths: Int, filled_at: Duration }

type Phase = filling | settling(Chips) | ready(Chips) | opening(Chips, Bagger) | stuck(Chips)

data Hopper { phase: Phase = :filling, since: Duration = 0s, has_just_dropped: Bool = false }

fn Hopper.chips(self) -> Chips? {
  match @phase {
    :filling => none
    :settling(chips) | :ready(chips) | :opening(chips, _) | :stuck(chips) => chips
  }
}

// Returns the last time at which the hopper may still be in its phase.
fn Hopper.due(self, max_wait: Duration) -> Duration {
  match @phase {
    :filling => @since + 600ms
    :settling(_) => @since + 900ms
    // A stale load is discarded within a millisecond, or else as soon as its hopper settles.
    :ready(chips) => max(@since, chips.filled_at + max_wait + 1ms)
    :opening(_, _) => @since + gate_time
    :stuck(_) => @since + 25s
  }
}

// One bagger and its bag.
data Station {
  formed_at: Duration = 0s,
  is_open: Bool = false,
  contents: List<Chips> = [],
  deadline: Duration = forever,    // A short bag has to have found its top-up by this time.
  first_chance: Duration? = none,  // This is when it began to hold out for a better combination.
}

fn Station.tenths(self) -> Int { @contents.sum(chips => chips.tenths) }

type Replay {
  setup: Setup,
  now: Duration = 0s,
  hoppers: List<Hopper>,
  stations: [Station; 2] = [Station {}, Station {}],
  belt: List<Chips> = [],
  fed: List<Int> = [],
  good: List<Int> = [],
  rejected: List<Int> = [],
  stale: List<Int> = [],
  dumped: List<Int> = [],
  stuck_gates: Int = 0,
  sent_back: Int = 0,
}

pub fn check_run(setup: Setup, log: [(Duration, Event)], outcome: Outcome) {
  var replay = Replay { setup, hoppers: List.filled(setup.hoppers, Hopper {}) }
  for at, (time, event) in log {
    replay.pass_time(time)
    if event is :discarded_from_belt(_) { expect replay.is_refill(log[at + 1]) }
    replay.follow(event)
  }

  replay.pass_time(outcome.elapsed)
  replay.check_outcome(outcome)
  check_watchdog(log, outcome)
}

// The line gives up at the first check that finds no good bag since the last, and at no other time.
fn check_watchdog(log: [(Duration, Event)], outcome: Outcome) {
  period = 10m
  productive =
    Set.of(log.filter(entry => entry.1 is :sealed(_, _, :good)).map(entry => entry.0 / period))
  var first_idle = 0
  while productive.has(first_idle) { first_idle += 1 }

  gives_up_at = period * (first_idle + 1)
  expect outcome.elapsed <= gives_up_at
  if outcome.ending is :stalled { expect outcome.elapsed == gives_up_at }
}

// Nothing happens until then, so no bagger may have had anything to do.
fn Replay.pass_time(edit self, until: Duration) {
  expect until >= @now
  @open_bags()
  while @now < until {
    next = @stations.map(station => station.formed_at).filter(time => @now < time < until).min()
      else until
    expect not @must_eject()
    for bagger in Bagger.all {
      if not @is_deciding(bagger) { continue }
      expect next <= @must_act_by(bagger)

      // A bagger that could fill its bag has said that it's holding out.
      expect @stations[Int(bagger)].first_chance is not none or @best_fit(bagger) is none
    }

    @now = next
    @open_bags()
  }
}

// No event says so, but a bag is opened as soon as it's formed and the order has room for it.
fn Replay.open_bags(edit self) {
  for side in 0..2 {
    covered = @good.size + @stations.count(station => station.is_open)
    if @stations[side].formed_at <= @now and covered < @setup.order.bags {
      @stations[side].is_open = true
    }
  }
}

fn Replay.is_deciding(self, bagger: Bagger) -> Bool {
  @stations[Int(bagger)].is_open and not @is_expecting(bagger)
}

// Returns when the bagger has to choose or seal, if nothing else happens first.
fn Replay.must_act_by(self, bagger: Bagger) -> Duration {
  if @shortfall(bagger) <= 0 { return @now }
  station = @stations[Int(bagger)]
  giveaway = @best_fit(bagger) else return station.deadline

  is_more_coming = @hoppers.any(hopper => hopper.phase is :filling | :settling(_))
  if giveaway <= @setup.patience.good_enough.units or not is_more_coming { return @now }

  patience_ends = (station.first_chance else @now) + @setup.patience.limit
  min(station.deadline, min(patience_ends, @ages_at(@oldest_that_fits(bagger))))
}

fn Replay.must_eject(self) -> Bool {
  not @hoppers.any(hopper => hopper.phase is :filling | :settling(_) | :opening(_, _))
    and @stations.all(station => station.contents.is_empty())
    and @offers().values().sum(chips => chips.tenths) >= @setup.order.label.units
    and Bagger.all.any(bagger => @stations[Int(bagger)].is_open and @best_fit(bagger) is none)
}

// Returns the load that a hopper dumps or sends back because nothing fits.
fn Replay.eject(edit self, hopper: Size, tenths: Int) -> Chips {
  expect @must_eject()
  offers = @offers()
  ejected = offers.get(hopper) else panic("an ejected load wasn't on offer")
  expect tenths == ejected.tenths
  expect offers.all((other, chips) => (ejected.filled_at, hopper) <= (chips.filled_at, other))
  @enter(hopper, :filling, least: 0s)
  ejected
}

// Returns whether this is part of the refill, right now, of a hopper that has just dropped its
// load.
fn Replay.is_refill(self, entry: (Duration, Event)) -> Bool {
  (time, event) = entry
  time == @now and match event {
    :discarded_from_belt(_) => true
    :filled(hopper, _) | :filled_from_belt(hopper, _) => @hoppers[hopper].has_just_dropped
    else => false
  }
}

fn Replay.is_fresh(self, chips: Chips, time: Duration) -> Bool {
  time - chips.filled_at <= @setup.order.max_wait
}

fn Replay.is_expecting(self, bagger: Bagger) -> Bool {
  @hoppers.any(hopper => hopper.phase is :opening(_, owner) and owner == bagger)
}

// Moves a hopper on, after at least `least` in its last phase.
fn Replay.enter(edit self, hopper: Size, phase: Phase, least: Duration) {
  expect @hoppers[hopper].since + least <= @now <= @hoppers[hopper].due(@setup.order.max_wait)
  was_empty = @hoppers[hopper].phase is :filling
  @hoppers[hopper] = Hopper { phase, since: @now }

  // Wherever a hopper's load comes from, it's fresh when it arrives.
  if was_empty and @hoppers[hopper].chips() is some(chips) { expect @is_fresh(chips, @now) }
}

fn Replay.follow(edit self, event: Event) {
  match event {
    :filled(hopper, weight) => {
      label = @setup.order.label.units
      expect (label * 16 + 99) / 100 <= weight.units <= (label * 34 + 99) / 100
      expect @hoppers[hopper].phase is :filling
      expect not @hoppers[hopper].has_just_dropped or @belt.is_empty()
      @enter(hopper, :settling(Chips { tenths: weight.units, filled_at: @now }), least: 300ms)
      @fed.push(weight.units)
    }
    :filled_from_belt(hopper, weight) => {
      expect @hoppers[hopper].has_just_dropped and not @belt.is_empty()
      chips = @belt.remove(0)  // They're as old as if they had never left their first hopper.
      expect weight.units == chips.tenths
      @enter(hopper, :settling(chips), least: 300ms)
    }
    :settled(hopper) => {
      // This is timed from the fill, or from the freeing of the gate if that came later.
      :settling(chips) = @hoppers[hopper].phase else panic("an undisturbed hopper settled")
      @enter(hopper, :ready(chips), least: 250ms)
    }
    :held_out(bagger, giveaway) => @hold_out(bagger, giveaway.units)
    :chose(bagger, chosen) => @choose(bagger, chosen)
    :released(hopper) => {
      :opening(chips, owner) = @hoppers[hopper].phase else panic("a gate opened with no promise")
      expect @now - @hoppers[hopper].since <= 200ms
      @enter(hopper, :filling, least: 120ms)
      @hoppers[hopper].has_just_dropped = true
      @stations[Int(owner)].contents.push(chips)
      @set_deadline(owner)
    }
    :stuck(hopper) => {
      :opening(chips, owner) = @hoppers[hopper].phase else panic("a gate stuck with no promise")
      @enter(hopper, :stuck(chips), least: gate_time)
      @stuck_gates += 1
      @set_deadline(owner)
    }
    :freed(hopper) => {
      :stuck(chips) = @hoppers[hopper].phase else panic("a gate that wasn't stuck was freed")
      @enter(hopper, :settling(chips), least: 2s)
    }
    :discarded(hopper, weight) => {
      :ready(chips) = @hoppers[hopper].phase else panic("an emptied hopper wasn't settled and free")
      expect not @is_fresh(chips, @now) and weight.units == chips.tenths
      @enter(hopper, :filling, least: 0s)
      @stale.push(chips.tenths)
    }
    :discarded_from_belt(weight) => {
      chips = @belt.remove(0)
      expect not @is_fresh(chips, @now) and weight.units == chips.tenths
      @stale.push(chips.tenths)
    }
    :dumped(hopper, weight) => {
      expect not @setup.order.send_back
      chips = @eject(hopper, weight.units)
      @dumped.push(chips.tenths)
    }
    :sent_back(hopper, weight) => {
      expect @setup.order.send_back
      chips = @eject(hopper, weight.units)
      @belt.push(chips)
      @sent_back += 1
    }
    :sealed(bagger, weight, verdict) => @seal(bagger, weight.units, verdict)
  }
}

// Once its gates are done, a bag with product in it has 1 s, or less if that would go stale.
fn Replay.set_deadline(edit self, bagger: Bagger) {
  if @is_expecting(bagger) { return }
  edit station = @stations[Int(bagger)]
  for chips in station.contents {
    last_safe_time = chips.filled_at + @setup.order.max_wait - gate_time
    station.deadline = min(station.deadline, min(@now + 1s, last_safe_time))
  }
}

// Returns the loads that a bagger may pick now, by their hoppers.
fn Replay.offers(self) -> Map<Int, Chips> {
  var offers = Map<Int, Chips>()
  for at, hopper in @hoppers {
    if hopper.phase is :ready(chips) and @is_fresh(chips, @now + gate_time) { offers[at] = chips }
  }

  offers
}

fn Replay.shortfall(self, bagger: Bagger) -> Int {
  @setup.order.label.units - @stations[Int(bagger)].tenths()
}

// Returns when a load would be halfway to the limit by the time that its gate has had to open.
fn Replay.ages_at(self, chips: Chips) -> Duration {
  chips.filled_at + @setup.order.max_wait / 2 - gate_time
}

// Returns how little can be given away in making up `needed`, by trying every total.
fn least_giveaway(loads: [Chips], needed: Int) -> Int? {
  if needed <= 0 { return -needed }
  var short_totals = Set.of([0]), least: Int? = none
  for chips in loads {
    for short in short_totals.keys() {
      over = short + chips.tenths - needed
      if over < 0 {
        short_totals.add(short + chips.tenths)
      } else {
        least = min(least else over, over)
      }
    }
  }

  least
}

fn Replay.is_allowed(self, giveaway: Int) -> Bool {
  giveaway <= (@setup.order.max_over?.units else giveaway)
}

// Returns the least giveaway of the combinations that fit the bag.
fn Replay.best_fit(self, bagger: Bagger) -> Int? {
  giveaway = try least_giveaway(@offers().values(), @shortfall(bagger))
  if @is_allowed(giveaway) { giveaway } else { none }
}

// Returns the same, of those that have this hopper's load.
fn Replay.best_fit_with(self, bagger: Bagger, hopper: Size) -> Int? {
  offers = @offers()
  others = offers.filter_map((other, chips) => if other != hopper { chips } else { none })
  giveaway = try least_giveaway(others, @shortfall(bagger) - offers[hopper].tenths)
  if @is_allowed(giveaway) { giveaway } else { none }
}

// Returns the oldest load that's in any combination that fits.
fn Replay.oldest_that_fits(self, bagger: Bagger) -> Chips {
  offers = @offers()
  for hopper in offers.keys().sorted_by(hopper => offers[hopper].filled_at) {
    if @best_fit_with(bagger, hopper) is not none { return offers[hopper] }
  }

  panic("nothing fits")
}

fn Replay.hold_out(edit self, bagger: Bagger, giveaway: Int) {
  expect @best_fit(bagger) == giveaway
  expect @is_deciding(bagger) and @now < @must_act_by(bagger)
  edit station = @stations[Int(bagger)]
  station.first_chance = station.first_chance else @now
}

fn Replay.choose(edit self, bagger: Bagger, chosen: [Size]) {
  expect @is_deciding(bagger) and @now <= @stations[Int(bagger)].deadline
  expect @must_act_by(bagger) <= @now  // It has no reason left to hold out.
  @check_is_lightest(bagger, chosen)
  @stations[Int(bagger)].first_chance = none
  for hopper in chosen {
    :ready(chips) = @hoppers[hopper].phase else panic("a chosen hopper wasn't settled and free")
    @enter(hopper, :opening(chips, bagger), least: 0s)
  }
}

// The choice has to be the lightest that fits, or the lightest with the oldest load that's in any
// that fit, if that's aging.
fn Replay.check_is_lightest(self, bagger: Bagger, chosen: [Size]) {
  offers = @offers()
  shortfall = @shortfall(bagger)
  expect shortfall > 0 and chosen.all(hopper => offers.has(hopper))
  giveaway = chosen.sum(hopper => offers[hopper].tenths) - shortfall
  oldest = @oldest_that_fits(bagger)
  if @now < @ages_at(oldest) {
    expect @best_fit(bagger) == giveaway
    return
  }

  // If several were filled at the same time, any of them may count as the oldest.
  expect chosen.any(first => {
    offers[first].filled_at == oldest.filled_at and @best_fit_with(bagger, first) == giveaway
  })
}

fn Replay.seal(edit self, bagger: Bagger, tenths: Int, verdict: Verdict) {
  station = @stations[Int(bagger)]
  expect @is_deciding(bagger)
  expect tenths == station.tenths()
  expect verdict == if tenths >= @setup.order.label.units { :good } else { :underweight }

  // The baggers plan ahead, so not even a rejected bag is too heavy, or has stale product in it.
  expect @is_allowed(tenths - @setup.order.label.units)
  expect station.contents.all(chips => @is_fresh(chips, @now))
  if verdict is :good {
    @good.push(tenths)
  } else {
    // A bag gets all of its time, and a top-up that's there at the deadline itself still counts.
    expect @now >= station.deadline
    if @now == station.deadline { expect @best_fit(bagger) is none }

    @rejected.push(tenths)
  }

  @stations[Int(bagger)] = Station { formed_at: @now + 1s }
}

fn tenths_of(tally: Tally) -> (Int, Int) { (tally.count, tally.weight.units) }

fn total(weights: [Int]) -> (Int, Int) { (weights.size, weights.sum()) }

fn Replay.check_outcome(self, outcome: Outcome) {
  order = @setup.order
  expect @hoppers.all(hopper => @now <= hopper.due(order.max_wait))
  expect @good.size <= order.bags
  expect (outcome.ending is :complete) == (@good.size == order.bags)

  var stale = copy @stale, left_over = List<Int>()
  in_hoppers = @hoppers.filter_map(hopper => hopper.chips())
  for chips in in_hoppers + @stations.flat_map(station => station.contents) + @belt {
    if @is_fresh(chips, @now) { left_over.push(chips.tenths) } else { stale.push(chips.tenths) }
  }

  books = outcome.books
  expect books.stuck_gates == @stuck_gates
  expect books.sent_back == @sent_back
  expect tenths_of(books.stale) == total(stale)
  expect tenths_of(books.dumped) == total(@dumped)
  expect tenths_of(books.left_over) == total(left_over)
  expect tenths_of(books.fed) == total(@fed)
  expect tenths_of(books.good) == total(@good)
  expect books.good_weights?.lightest.units == @good.min()
  expect books.good_weights?.heaviest.units == @good.max()
  expect tenths_of(books.rejected) == total(@rejected)

  rows = [books.good, books.rejected, books.stale, books.dumped, books.left_over]
  expect rows.sum(row => row.weight.units) == @fed.sum()
}
