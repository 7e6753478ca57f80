// Runs the packing line. Each hopper and each bagger is a task of its own. They share the Weigher,
// and a task that changes it nudges those that may be waiting for that change.
import tasks
import ./events { Event, Events }
import ./grams { Grams }
import ./hardware { Mechanism, Percent }
import ./policy { Choice, Patience }
import ./timeline { Alarms, Speed, Timeline, Turn, no_deadline }
import ./weigher { Bagger, Books, Load, Offer, Order, Weigher }

// allow(slow-guard): Sealing a bag checks each hopper for a promise, and there are at most 32.
shared port Machine = Weigher {
  fill,
  fill_from_belt,
  settle,
  open_bag,
  promise,
  release,
  jam,
  unjam,
  seal,
  discard_if_stale,
  eject,
  drain,
  hopper,
  offers,
  bag_weight,
  shortfall,
  fresh_until,
  is_expecting,
  is_more_coming,
  is_at_rest,
  is_complete,
  read_books,
}

// Any 8 portions fill a bag. 32 is the largest common machine, and keeps the search quick.
pub type HopperCount = Int where 8 <= it <= 32

pub data Setup {
  order: Order,
  hoppers: HopperCount,
  patience: Patience,
  stuck_chance: Percent,
  seed: Int,
  speed: Speed? = none,
}

pub type Ending = complete | stalled | interrupted

pub data Outcome { ending: Ending, books: Books, elapsed: Duration }

// The line is stopped if a period this long goes by without a good bag.
pub const stall_time = 10m

// The baggers are tasks 0 and 1.
const watchdog_task = 2
const first_hopper_task = 3

fn nudge_hopper(hopper: Size) { Timeline.nudge(first_hopper_task + hopper) }

fn nudge_baggers() {
  for bagger in Bagger.all { Timeline.nudge(Int(bagger)) }
}

fn record(event: Event) { Events.record(Timeline.now(), event) }

// A cancel stops the line early, and the outcome still accounts for all that was fed.
pub fn run(setup: Setup) -> Outcome {
  // The line works to the order that it was given, and reports what `finish` found.
  claim before Weigher.new(order, _) { order == setup.order }
  claim if succeeds { last finish returned outcome and result == outcome }

  // No other code gets around the claims of these functions.
  claim never uses Machine.settle except [let_settle]
  claim never uses let_settle except [run_hopper]
  claim never uses Machine.fill except [run_hopper]
  claim never uses Machine.fill_from_belt except [run_hopper]
  claim never uses Machine.unjam except [run_hopper]
  claim never uses Machine.discard_if_stale except [run_hopper]
  claim never uses Machine.eject except [eject_if_blocked]
  claim never uses Machine.seal except [run_bagger]
  claim never uses Machine.drain except [finish]

  task_count = first_hopper_task + setup.hoppers
  with Machine = Weigher.new(setup.order, setup.hoppers), Timeline = Alarms.new(task_count) {
    timeline.run(task_count, setup.speed, (task, turn) => {
      if task < watchdog_task {
        run_bagger(turn, Bagger.all[task], setup)
      } else if task == watchdog_task {
        watch_for_stall(turn)
      } else {
        run_hopper(turn, task - first_hopper_task, setup)
      }
    })

    finish()
  }
}

// Clears out the machine once the line has stopped.
fn finish() -> Outcome {
  // The books are read after the clear-out, which goes by the time that's reported.
  claim before Machine.drain(time) { last Timeline.now returned now and time == now }
  claim Machine.drain(result.elapsed) called
  claim before Machine.read_books { Machine.drain returned _ }
  claim last Machine.read_books returned books and result.books == books

  claim (result.ending is :complete) == (last Machine.is_complete returned true)

  elapsed = Timeline.now()
  Machine.drain(elapsed)
  ending: Ending = if Machine.is_complete() {
    :complete
  } else if tasks.is_canceled() {
    :interrupted
  } else {
    :stalled
  }

  Outcome { ending, books: Machine.read_books(), elapsed }
}

// Returns if the line makes no progress, as when product goes stale before it can settle.
fn watch_for_stall(turn: Turn) {
  loop {
    made = Machine.read_books().good.count
    turn.sleep(stall_time)
    if Machine.read_books().good.count == made { return }
  }
}

fn run_hopper(turn: Turn, hopper: Size, setup: Setup) {
  // A load's age is taken from the line's clock.
  claim before Machine.fill(_, load) { last Timeline.now returned now and load.filled_at == now }
  claim before Machine.fill_from_belt(_, time) { last Timeline.now returned now and time == now }
  claim before Machine.discard_if_stale(_, time) { last Timeline.now returned now and time == now }

  // A task only disturbs and settles its own hopper.
  claim before Machine.fill(filled, _) { filled == hopper }
  claim before Machine.fill_from_belt(filled, _) { filled == hopper }
  claim before Machine.unjam(freed) { freed == hopper }
  claim before let_settle(_, settling, _) { settling == hopper }

  var mechanism = Mechanism.new(setup.seed, hopper)
  loop {
    match Machine.hopper(hopper) {
      :empty => {
        turn.sleep(mechanism.feeding_time())
        feed_new_product(hopper, edit mechanism, setup.order)
      }
      :settling(_) => {
        let_settle(turn, hopper, edit mechanism)
        nudge_baggers()
      }
      :ready(load) => if Machine.discard_if_stale(hopper, Timeline.now()) {
        record(:discarded(hopper, load.weight))
      } else {
        // A load is still fresh at the limit itself, so this wakes a millisecond later.
        turn.wait(load.filled_at + setup.order.max_wait + 1ms)
      }
      :promised(_, _) => {
        has_dropped = try_gate(turn, hopper, edit mechanism, setup.stuck_chance)
        nudge_baggers()
        if has_dropped { refill_after_drop(turn, hopper, edit mechanism, setup.order) }
      }
      :stuck(_) => {
        turn.sleep(mechanism.freeing_time())
        Machine.unjam(hopper)
        record(:freed(hopper))
      }
    }
  }
}

fn feed_new_product(hopper: Size, edit mechanism: Mechanism, order: Order) {
  weight = mechanism.portion(order.label)
  Machine.fill(hopper, Load { weight, filled_at: Timeline.now() })
  record(:filled(hopper, weight))
}

// Only this refill tries the belt. A hopper that was emptied in any other way gets new product, so
// that the mix changes.
fn refill_after_drop(turn: Turn, hopper: Size, edit mechanism: Mechanism, order: Order) {
  turn.sleep(mechanism.feeding_time())

  // Without `send_back` the belt is always empty, so that test only saves the time of looking.
  if order.send_back and take_from_belt(hopper) { return }
  feed_new_product(hopper, edit mechanism, order)
}

// Returns whether the belt had a fresh load for the hopper.
fn take_from_belt(hopper: Size) -> Bool {
  refill = Machine.fill_from_belt(hopper, Timeline.now())
  for stale in refill.discarded { record(:discarded_from_belt(stale.weight)) }
  load = refill.load else return false
  record(:filled_from_belt(hopper, load.weight))
  true
}

fn let_settle(turn: Turn, hopper: Size, edit mechanism: Mechanism) {
  // However the scale was disturbed, it's left alone for the whole of its settling time.
  claim Machine.fill never called
    and Machine.fill_from_belt never called
    and Machine.unjam never called
  claim before Machine.settle(settled) {
    settled == hopper and last Turn.sleep(_, rest) returned _ and 250ms <= rest <= 900ms
  }

  turn.sleep(mechanism.settling_time())
  Machine.settle(hopper)
  record(:settled(hopper))
}

// Returns whether the hopper dropped its load.
fn try_gate(turn: Turn, hopper: Size, edit mechanism: Mechanism, stuck_chance: Percent) -> Bool {
  if mechanism.sticks(stuck_chance) {
    turn.sleep(hardware.gate_time)
    Machine.jam(hopper)
    record(:stuck(hopper))
    false
  } else {
    turn.sleep(mechanism.opening_time())
    Machine.release(hopper)
    record(:released(hopper))
    true
  }
}

// Returns when this bagger seals the order's last bag, which stops the line.
fn run_bagger(turn: Turn, bagger: Bagger, setup: Setup) {
  // A bag is judged by the time at which it's sealed.
  claim before Machine.seal(_, time) { last Timeline.now returned now and time == now }

  loop {
    // If the other bagger has the last bag, stand by in case it's rejected.
    while not Machine.open_bag(bagger) { turn.wait(no_deadline) }

    fill_bag(turn, bagger, setup)
    weight = Machine.bag_weight(bagger)
    record(:sealed(bagger, weight, Machine.seal(bagger, Timeline.now())))
    if Machine.is_complete() { return }
    nudge_baggers()
    turn.sleep(hardware.forming_time)
  }
}

// If a stuck gate leaves the bag short, this tops it up from other hoppers. It gives up when the
// bag can't be held any longer, or what's in it would go stale first.
fn fill_bag(turn: Turn, bagger: Bagger, setup: Setup) {
  var deadline = no_deadline
  while Machine.shortfall(bagger) > 0 {
    hoppers = choose_hoppers(turn, bagger, setup, deadline) else return
    open_gates(turn, bagger, hoppers)
    if Machine.fresh_until(bagger) is some(fresh_until) {
      deadline =
        min(deadline, min(Timeline.now() + hardware.hold_time, fresh_until - hardware.gate_time))
    }
  }
}

// Waits until some hoppers would fit the bag, and then perhaps for better ones. Returns none if
// there are none by the deadline. Nothing is set aside meanwhile, and the answer is only sure to be
// free until the next wait. While nothing fits, this may empty hoppers by ejecting their loads.
fn choose_hoppers(turn: Turn, bagger: Bagger, setup: Setup, deadline: Duration) -> List<Size>? {
  var first_chance: Duration? = none, passed_over: Grams? = none
  while Timeline.now() < deadline {
    choice = best_choice(bagger, setup.order) else {
      eject_if_blocked(setup.order)
      turn.wait(deadline)
      continue
    }

    since = first_chance else Timeline.now()
    first_chance = since
    if not setup.patience.holds_out(choice, Timeline.now() - since, Machine.is_more_coming()) {
      return choice.hoppers
    }

    if passed_over != choice.giveaway { record(:held_out(bagger, choice.giveaway)) }
    passed_over = choice.giveaway

    // Nobody nudges this task when a load begins to age, so it has to wake for that itself.
    patience_ends = min(since + setup.patience.limit, next_aging_time(setup.order))
    turn.wait(min(patience_ends, deadline))
  }

  // At the deadline itself, anything that fits the bag will do.
  if Timeline.now() == deadline { best_choice(bagger, setup.order)?.hoppers } else { none }
}

// Full hoppers with nothing that fits would stand until they went stale, so a bagger that has no
// choice calls this to have one load dumped or sent back, and its hopper refilled.
fn eject_if_blocked(order: Order) {
  claim if order.max_over is none { Machine.eject never called }
  claim Machine.eject.calls.size <= 1
  claim before Machine.eject(hopper) {
    last Machine.is_at_rest returned true
      and last policy.load_to_eject returned some(offer)
      and hopper == offer.hopper
  }

  if order.max_over is none or not Machine.is_at_rest() { return }
  offer = policy.load_to_eject(usable_offers(), order.label) else return
  (hopper, weight) = (offer.hopper, offer.load.weight)
  ejection = Machine.eject(hopper) else panic("a hopper that was just offered isn't free")
  nudge_hopper(hopper)
  match ejection {
    :dumped => record(:dumped(hopper, weight))
    :sent_back => record(:sent_back(hopper, weight))
  }
}

fn best_choice(bagger: Bagger, order: Order) -> Choice? {
  aging_since = Timeline.now() - time_to_age(order)
  policy.choose(usable_offers(), Machine.shortfall(bagger), aging_since, order.max_over)
}

fn usable_offers() -> List<Offer> {
  Machine.offers(sealed_by: Timeline.now() + hardware.gate_time)
}

// A load is aging once it would be halfway to the limit when its bag is sealed.
fn time_to_age(order: Order) -> Duration { order.max_wait / 2 - hardware.gate_time }

// This leaves out loads that are aging already, which a bagger passes over if they fit nothing.
fn next_aging_time(order: Order) -> Duration {
  now = Timeline.now()
  var next = no_deadline
  for offer in usable_offers() {
    ages_at = offer.load.filled_at + time_to_age(order)
    if ages_at > now { next = min(next, ages_at) }
  }

  next
}

// Has the hoppers open their gates, all at once, and waits to hear from each of them.
fn open_gates(turn: Turn, bagger: Bagger, hoppers: [Size]) {
  for hopper in hoppers {
    if not Machine.promise(hopper, bagger) { panic("a hopper that was just offered isn't free") }
    nudge_hopper(hopper)
  }

  record(:chose(bagger, hoppers))
  while Machine.is_expecting(bagger) { turn.wait(no_deadline) }
}
