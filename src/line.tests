import sim
import ./audit { Recorder }
import ./grams { Giveaway, Portion }
import ./weigher { BagCount }

with Events = Recorder {}

// A Setup laid flat, so that a test names just what's unusual about its line.
data Settings {
  bags: BagCount = 40,
  label: Portion = 50.0,
  max_wait: Duration = 20s,
  max_over: Giveaway? = none,
  send_back: Bool = false,
  hoppers: HopperCount = 16,
  patience: Duration = 400ms,
  good_enough: Grams = 0.1,
  stuck_chance: Percent = 0,
  seed: Int = 1,
  speed: Speed? = none,
}

fn Settings.setup(self) -> Setup {
  Setup {
    order: Order {
      bags: @bags,
      label: @label,
      max_wait: @max_wait,
      max_over: @max_over,
      send_back: @send_back,
    },
    hoppers: @hoppers,
    patience: Patience { limit: @patience, good_enough: @good_enough },
    stuck_chance: @stuck_chance,
    seed: @seed,
    speed: @speed,
  }
}

// The ranges that generated tests draw from

type FewBags = Int where 1 <= it <= 12
type LabelTenths = Int where 1 <= it <= 1_000_000
type HeavyLabel = Int where 200 <= it <= 500  // The heavier the label, the fewer combinations fit.
type OverTenths = Int where 0 <= it <= 30
type Millis = Int where 1 <= it <= 6000
type Pace = Int where 1 <= it <= 5

// With more hoppers, a looser fit or more stuck gates, a short run seldom uses the belt.
data BusyBelt { hoppers: FewHoppers, max_over: FewTenths, stuck_chance: LowChance }

type FewHoppers = Int where 8 <= it <= 11
type FewTenths = Int where 0 <= it <= 5
type LowChance = Int where 0 <= it <= 20

fn BusyBelt.settings(self) -> Settings {
  Settings {
    max_over: Grams.units(@max_over),
    send_back: true,
    hoppers: @hoppers,
    stuck_chance: @stuck_chance,
  }
}

// Helpers

// Runs the line, and checks the rules against all that happened.
fn audited(settings: Settings) -> Outcome {
  Events.log = []
  setup = settings.setup()
  outcome = run(setup)
  audit.check_run(setup, Events.log, outcome)
  outcome
}

// A run only tries out the upper weight or the belt if it did dump a load or send one back.
fn expect_options_came_into_play(settings: Settings, books: Books) {
  expect (books.sent_back > 0) == settings.send_back
  expect (books.dumped.count > 0) == (settings.max_over is not none and not settings.send_back)
}

// Returns the times from the end of a bagger's gates to its next choice for the same bag.
fn top_up_delays(bagger: Bagger) -> List<Duration> {
  var delays = List<Duration>(), chosen = List<Size>(), gates_done: Duration? = none
  for (time, event) in Events.log {
    match event {
      :chose(by, hoppers) if by == bagger => {
        if gates_done is some(since) { delays.push(time - since) }
        chosen = hoppers
      }
      :stuck(hopper) if chosen.has(hopper) => gates_done = time
      :sealed(by, _, _) if by == bagger => {
        chosen = []
        gates_done = none
      }
      else => {}
    }
  }

  delays
}

// Returns what a hopper did with each load that it got from the belt.
fn fates_of_returned_loads() -> List<Event> {
  var fates = List<Event>(), holders = Set<Size>()
  for (_, event) in Events.log {
    match event {
      :filled_from_belt(hopper, _) => _ = holders.add(hopper)
      :filled(hopper, _) => _ = holders.swap_remove(hopper)
      :released(hopper) | :sent_back(hopper, _) | :discarded(hopper, _) => {
        if holders.has(hopper) { fates.push(event) }
      }
      else => {}
    }
  }

  fates
}

// A Recorder's log would grow with the order.
type NoTrace {}

NoTrace is Events {
  fn record(self, _time: Duration, _event: Event) {}
}

// Fails the test if the run needs more memory than a short order does, with some to spare.
fn run_in_little_memory(settings: Settings) -> Outcome {
  tasks.isolated(limits: tasks.Limits { memory: 256 << 10 }, () => {
    with Events = NoTrace {} { run(settings.setup()) }
  })
}

// Expects an endless order to last for some hours in little memory, unless the line gives up.
fn expect_steady_memory(settings: Settings) {
  endless = Settings { ..settings, bags: 1_000_000_000, speed: 10_000 }
  outcome = tasks.limit_waits(2h / 10_000, () => run_in_little_memory(endless))
  expect outcome.ending is :interrupted | :stalled
}

// Every kind of line

test "the line makes just the bags that were ordered" {
  bags = each(1, 2, 3, 40)
  books = audited(Settings { bags, hoppers: each(8, 16, 32) }).books
  expect books.good.count == bags and books.rejected.count == 0
}

test "the two baggers work at the same time" {
  // One bagger would take this long just to form the bags.
  expect audited(Settings { bags: 40 }).elapsed < hardware.forming_time * 39
}

test "an untroubled line of any size keeps the rules, and makes its bags" (
  bags: FewBags,
  label: LabelTenths,
  hoppers: HopperCount,
  seed: Int,
) {
  settings = Settings { bags, label: Grams.units(label), hoppers, seed }
  expect audited(settings).books.good.count == bags
}

// These settings can make an order impossible, so the line may stall.
test "a troubled line keeps the rules, whether it has no upper weight, dumps or sends back" (
  bags: FewBags,
  hoppers: HopperCount,
  max_over: OverTenths,
  belt: BusyBelt,
  max_wait: Millis,
  patience: Millis,
  stuck_chance: Percent,
  seed: Int,
) {
  limit = Duration.from_ms(max_wait)
  settings = each(
    Settings { max_wait: limit, hoppers, stuck_chance },
    Settings { max_wait: limit, max_over: Grams.units(max_over), hoppers, stuck_chance },
    // A load takes seconds to go round, so limits of up to 24 s let more of them come back fresh.
    Settings { ..belt.settings(), max_wait: limit * 4 },
  )

  _ = audited(Settings { ..settings, bags, patience: Duration.from_ms(patience), seed })
}

test "another seed gives another run" {
  expect audited(Settings { bags: 3, seed: 1 }) != audited(Settings { bags: 3, seed: 2 })
}

test "a seed gives the same run however the tasks are scheduled" {
  // The baggers race to dump or send back, and the hoppers to refill or discard from the belt.
  belted = Settings { send_back: true, hoppers: 8 }
  (settings, belt_discards) = each(
    (Settings { bags: 3 }, 0),
    (Settings { bags: 2, max_over: 0.0, hoppers: 8 }, 0),
    (Settings { ..belted, bags: 3, max_over: 0.0 }, 0),
    (Settings { ..belted, bags: 2, max_wait: 5s, max_over: 0.2, seed: 2069 }, 3),
  )

  expected = audited(settings)
  expect_options_came_into_play(settings, expected.books)
  expect Events.log.any(entry => entry.1 is :filled_from_belt(_, _)) == settings.send_back
  expect Events.log.count(entry => entry.1 is :discarded_from_belt(_)) == belt_discards
  expect simulate(only: [], () => run(settings.setup())) == expected
}

// Stale and aging product

test "a tight limit discards loads as they go stale, and the order is still filled" {
  expect audited(Settings { max_wait: 2s }).ending == :complete
  expect Events.log.any(entry => entry.1 is :discarded(_, _))
}

test "aging loads are used before they go stale" {
  expect audited(Settings { bags: 200, max_wait: 6s }).books.stale.count == 0
}

test "what's cleared out is fresh at the limit, and stale just beyond it" {
  // Nothing drops, so the hoppers keep their first loads until the line gives up.
  stuck_line = Settings { max_wait: 1h, hoppers: 8, stuck_chance: 100 }
  _ = audited(stuck_line)
  (first_filled_at, _) = Events.log[0]

  (beyond, stale) = each((0us, 0), (1us, 1))
  books = audited(Settings { ..stuck_line, max_wait: stall_time - first_filled_at - beyond }).books
  expect books.stale.count == stale and books.left_over.count == 8 - stale
}

// Waiting for a better combination

test "patience saves at least a quarter of the giveaway, and takes longer" {
  patient = audited(Settings { bags: 100 })
  hasty = audited(Settings { bags: 100, patience: 0s })
  expect not Events.log.any(entry => entry.1 is :held_out(_, _))

  labels: Grams = 5000.0
  expect (patient.books.good.weight - labels) * 4 < (hasty.books.good.weight - labels) * 3
  expect patient.elapsed > hasty.elapsed
}

test "a bagger that goes on waiting only says so when its best choice changes" {
  _ = audited(Settings { bags: 1 })
  waits = Events.log.map(entry => entry.1).filter(event => event is :held_out(_, _))
  expect waits.size > 0 and (every at in 1..waits.size { waits[at] != waits[at - 1] })
}

test "a bagger stops holding out the moment that a load begins to age" {
  _ = audited(Settings { bags: 200, max_wait: 6s })

  // A load begins to age 400 ms before it's halfway to the limit. Nothing else happens just then.
  expect Events.log.any(((time, event)) => time == 23_339ms and event is :filled(3, _))
  expect Events.log.filter(entry => entry.0 == 23_339ms + 2600ms).map(entry => entry.1)
    == [:chose(:left, [3, 5, 6, 15])]
}

test "a troubled line that once held out past an aging load" {
  _ = audited(Settings {
    bags: 1,
    max_wait: 2416ms,
    hoppers: 8,
    patience: 9ms,
    stuck_chance: 48,
    seed: 3,
  })
}

test "endless patience ends when every hopper has settled" {
  expect audited(Settings { hoppers: 8, patience: forever, good_enough: 0.0 }).ending == :complete
}

// Stuck gates

test "most bags that a stuck gate leaves short are topped up" {
  outcome = audited(Settings { bags: 100, stuck_chance: 2 })
  expect outcome.ending == :complete
  expect outcome.books.stuck_gates >= 5
    and outcome.books.rejected.count * 3 < outcome.books.stuck_gates
}

test "a bag that can't be topped up is rejected, and made again" {
  outcome = audited(Settings { stuck_chance: 30 })
  expect outcome.ending == :complete and outcome.books.rejected.count > 0
}

test "a bagger that stands by takes over when the last bag is rejected" {
  var takeovers = 0
  for seed in 0..60 {
    _ = audited(Settings { bags: 1, hoppers: 8, stuck_chance: 40, seed })

    // The left bagger has the only bag at first.
    (rejected_at, _) = Events.log.first_where(entry => entry.1 is :sealed(_, _, _)) else continue
    if Events.log.any(((time, event)) => event is :chose(:right, _) and time < rejected_at + 1s) {
      takeovers += 1
    }
  }

  expect takeovers > 0
}

test "a bagger that's still holding out at the deadline takes the top-up that it has" {
  _ = audited(Settings { bags: 100, patience: 5s, good_enough: 0.0, stuck_chance: 5 })
  expect top_up_delays(:left).has(1s)
}

// The upper weight

test "no bag is over its upper weight, whatever is good enough" {
  settings = Settings { hoppers: 10, good_enough: each(0.0, 20.0), stuck_chance: 5 }
  expect (audited(settings).books.good_weights?.heaviest else 0) > 50.5

  outcome = audited(Settings { ..settings, max_over: 0.5 })
  expect outcome.ending == :complete and outcome.books.good_weights?.heaviest == 50.5
}

test "an upper weight that no combination reaches changes nothing" {
  settings = Settings { max_wait: 4s, hoppers: 10, stuck_chance: 10 }
  unlimited = audited(settings)
  log = copy Events.log
  max_over: Giveaway = each(17.0, Grams.units(Int.max_value()))
  expect audited(Settings { ..settings, max_over }) == unlimited
  expect Events.log == log
}

test "a bagger goes on holding out beside an aging load that fits nothing" {
  outcome = audited(Settings {
    max_wait: 3s,
    max_over: 0.4,
    hoppers: 10,
    patience: 2s,
    good_enough: 0.0,
    stuck_chance: 5,
    seed: each(1..6),
  })

  expect outcome.ending == :complete
}

test "loads are dumped when nothing fits, with or without stuck gates" {
  settings = Settings { hoppers: 8, stuck_chance: each(0, 10), seed: each(1..6) }
  outcome = audited(Settings { ..settings, max_over: each(0.0, 0.3) })
  expect outcome.ending == :complete and outcome.books.dumped.count > 0
}

// The return belt

test "loads go round again when nothing fits, with or without stuck gates" {
  settings = Settings { hoppers: 8, stuck_chance: each(0, 10), seed: each(1..6) }
  outcome = audited(Settings { ..settings, max_over: each(0.0, 0.3), send_back: true })
  expect outcome.ending == :complete and outcome.books.dumped.count == 0
  expect Events.log.any(entry => entry.1 is :filled_from_belt(_, _))
}

test "a load from the belt can be bagged, be sent back again or go stale" {
  _ = audited(Settings { max_wait: 8s, max_over: 0.1, send_back: true, hoppers: 8 })
  fates = fates_of_returned_loads()
  expect fates.any(fate => fate is :released(_))
  expect fates.any(fate => fate is :sent_back(_, _))
  expect fates.any(fate => fate is :discarded(_, _))
}

// Giving up

test "the line gives up if product goes stale before it settles" {
  outcome = audited(Settings { max_wait: 100ms, hoppers: 8 })
  expect outcome.ending == :stalled and outcome.books.good.count == 0
}

test "a slow line goes on until a whole period passes with no good bag" {
  // Product barely lasts long enough, so a period has just a bag or two.
  outcome = audited(Settings { max_wait: 900ms, hoppers: 8 })
  expect outcome.ending == :stalled and outcome.books.good.count == 6 and outcome.elapsed == 50m
}

test "the line gives up if every gate sticks, and rejects no empty bags" {
  outcome = audited(Settings { stuck_chance: 100 })
  expect outcome.ending == :stalled and outcome.books.rejected.count == 0
}

test "a line that only dumps gives up" {
  outcome = audited(Settings { label: 100_000.0, max_over: 0.0, hoppers: 8 })
  expect outcome.ending == :stalled and outcome.elapsed == 10m
  expect outcome.books.good.count == 0 and outcome.books.dumped.count > 0
}

test "a line that only sends back gives up, and most of its belt is stale" {
  outcome = audited(Settings { label: 100_000.0, max_over: 0.0, send_back: true, hoppers: 8 })
  expect outcome.ending == :stalled and outcome.elapsed == 10m
  expect outcome.books.sent_back == 583 and outcome.books.fed.count == 590
  expect outcome.books.stale.count > 550 and outcome.books.left_over.count > 8
}

// Interruptions

test "the books balance wherever a line is interrupted" {
  // A line with an upper weight first gets 10 s in which to dump a load or send one back.
  tight = Settings { max_over: 0.0, hoppers: 8, stuck_chance: 10, speed: 1 }
  (settings, earliest) = each(
    (Settings { stuck_chance: 20, speed: 1 }, 0s),
    (tight, 10s),
    (Settings { ..tight, send_back: true }, 10s),
  )

  outcome = tasks.limit_waits(earliest + 130ms * each(0..30), () => audited(settings))
  expect outcome.ending == :interrupted
  expect_options_came_into_play(settings, outcome.books)
}

test "an interruption in a lull doesn't count fresh loads as stale" {
  sim.set_max_delay(0ms)

  // Every gate has stuck by then, and nothing more is due until the loads are beyond the limit.
  settings = Settings { max_wait: 3s, hoppers: 8, stuck_chance: 100, speed: 1 }
  outcome = tasks.limit_waits(2200ms, () => audited(settings))
  expect outcome.books.stale.count == 0 and outcome.books.left_over.count == 8
  expect outcome.elapsed == 2200ms
}

test "a paced line is reported as it stood at the moment that it was interrupted" (
  speed: Pace,
  real_time: Millis,
  max_wait: Millis,
  stuck_chance: Percent,
  seed: Int,
) {
  sim.set_max_delay(0ms)
  settings = Settings {
    bags: 1000,
    max_wait: Duration.from_ms(max_wait),
    hoppers: 8,
    stuck_chance,
    seed,
    speed,
  }

  // The audit checks the books against the outcome's time, and this checks that time.
  stopped_at = Duration.from_ms(real_time)
  outcome = tasks.limit_waits(stopped_at, () => audited(settings))
  expect outcome.ending == :interrupted

  // A real sleep is rounded up to a millisecond, so the line can be that far behind, but not ahead.
  expect (stopped_at - 1ms) * speed < outcome.elapsed <= stopped_at * speed
}

// Memory

test "a long order that sends back nearly everything needs little memory" {
  bags = each(10, 5000)
  settings = Settings { bags, label: 500.0, max_over: 0.0, send_back: true, hoppers: 8 }
  outcome = run_in_little_memory(settings)
  expect outcome.ending == :complete and outcome.books.sent_back > bags * 10
}

test "a line without a belt needs no more memory for having run for hours" {
  expect_steady_memory(Settings {
    max_wait: each(3s, 20s),
    max_over: each(none, 0.0),
    hoppers: 8,
    stuck_chance: each(0, 10),
  })
}

test "a line with a belt needs no more memory for having run for hours" (
  label: HeavyLabel,
  belt: BusyBelt,
  max_wait: Millis,
  seed: Int,
) {
  expect_steady_memory(Settings {
    ..belt.settings(),
    label: Grams.units(label * 10),
    // The longer the limit, the more loads the belt may hold, so this tries up to 2 minutes.
    max_wait: Duration.from_ms(max_wait) * 20,
    seed,
  })
}
