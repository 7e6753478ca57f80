import cli
import io
import ./events { Event, Events }
import ./grams { Grams }
import ./hardware { Percent }
import ./line { HopperCount, Setup }
import ./policy { Patience }
import ./report
import ./weigher { BagCount, Order }

// Fills an order of snack bags on a simulated weigher with two baggers.
data Options {
  bags: BagCount = 200,         // how many good bags to make
  label: Label = 50.0,          // the weight on each bag's label
  hoppers: HopperCount = 16,    // how many hoppers there are
  max_wait: MaxWait = 20s,      // how long product may wait before it's stale
  patience: Delay = 400ms,      // how long a bagger may wait for a better combination
  good_enough: Giveaway = 0.1,  // the giveaway that a bagger takes without waiting
  stuck: Percent = 1,           // the chance that a gate sticks when it's opened
  seed: Int = 1,                // the same seed and options give the same run
  trace: Bool,                  // print each thing that happens
}

Options is cli.Cli {
  label as "--label GRAMS", good_enough as "--good-enough GRAMS"
  stuck as "--stuck PERCENT"
}

type Label = Grams where 0.1 <= it <= 100_000
type MaxWait = Duration where it > 0s, "must be above 0"
type Delay = Duration where it >= 0s, "can't be negative"
type Giveaway = Grams where it >= 0

fn Options.setup(self) -> Setup {
  Setup {
    order: Order { bags: @bags, label: @label, max_wait: @max_wait },
    hoppers: @hoppers,
    patience: Patience { limit: @patience, good_enough: @good_enough },
    stuck_chance: @stuck,
    seed: @seed,
  }
}

type Trace { is_on: Bool }

Trace is Events {
  fn record(self, time: Duration, event: Event) {
    if @is_on { Console.print(report.trace_line(time, event)) }
  }
}

fn main() -> u8 {
  options = cli.read<Options>("weigh") catch e { return cli.report(e) }
  setup = options.setup()
  outcome = with Events = Trace { is_on: options.trace } { line.run(setup) }
  io.write_stdout(report.summary(setup.order, outcome)) catch e {
    return io.report(3, "weigh: the report was lost: {e}")
  }

  match outcome.ending {
    :complete => 0
    :stalled => io.report(1, "weigh: gave up, since no good bag was made in {line.stall_time}")
  }
}
