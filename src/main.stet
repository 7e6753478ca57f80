import cli
import io
import sockets
import unix { SignalKind }
import ./events { Event, Events }
import ./grams { Giveaway, Grams }
import ./hardware { Percent }
import ./line { HopperCount, Outcome, Setup }
import ./policy { Patience }
import ./report
import ./timeline { Speed }
import ./weigher { BagCount, Order }

// Fills an order of snack bags on a simulated weigher with two baggers.
data Options {
  bags: BagCount = 200,         // how many good bags to make
  label: Label = 50.0,          // the weight on each bag's label
  max_over: Giveaway?,          // the most that a bag may weigh above its label
  send_back: Bool,              // under --max-over, send loads round again instead of dumping them
  hoppers: HopperCount = 16,    // how many hoppers there are
  max_wait: MaxWait = 20s,      // how long product may wait before it's stale
  patience: Delay = 400ms,      // how long a bagger may wait for a better combination
  good_enough: Giveaway = 0.1,  // the giveaway that a bagger takes without waiting
  stuck: Percent = 1,           // the chance that a gate sticks when it's opened
  seed: Int = 1,                // the same seed and options give the same run
  speed: Speed?,                // run at N times real time, and not flat out
  trace: Bool,                  // print each thing that happens
} where not send_back or max_over is not none, "--send-back needs --max-over"

Options is cli.Cli {
  label as "--label GRAMS", good_enough as "--good-enough GRAMS"
  max_over as "--max-over GRAMS", stuck as "--stuck PERCENT"
}

type Label = Grams where 0.1 <= it <= 100_000
type MaxWait = Duration where it > 0s, "must be above 0"
type Delay = Duration where it >= 0s, "can't be negative"

fn Options.setup(self) -> Setup {
  // The rules are applied to just the order and the limits that the user gave.
  claim result.order.bags == @bags
    and result.order.label == @label
    and result.order.max_wait == @max_wait
    and result.order.max_over == @max_over
    and result.order.send_back == @send_back

  Setup {
    order: Order {
      bags: @bags,
      label: @label,
      max_wait: @max_wait,
      max_over: @max_over,
      send_back: @send_back,
    },
    hoppers: @hoppers,
    patience: Patience { limit: @patience, good_enough: @good_enough },
    stuck_chance: @stuck,
    seed: @seed,
    speed: @speed,
  }
}

type Trace { is_on: Bool }

Trace is Events {
  fn record(self, time: Duration, event: Event) {
    if @is_on {
      io.with_stdout(add => add("{report.trace_line(time, event)}\n"))
    }
  }
}

// A lost trace is returned, since `until_signal` wouldn't say which signal came if the run failed.
type Run = ended(Outcome) | trace_lost(io.Error)

// How the program ends, unless it has been sent a signal.
type Exit = with_code(u8) | by_sigpipe

fn main() -> u8 {
  // Apart from the help and usage errors, all output goes through calls that fail if it's lost.
  claim never uses Console.print except [cli.read, cli.report, io.with_stdout, io.write_stdout]

  // `exit_with_signal` returns, but nothing more may be written after it.
  claim before io.write_stdout(_) { Signals.exit_with_signal never called }
  claim before io.report(_, _) { Signals.exit_with_signal never called }

  options = cli.read<Options>("weigh") catch e { return cli.report(e) }
  setup = options.setup()
  (run, received) = sockets.until_signal([:int, :term, :hup], 5s, () => {
    with Events = Trace { is_on: options.trace } {
      Run.ended(line.run(setup)) catch e { Run.trace_lost(e) }
    }
  })

  exit = match run {
    :ended(outcome) => print_report(setup.order, outcome)
    :trace_lost(e) => report_lost_output("trace", e)
  }

  if received is some(signal) { return end_by(signal) }
  match exit {
    :with_code(code) => code
    :by_sigpipe => end_by(:pipe)
  }
}

// Has the signal end the program once main returns. The result is the code that a shell shows.
fn end_by(signal: SignalKind) -> u8 {
  Signals.exit_with_signal(signal)
  signal.exit_code()
}

fn print_report(order: Order, outcome: Outcome) -> Exit {
  io.write_stdout(report.summary(order, outcome)) catch e { return report_lost_output("report", e) }

  :with_code(match outcome.ending {
    :complete => 0
    :stalled => io.report(1, "weigh: gave up, since no good bag was made in {line.stall_time}")
    // Nobody sees this code, since only a signal interrupts the line, and main then ends by that.
    // It's 1 because the order wasn't filled.
    :interrupted => 1
  })
}

// A reader that has left, as `| head` does, needs no message.
fn report_lost_output(what: Str, e: io.Error) -> Exit {
  if e.reason is :closed { return :by_sigpipe }
  :with_code(io.report(3, "weigh: the {what} was lost: {e}"))
}
