// These tests run the real main on a simulated machine. Those that check the whole output of a
// given command are in output.tests.
import server/scenarios { run_command, start_command }
import ./audit { Recorder }

with Events = Recorder {}

pub fn with_tool(scene: fn()) { scenarios.run(main, autostart: false, scene) }

// Expects the command to print the trace and the report of this setup's run, which is audited.
fn expect_run(arguments: Str, setup: Setup) {
  outcome = line.run(setup)
  audit.check_run(setup, Events.log, outcome)
  trace = Events.log.map(((time, event)) => "{report.trace_line(time, event)}\n").join("")
  with_tool(() => {
    expect run_command("{arguments} --trace").stdout == trace + report.summary(setup.order, outcome)
  })
}

// Options

test "the options set the order" with scenarios {
  with_tool(() => {
    ran = run_command("--bags 5 --label 28.3 --hoppers 10 --seed 7")
    expect ran.exit_code == 0 and ran.stderr == ""
    expect ran.stdout.starts_with("Order complete: 5 of 5 bags of 28.3 g in ")
  })
}

test "each option reaches the line as it was given" with scenarios {
  expect_run(
    "--bags 30 --label 28.3 --hoppers 20 --max-wait 3s --patience 90ms --good-enough 0.2 "
      + "--stuck 10 --seed 7",
    Setup {
      order: Order { bags: 30, label: 28.3, max_wait: 3s },
      hoppers: 20,
      patience: Patience { limit: 90ms, good_enough: 0.2 },
      stuck_chance: 10,
      seed: 7,
    },
  )

  // Each limit has to come into play, or a wrong one would give the same run.
  expect Events.log.any(entry => entry.1 is :discarded(_, _))
  expect Events.log.any(entry => entry.1 is :held_out(_, _))
  expect Events.log.any(entry => entry.1 is :stuck(_))
}

test "an option that's left out has its default" with scenarios {
  expect_run("", Setup {
    order: Order { bags: 200, label: 50.0, max_wait: 20s },
    hoppers: 16,
    patience: Patience { limit: 400ms, good_enough: 0.1 },
    stuck_chance: 1,
    seed: 1,
  })
}

test "an option that's out of range is refused by name" with scenarios {
  (option, value) = each(
    ("--bags", "0"),
    ("--label", "0"),
    ("--label", "49.95"),
    ("--label", "100000.1"),
    ("--hoppers", "7"),
    ("--hoppers", "33"),
    ("--max-wait", "0s"),
    ("--stuck", "101"),
    ("--speed", "0"),
    ("--patience", "-1s"),
    ("--good-enough", "-0.1"),
    ("--max-over", "-0.1"),
    ("--max-over", "0.25"),
    ("--max-over", "1g"),
  )

  with_tool(() => {
    ran = run_command("{option} {value}")
    expect ran.exit_code == 2 and ran.stdout == "" and ran.stderr.contains(option)
  })
}

test "the belt is refused without an upper weight" with scenarios {
  with_tool(() => {
    ran = run_command("--send-back")
    expect ran.exit_code == 2 and ran.stdout == "" and ran.stderr.contains("--max-over")
  })
}

test "a trace comes before the report, and doesn't change it" with scenarios {
  with_tool(() => {
    traced = run_command("--bags 3 --trace").stdout
    expect traced.lines().count(event => event.ends_with(": good")) == 3
    expect traced.ends_with(": good\n{run_command("--bags 3").stdout}")
  })
}

test "the speed doesn't change the report" with scenarios {
  with_tool(() => {
    expect run_command("--bags 5 --speed 2") == run_command("--bags 5")
  })
}

// Giving up, signals and lost output. test/run.sh has the cases that need real files and pipes.

test "an order that can't be filled is reported, and is an error" with scenarios {
  with_tool(() => {
    ran = run_command("--hoppers 8 --max-wait 100ms")
    expect ran.exit_code == 1
    expect ran.stdout.starts_with("Order stalled: 0 of 200 bags of 50.0 g in 600.000 s\n")
    expect ran.stdout.ends_with("""
      Given away: 0.0 g
      Lost: 58,568.8 g (100.00% of all fed)
      Bag weights: none
      Good bags a minute: 0.0

      """)
    expect ran.stderr == "weigh: gave up, since no good bag was made in 600s\n"
  })
}

test "Ctrl-C stops the line, and reports what was made" with scenarios {
  with_tool(() => {
    process = start_command("--speed 1")
    expect process.wait_for_exit(5s) is none
    process.signal(:int)
    expect process.wait_for_exit(1s) == 130
    expect process.stdout().starts_with("Order interrupted: ")
  })
}

test "a reader that leaves before the report ends the program quietly" with scenarios {
  with_tool(() => {
    process = start_command("--bags 1")
    process.close_output()
    expect process.wait_for_exit(1m) == 141 and process.stderr() == ""
  })
}

test "a reader that leaves the trace ends the line quietly" with scenarios {
  with_tool(() => {
    process = start_command("--trace --speed 1")
    expect process.wait_for_exit(2s) is none
    process.close_output()
    expect process.wait_for_exit(2s) == 141 and process.stderr() == ""
  })
}

type Millis = Int where 0 <= it <= 4000
type Stop = none_sent | int | term | hup

test "whenever the reader leaves, the program ends quietly, with 141 or by its signal" (
  leaves_after: Millis,
  has_trace: Bool,
  stalls: Bool,
  stop: Stop,
) with scenarios {
  order = if stalls { "--hoppers 8 --max-wait 100ms --speed 100" } else { "--bags 10 --speed 1" }
  with_tool(() => {
    process = start_command(if has_trace { "{order} --trace" } else { order })
    expect process.wait_for_exit(100ms + Duration.from_ms(leaves_after)) is none
    match stop {
      :none_sent => {}
      :int => process.signal(:int)
      :term => process.signal(:term)
      :hup => process.signal(:hup)
    }

    process.close_output()
    code = match stop {
      :none_sent => 141
      :int => 130
      :term => 143
      :hup => 129
    }

    expect process.wait_for_exit(1m) == code and process.stderr() == ""
  })
}
