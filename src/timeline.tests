import sim

shared port Diary = Entries { add, all }

type Entries { lines: List<Text> = [] }

fn Entries.add(edit self, line: Str) { @lines.push(line) }

fn Entries.all(self) -> List<Text> { @lines }

with Diary = Entries {}, Timeline = Alarms.new(3)

fn note(task: Size) { Diary.add("{task} at {Timeline.now().ms()}") }

test "sleeps overlap, and end in the same order however the tasks are scheduled" {
  periods = [500ms, 200ms, 300ms]
  simulate(only: [], () => run(3, none, (task, turn) => {
    for _ in 0..3 {
      turn.sleep(periods[task])
      note(task)
    }
  }))

  // Task 1 wins the tie at 600 ms, and returns.
  expect Diary.all() == ["1 at 200", "2 at 300", "1 at 400", "0 at 500", "1 at 600"]
}

test "a nudge ends a wait, but not a sleep" {
  run(3, none, (task, turn) => {
    if task == 0 {
      turn.sleep(100ms)
      Timeline.nudge(1)
      Timeline.nudge(2)
    } else {
      if task == 1 { turn.wait(no_deadline) } else { turn.sleep(1s) }
      note(task)
    }

    turn.sleep(2s)
  })

  expect Diary.all() == ["1 at 100", "2 at 1000"]
}

test "a run can last for centuries" {
  century = 24h * 36_525
  run(3, none, (task, turn) => turn.sleep(century * (task + 2)))
  expect Timeline.now() == century * 2
}

test "a speed ties simulated time to the real clock" {
  sim.set_max_delay(0ms)
  started = Clock.monotonic()
  run(3, 20, (_, turn) => for _ in 0..6 { turn.sleep(10s) })
  expect Timeline.now() == 1m and Clock.monotonic() - started == 3s
}
