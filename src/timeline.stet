// Simulated time for a fixed group of tasks. A task runs until it waits, and then the time jumps to
// whichever is due first. Ties go to the lower number, so a run doesn't depend on how fast or busy
// the computer is, and a seed always repeats it.
import tasks

const turn_given = tasks.Notify.new()

// This is about 31,000 years. `forever` won't do, since a very large order outlasts its 31.
pub const no_deadline = 1_000_000_000_000s

pub shared port Timeline = Alarms { now, next_due, advance, nudge, has_turn, end_turn }

pub type Alarms { time: Duration = 0s, due: List<Duration>, running: Size = 0 }
  // Time never passes a task that's due, and never runs backward.
  claim every alarm in @due { alarm >= @time }
  claim every method { @time >= old @time }

// All of the tasks are due at once, and task 0 goes first.
pub fn Alarms.new(task_count: Size) -> Alarms { Alarms { due: List.filled(task_count, 0s) } }

fn Alarms.now(self) -> Duration { @time }

fn Alarms.next_due(self) -> Duration { @due.min() else panic("the running task has an alarm") }

// Moves the time on to `until`, or as near as it can get without passing a task that's due.
fn Alarms.advance(edit self, until: Duration) { @time = until.clamp(@time, @next_due()) }

// Ends the task's `wait` now. The caller keeps its turn.
fn Alarms.nudge(edit self, task: Size) { @due[task] = @time }

fn Alarms.has_turn(self, task: Size) -> Bool { @running == task }

fn Alarms.end_turn(edit self, until: Duration) {
  @due[@running] = max(until, @time)
  @running = @due.find_min_by(due => due) else panic("the running task has an alarm")
  if @due[@running] >= no_deadline { panic("every task is waiting for another") }
  turn_given.derive(@running).wake_all()
}

// The run was canceled, or another task ended it.
pub data Stopped {}

// This many simulated seconds pass in each real one.
pub type Speed = Int where it >= 1

// One task's place in the timeline.
pub type Turn { task: Size, speed: Speed?, started: MonotonicTime }

// Runs `work` in `task_count` tasks, which has to be the number that the Alarms were made for. The
// first task to return or fail stops the others. With no speed, they run as fast as they can.
pub fn run<E>(task_count: Size, speed: Speed?, work: concurrent fn(Size, Turn) fails Stopped | E) {
  started = Clock.monotonic()
  tasks.each_index(task_count, task => {
    turn = Turn { task, speed, started }
    {
      turn.come()
      work(task, turn)
    } catch Stopped(_) {}

    tasks.cancel_siblings()
  })
}

// Waits until the time is `deadline`, which may be `no_deadline`, or until this task is nudged.
pub fn Turn.wait(self, deadline: Duration) {
  Timeline.end_turn(deadline)
  @come()
}

// Waits for all of `duration`, even if this task is nudged.
pub fn Turn.sleep(self, duration: Duration) {
  claim if succeeds {
    Timeline.now.calls[0].result is some(start)
      and last Timeline.now returned end
      and end >= start + duration
  }

  deadline = Timeline.now() + duration
  while Timeline.now() < deadline { @wait(deadline) }
}

fn Turn.come(self) {
  has_come = turn_given.derive(@task).wait_until(() => Timeline.has_turn(@task))

  // A task that gets one turn after another never really waits, so it has to look for a cancel.
  if not has_come or not tasks.yield_now() { fail Stopped {} }

  due = Timeline.next_due()
  if @speed is some(speed) {
    ahead = @started + due / speed - Clock.monotonic()
    if ahead > 0s and tasks.sleep(ahead) is not :woke {
      // Only the part of the wait that really went by counts.
      Timeline.advance((Clock.monotonic() - @started) * speed)
      fail Stopped {}
    }
  }

  Timeline.advance(due)
}
