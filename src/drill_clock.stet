// Simulated time for concurrent workers. It stands still while any worker is busy, and then jumps
// to the next alarm, so a drill of hours takes moments and its times are exact.
import tasks
import ./plan { Elapsed }

const became_idle = tasks.Notify.new()
const alarm_bells = tasks.Notify.new()

pub shared port DrillClock = Timekeeper { now, is_idle, enlist, leave, set_alarm, advance }

pub type Timekeeper { time: Duration, busy_workers: Size, alarms: Heap<Duration> }

pub fn Timekeeper.new() -> Timekeeper { Timekeeper { time: 0s, busy_workers: 0, alarms: Heap() } }

// The time since the earthquake.
pub fn Timekeeper.now(self) -> Duration { @time }

pub fn Timekeeper.is_idle(self) -> Bool { @busy_workers == 0 }

// Call this before starting a worker's task, or time could move on before the task first runs.
pub fn Timekeeper.enlist(edit self) { @busy_workers += 1 }

pub fn Timekeeper.leave(edit self) {
  @busy_workers -= 1
  if @is_idle() { became_idle.wake_all() }
}

// Returns when the alarm will ring. The worker doesn't count as busy until then.
pub fn Timekeeper.set_alarm(edit self, length: Elapsed) -> Duration {
  @alarms.push(@time + length, is_earlier)
  @leave()
  @time + length
}

// Moves on to the next alarm, and wakes every worker that set it. Returns false if there's none.
pub fn Timekeeper.advance(edit self) -> Bool {
  if not @is_idle() { panic("time can't pass while a worker is busy") }
  @time = @alarms.peek() else return false
  while @alarms.peek() == @time {
    _ = @alarms.pop(is_earlier)
    @busy_workers += 1
  }

  bell(@time).wake_all()
  true
}

fn is_earlier(a: Duration, b: Duration) -> Bool { a < b }

fn bell(at: Duration) -> tasks.Notify { alarm_bells.derive(at.micros()) }

// Even a worker that panics has to leave, or the clock would wait for it forever.
unique type Shift {} cleanup DrillClock.leave()

// Runs the whole of an enlisted worker's work.
pub fn as_worker<E>(work: fn() fails E) {
  _shift = Shift {}
  work()
}

// Lets simulated time pass for a worker. It fails if the task is canceled.
pub fn sleep(length: Elapsed) {
  if length == 0s { return }
  due = DrillClock.set_alarm(length)
  if not bell(due).wait_until(forever, () => DrillClock.now() >= due) {
    DrillClock.enlist()  // It's awake again, and has yet to leave.
    fail NoAnswer {}
  }
}

// Waits until every worker is asleep or done. It fails if the task is canceled.
pub fn wait_until_idle() {
  if not became_idle.wait_until(forever, () => DrillClock.is_idle()) { fail NoAnswer {} }
}
