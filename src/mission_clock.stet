// Mission time, which the tasks of a playback share. It moves on only when all of them are waiting,
// so days can pass in a moment, and a slow disk or a busy machine can't change what happens.
import tasks
import ./mission { Seconds }

pub data Interrupted {}

// Tasks are numbered from 0. Of two alarms for the same time, the lower-numbered task's rings
// first.
type Alarm { time: Seconds, task: Size }

Alarm is Ordered

pub type Alarms { time: Seconds, pending: Heap<Alarm> = Heap(), awake: Set<Int> }

pub shared port MissionClock = Alarms {
  now,
  set_alarm,
  fall_asleep,
  is_awake,
  is_idle,
  next_time,
  ring,
}

const all_asleep = tasks.Notify.new()
const rung = tasks.Notify.new()

pub fn Alarms.new(task_count: Size, time: Seconds) -> Alarms {
  Alarms { time, awake: Set.of(List.filled_by(task_count, task => Int(task))) }
}

fn Alarms.now(self) -> Seconds { @time }

fn Alarms.set_alarm(edit self, task: Size, time: Seconds) {
  if time < @time { panic("an alarm is never set for the past") }
  @pending.push(Alarm { time, task }, (a, b) => a < b)
}

// A task also calls this when it ends, or time would wait for it forever.
fn Alarms.fall_asleep(edit self, task: Size) {
  @awake.swap_remove(task)
  if @is_idle() { all_asleep.wake_all() }
}

fn Alarms.is_awake(self, task: Size) -> Bool { @awake.has(task) }

fn Alarms.is_idle(self) -> Bool { @awake.is_empty() }

fn Alarms.next_time(self) -> Seconds? { @pending.peek()?.time }

fn Alarms.ring(edit self) {
  alarm = @pending.pop((a, b) => a < b) else panic("only keep_time rings, and it saw an alarm")
  @time = alarm.time
  @awake.add(alarm.task)
  rung.derive(alarm.task).wake_all()
}

// Waits for the task's next alarm, which another task may set.
pub fn wait_for_alarm(task: Size) {
  MissionClock.fall_asleep(task)
  if not rung.derive(task).wait_until(() => MissionClock.is_awake(task)) { fail Interrupted {} }
}

pub fn sleep_until(task: Size, time: Seconds) {
  MissionClock.set_alarm(task, time)
  wait_for_alarm(task)
}

// How many seconds of mission time pass in a real one.
pub type Speed = Int where it >= 1

// Rings the alarms in order, up to and including those at `end`. With no speed, it doesn't pause
// between them.
pub fn keep_time(speed: Speed?, end: Seconds) {
  (started, start_time) = (Clock.monotonic(), MissionClock.now())
  while all_asleep.wait_until(() => MissionClock.is_idle()) {
    alarm_time = MissionClock.next_time()
    next = min(alarm_time else end, end)
    elapsed = Duration.from_seconds(next - start_time)
    pause = speed.map(factor => started + elapsed / factor - Clock.monotonic())
    if tasks.sleep(pause else 0s) is not :woke { break }
    if alarm_time != next { return }
    MissionClock.ring()
  }

  fail Interrupted {}
}
