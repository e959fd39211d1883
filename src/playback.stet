// Runs a task for each listening period, beside the spacecraft's. A period's task lasts from its
// uplink, a round trip before it starts, to its end, so several are under way at once.
import io
import tasks
import ./archive { Archive }
import ./ground { Ground, Snapshot }
import ./history { History }
import ./journal { Entry, Event }
import ./ledger { Request }
import ./link { Link, Space }
import ./mission { Mission, Seconds, time_text }
import ./mission_clock { Alarms, Interrupted, MissionClock, Speed, keep_time, sleep_until }
import ./packets { Packet, intact_packet }
import ./planner { Plan }
import ./spans { Span, covers, runs, runs_text }

pub data Playback {
  mission: read Mission,
  archive: Archive,
  past: read History,
  until: Seconds? = none,
  speed: Speed?,
  shows_timeline: Bool,
}

// Returns where the playback will stand, if nothing cuts this run short.
pub fn Playback.stop_time(self) -> Seconds {
  end = max(@mission.end(), @past.time())  // The periods after a pause may have been removed.
  min(@until else end, end)
}

data TimeIsUp {}

pub fn Playback.run(self) {
  period_count = @mission.periods.size
  space = Space.resumed(@mission, @past, number => Ground.is_awaited(number))
  with MissionClock = Alarms(period_count + 1, @past.time()), Link = take space {
    _ = tasks.all(
      () => {
        keep_time(@speed, @stop_time())
        fail TimeIsUp {}  // This cancels the tasks that are left, which are all asleep.
      },
      () => tasks.each_index(period_count, index => @run_period(index)),
      () => link.fly(),
    ) catch TimeIsUp(_) {}
  }

  @archive.record(Entry { time: @stop_time(), event: :run_ended })
}

// A signal interrupts a plan, but no other step, so that what the journal has, the timeline has
// too.
fn Playback.run_period(self, index: Size) {
  // The period's requests leave in just one of the playback's runs.
  spec was_sent = index < @past.requests.size
  claim Playback.send_requests.calls.size <= 1 and Playback.end_period.calls.size <= 1
  claim before Playback.send_requests(_, sent) { sent.index == index and not was_sent }
  claim before Playback.send_requests(_, _) { sleep_until.calls.size == 1 }
  claim before Playback.send_requests(_, sent) {
    last plan(index) returned planned and planned == sent
  }

  claim before Playback.end_period(_, _) { was_sent or Playback.send_requests returned _ }
  claim if succeeds { was_sent or Playback.send_requests returned _ }

  period = @mission.periods[index]
  task = link.spacecraft_task + 1 + index

  in_flight = if @past.in_flight(index) is some(sent_earlier) {
    sent_earlier
  } else {
    sleep_until(task, @mission.uplink_time(period))
    planned = plan(index)
    as_cleanup(() => @send_requests(planned))
  }

  for due_together in in_flight.chunks_by(request => request.due) {
    sleep_until(task, due_together[0].due)
    as_cleanup(() => @archive_arrivals(index, due_together.size))
  }

  if index >= @past.ended_periods {
    sleep_until(task, period.end)
    as_cleanup(() => @end_period(index))
  }

  MissionClock.fall_asleep(task)
}

// A plan can take minutes, so it's made in time slices, between which a signal can stop it. Mission
// time stands still meanwhile, so the snapshot stays true.
fn plan(index: Size) -> Plan {
  claim before Snapshot.plan(snapshot, planned_index, now) {
    planned_index == index
      and last MissionClock.now returned now
      and last Ground.snapshot returned latest
      and identical(latest, snapshot)
  }

  claim if succeeds {
    any Snapshot.plan(_, _, _) returned planned { planned == result }
  }

  (snapshot, now) = (Ground.snapshot(), MissionClock.now())
  tasks.isolated_yielding(tasks.Limits {}, forever, () => snapshot.plan(index, now)) catch stop {
    if stop.reason is :canceled | :shutdown { fail Interrupted {} }
    panic("the planner was stopped: {stop}")
  }
}

fn Playback.send_requests(self, planned: Plan) -> List<Request> {
  // The period's requests are booked once, at the clock's time.
  claim Ground.book.calls.size <= 1
  claim before Ground.book(booked, now) { booked == planned and last MissionClock.now returned now }

  // The nth command is the nth request, with its own period and slots, and it leaves before the
  // task next sleeps.
  claim never uses sleep_until
  claim before Link.send_up(command, _) {
    last Ground.book returned booked
      and booked.get(Link.send_up.calls.size) is some(request)
      and command is :play(asked, period, slot)
      and request.packets == asked
      and request.first_slot == slot
      and @mission.periods.get(planned.index) == period
  }

  // No request leaves until the journal has it.
  claim before Link.send_up(_, _) {
    last Ground.book returned booked
      and last Archive.record(_, entry) returned _
      and entry.event is :requested(recorded)
      and recorded == booked
  }

  claim before Link.send_up(_, _) { is_checked_since_recording() }

  // No request is left unsent.
  claim if succeeds {
    last Ground.book returned booked and Link.send_up.calls.size == booked.size and result == booked
  }

  index = planned.index
  requests = Ground.book(planned, MissionClock.now())
  @record(:requested(requests))
  @archive.check_files()
  for request in requests {
    link.send(:play(request.packets, @mission.periods[index], request.first_slot))
  }

  // Printing may wait, so it doesn't come between the check and a request.
  for request in requests {
    @report(index, "requested {request.packets}, due {time_text(request.due)}")
  }

  requests
}

// The order repeats the earlier ones, in case they were lost.
fn Playback.end_period(self, index: Size) {
  // The only command erases the blocks just found erasable.
  claim Link.send_up.calls.size <= 1
  claim before Link.send_up(command, _) {
    command is :erase(ordered)
      and last Ground.erasable_blocks returned erasable
      and erasable == ordered
  }

  // It doesn't leave until the journal has the blocks that it adds.
  claim before Link.send_up(command, _) {
    command is :erase(ordered)
      and last Ground.note_order(noted) returned added
      and noted == ordered
      and last Archive.record(_, entry) returned _
      and entry.event is :period_ended(recorded)
      and recorded == added
  }

  claim before Link.send_up(_, _) { is_checked_since_recording() }

  blocks = Ground.erasable_blocks()
  @record(:period_ended(Ground.note_order(blocks)))
  if not blocks.is_empty() {
    @archive.check_files()
    link.send(:erase(blocks))
    @report(index, "ordered erasure of blocks {runs_text(runs(blocks))}")
  }
}

// Both files have passed their checks, and nothing has been recorded or printed since. Recording
// waits for the disk, and a file may be tampered with meanwhile.
spec fn is_checked_since_recording() -> Bool {
  Playback.report never called
    and after Archive.record(_, _) returned _ { Archive.check_files returned _ }
}

spec fn has_arrived(packet: Packet) -> Bool {
  (any link.receive returned some(frame) { intact_packet(frame) == packet })
    and Ground.is_awaited(packet.number) returned true
}

spec fn lists(entry: Entry, batch: [Packet]) -> Bool {
  entry.event is :answered(archived) and every number: Int {
    covers(archived, number) == any packet in batch { packet.number == number }
  }
}

// Answers that are due in the same second come in together, and the first is credited with it all.
fn Playback.archive_arrivals(self, index: Size, answer_count: Size) {
  // Only what arrived intact, and was still awaited, is stored.
  claim before Archive.store(archive, stored) {
    identical(archive, @archive) and every packet in stored { has_arrived(packet) }
  }

  // Packets count as archived only once they're stored, and then entered in the journal.
  claim before Archive.record(_, entry) {
    lists(entry, []) or last Archive.store(_, stored) returned _ and lists(entry, stored)
  }

  claim before Ground.mark_archived(marked) {
    marked.is_empty() or last Archive.store(_, stored) returned _ and stored == marked
  }

  claim before Ground.mark_archived(marked) {
    last Archive.record(_, entry) returned _ and lists(entry, marked)
  }

  var batch = List<Packet>(), damaged = 0, unneeded = 0
  while link.receive() is some(frame) {
    match intact_packet(frame) {
      some(packet) if Ground.is_awaited(packet.number) => batch.push(packet)
      some(_) => unneeded += 1
      none => damaged += 1
    }
  }

  archived = runs(batch.map(packet => Int(packet.number)))
  if not batch.is_empty() { @archive.store(batch) }
  @record(:answered(archived))
  Ground.mark_archived(batch)
  @report(index, "archived {runs_text(archived)} ({damaged} damaged, {unneeded} not needed)")
  for _ in 1..answer_count { @report(index, "archived none (0 damaged, 0 not needed)") }
}

fn Playback.record(self, take event: Event) {
  @archive.record(Entry { time: MissionClock.now(), event })
}

fn Playback.report(self, index: Size, event: Str) {
  if not @shows_timeline { return }
  io.write_stdout("{time_text(MissionClock.now()).pad_start(10)}  period {index + 1}  {event}\n")
}
