// Runs a task for each listening period, beside the spacecraft's. A period's task lasts from its
// uplink, a round trip before it starts, to its end, so several are under way at once.
import io
import tasks
import ./archive { Archive }
import ./ground { Ground }
import ./link { Link, Space }
import ./mission { Mission, Seconds, time_text }
import ./mission_clock { Alarms, MissionClock, Speed, keep_time, sleep_until }
import ./packets { Packet, intact_packet }
import ./spans { runs_text }

pub data Playback {
  mission: Mission,
  archive: Archive,
  until: Seconds? = none,
  speed: Speed?,
  shows_timeline: Bool,
}

// Returns where the playback will stand, if nothing cuts this run short.
pub fn Playback.stop_time(self) -> Seconds { min(@until else @mission.end(), @mission.end()) }

data TimeIsUp {}

pub fn Playback.run(self) {
  period_count = @mission.periods.size
  with MissionClock = Alarms(period_count + 1), Link = Space(@mission) {
    _ = tasks.all(
      () => {
        keep_time(@speed, @stop_time())
        fail TimeIsUp {}  // This cancels the tasks that are left, which are all asleep.
      },
      () => tasks.each_index(period_count, index => @run_period(index)),
      () => link.fly(),
    ) catch TimeIsUp(_) {}
  }
}

fn Playback.run_period(self, index: Size) {
  // The period's requests are booked once, at the clock's time.
  claim Ground.book.calls.size <= 1
  claim before Ground.book(booked_index, now) {
    booked_index == index and last MissionClock.now returned now
  }

  // The nth command is the nth request, with its own period and slots, and it leaves before the
  // task next sleeps. Any command after those erases the blocks just found erasable.
  claim before Link.send_up(command, _) {
    last Ground.book returned booked and match command {
      :play(asked, period, slot) => booked.get(Link.send_up.calls.size) is some(request)
        and request.packets == asked
        and request.first_slot == slot
        and @mission.periods.get(index) == period
        and sleep_until.calls.size == 1
      :erase(ordered) => Link.send_up.calls.size == booked.size
        and last Ground.erasable_blocks returned erasable
        and erasable == ordered
    }
  }

  // No request is left unsent.
  claim if succeeds {
    last Ground.book returned booked and Link.send_up.calls.size >= booked.size
  }

  period = @mission.periods[index]
  task = link.spacecraft_task + 1 + index

  sleep_until(task, @mission.uplink_time(period))
  requests = Ground.book(index, MissionClock.now())
  for request in requests {
    link.send(:play(request.packets, period, request.first_slot))
    @report(index, "requested {request.packets}, due {time_text(request.due)}")
  }

  for request in requests {
    sleep_until(task, request.due)
    @archive_arrivals(index)
  }

  // The order repeats the earlier ones, in case they were lost.
  sleep_until(task, period.end)
  blocks = Ground.erasable_blocks()
  if not blocks.is_empty() {
    link.send(:erase(blocks))
    @report(index, "ordered erasure of blocks {runs_text(blocks)}")
  }

  MissionClock.fall_asleep(task)
}

spec fn has_arrived(packet: Packet) -> Bool {
  (any link.receive returned some(frame) { intact_packet(frame) == packet })
    and Ground.is_missing(packet.number) returned true
}

fn Playback.archive_arrivals(self, index: Size) {
  // Only what arrived intact, and was still missing, is stored.
  claim before Archive.store(archive, stored) {
    identical(archive, @archive) and every packet in stored { has_arrived(packet) }
  }

  // Packets count as archived only once they're stored.
  claim before Ground.mark_archived(marked) {
    last Archive.store(_, stored) returned _ and stored == marked
  }

  var batch = List<Packet>(), damaged = 0, unneeded = 0
  while link.receive() is some(frame) {
    match intact_packet(frame) {
      some(packet) if Ground.is_missing(packet.number) => batch.push(packet)
      some(_) => unneeded += 1
      none => damaged += 1
    }
  }

  if not batch.is_empty() {
    @archive.store(batch)
    Ground.mark_archived(batch)
  }

  numbers = runs_text(batch.map(packet => Int(packet.number)))
  @report(index, "archived {numbers} ({damaged} damaged, {unneeded} not needed)")
}

fn Playback.report(self, index: Size, event: Str) {
  if not @shows_timeline { return }
  io.write_stdout("{time_text(MissionClock.now()).pad_start(10)}  period {index + 1}  {event}\n")
}
