// Runs a task for each listening period, beside the spacecraft's. A period's task lasts from its
// uplink, a round trip before it starts, to its end, so several are under way at once.
import io
import tasks
import ./archive { Archive }
import ./ground { Ground }
import ./link { Link, Space }
import ./mission { Mission, time_text }
import ./mission_clock { Alarms, MissionClock, Speed, keep_time, sleep_until }
import ./packets { Packet, intact_packet }
import ./spacecraft { Spacecraft }
import ./spans { runs_text }

pub data Playback { mission: Mission, archive: Archive, speed: Speed?, shows_timeline: Bool }

pub fn Playback.run(self) {
  period_count = @mission.periods.size
  with MissionClock = Alarms(period_count + 1), Link = Space(@mission) {
    _ = tasks.cancel_when(
      () => tasks.all(
        () => keep_time(@speed),
        () => tasks.each_index(period_count, index => @run_period(index)),
      ),
      () => link.fly(Spacecraft(@mission)),
    )
  }
}

fn Playback.run_period(self, index: Size) {
  // Every command is the request that was just booked, or erases the blocks just found erasable.
  claim before Link.send_up(command, _) {
    match command {
      :play(asked, _, slot) =>
        last Ground.book returned booked and booked.packets == asked and booked.first_slot == slot
      :erase(ordered) => last Ground.erasable_blocks returned erasable and erasable == ordered
    }
  }

  period = @mission.periods[index]
  task = link.spacecraft_task + 1 + index

  sleep_until(task, @mission.uplink_time(period))
  requests = Ground.plan(index).map(range => {
    request = Ground.book(index, range, MissionClock.now())
    link.send(:play(request.packets, period, request.first_slot))
    @report(index, "requested {request.packets}, due {time_text(request.due)}")
    request
  })

  for request in requests {
    sleep_until(task, request.due)
    @archive_arrivals(index)
  }

  // The order repeats the earlier ones, in case they were lost.
  sleep_until(task, period.end)
  blocks = Ground.erasable_blocks()
  if not blocks.is_empty() {
    link.send(:erase(blocks))
    @report(index, "ordered erasure of blocks {runs_text(blocks)}")
  }

  MissionClock.fall_asleep(task)
}

spec fn has_arrived(packet: Packet) -> Bool {
  (any link.receive returned some(frame) { intact_packet(frame) == packet })
    and Ground.is_missing(packet.number) returned true
}

fn Playback.archive_arrivals(self, index: Size) {
  // Only what arrived intact, and was still missing, is stored.
  claim before Archive.store(archive, stored) {
    identical(archive, @archive) and every packet in stored { has_arrived(packet) }
  }

  // Packets count as archived only once they're stored.
  claim before Ground.mark_archived(marked) {
    last Archive.store(_, stored) returned _ and stored == marked
  }

  var batch = List<Packet>(), damaged = 0, unneeded = 0
  while link.receive() is some(frame) {
    match intact_packet(frame) {
      some(packet) if Ground.is_missing(packet.number) => batch.push(packet)
      some(_) => unneeded += 1
      none => damaged += 1
    }
  }

  if not batch.is_empty() {
    @archive.store(batch)
    Ground.mark_archived(batch)
  }

  numbers = runs_text(batch.map(packet => Int(packet.number)))
  @report(index, "archived {numbers} ({damaged} damaged, {unneeded} not needed)")
}

fn Playback.report(self, index: Size, event: Str) {
  if not @shows_timeline { return }
  io.write_stdout("{time_text(MissionClock.now()).pad_start(10)}  period {index + 1}  {event}\n")
}
