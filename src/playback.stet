// Runs a task for each listening period, beside the spacecraft's. A period's task lasts from its
// uplink, a round trip before it starts, to its end, so several are under way at once.
import tasks
import ./archive { Archive }
import ./ground { Ground }
import ./link { Link, Space }
import ./mission { Mission }
import ./mission_clock { Alarms, MissionClock, Speed, keep_time, sleep_until }
import ./packets { Packet, intact_packet }
import ./spacecraft { Spacecraft }

pub data Playback { mission: Mission, archive: Archive, speed: Speed? }

pub fn Playback.run(self) {
  period_count = @mission.periods.size
  with MissionClock = Alarms(period_count + 1), Link = Space(@mission) {
    _ = tasks.cancel_when(
      () => tasks.all(
        () => keep_time(@speed),
        () => tasks.each_index(period_count, index => @run_period(index)),
      ),
      () => link.fly(Spacecraft(@mission)),
    )
  }
}

fn Playback.run_period(self, index: Size) {
  period = @mission.periods[index]
  task = link.spacecraft_task + 1 + index

  sleep_until(task, @mission.uplink_time(period))
  requests = Ground.plan(index).map(range => {
    request = Ground.book(index, range, MissionClock.now())
    link.send(:play(request.packets, period, request.first_slot))
    request
  })

  for request in requests {
    sleep_until(task, request.due)
    @archive_arrivals()
  }

  // The order repeats the earlier ones, in case they were lost.
  sleep_until(task, period.end)
  blocks = Ground.erasable_blocks()
  if not blocks.is_empty() { link.send(:erase(blocks)) }

  MissionClock.fall_asleep(task)
}

fn Playback.archive_arrivals(self) {
  var batch = List<Packet>()
  while link.receive() is some(frame) {
    if intact_packet(frame) is some(packet) and Ground.is_missing(packet.number) {
      batch.push(packet)
    }
  }

  if batch.is_empty() { return }
  @archive.store(batch)
  Ground.mark_archived(batch)
}
