import tasks
import ./mission_clock { Alarms }
import ./packets
import ./samples { mission_with, period }
import ./spans { Span }

// Asks for two packets at time 0. For each frame that has come by `time`, says if it's intact.
fn heard_by(time: Seconds, simulation: Simulation = Simulation {}) -> List<Bool> {
  mission = Mission { ..mission_with([]), simulation }
  var heard = List<Bool>()
  with MissionClock = Alarms(2), Link = Space(mission) {
    tasks.cancel_when(
      () => {
        _ = tasks.all(
          () => {
            send(:play(Span(0, 2), period(1000, 10, 1), 0))
            mission_clock.sleep_until(1, time)
            while receive() is some(frame) { heard.push(packets.intact_packet(frame) is not none) }
            MissionClock.fall_asleep(1)
          },
          () => mission_clock.keep_time(none),
        )
      },
      () => fly(Spacecraft(mission)),
    )
  }

  heard
}

test "a frame is heard at the end of its slot, and no sooner" {
  expect heard_by(1009).is_empty()
  expect heard_by(1010) == [true]
  expect heard_by(1020) == [true, true]
}

test "commands and frames can be lost, and frames damaged" {
  expect heard_by(1100, Simulation { command_loss: 1.0 }).is_empty()
  expect heard_by(1100, Simulation { packet_loss: 1.0 }).is_empty()
  expect heard_by(1100, Simulation { packet_damage: 1.0 }) == [false, false]
}
