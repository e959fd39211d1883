import tasks
import ./mission_clock { Alarms }
import ./packets
import ./samples { mission_with, period }
import ./spans { Span }

// Asks for two packets at time 0. For each frame that has come by `time`, says if it's intact.
fn heard_by(time: Seconds, simulation: Simulation = Simulation {}) -> List<Bool> {
  mission = Mission { ..mission_with([]), simulation }
  var heard = List<Bool>()
  with MissionClock = Alarms(2, 0), Link = Space(mission) {
    tasks.cancel_when(
      () => {
        _ = tasks.all(
          () => {
            send(:play(Span(0, 2), period(1000, 10, 1), 0))
            mission_clock.sleep_until(1, time)
            while receive() is some(frame) { heard.push(packets.intact_packet(frame) is not none) }
            MissionClock.fall_asleep(1)
          },
          () => mission_clock.keep_time(none, time),
        )
      },
      () => fly(),
    )
  }

  heard
}

test "a frame is heard at the end of its slot, and no sooner" {
  expect heard_by(1009).is_empty()
  expect heard_by(1010) == [true]
  expect heard_by(1020) == [true, true]
}

test "commands and frames can be lost, and frames damaged" {
  expect heard_by(1100, Simulation { command_loss: 1.0 }).is_empty()
  expect heard_by(1100, Simulation { packet_loss: 1.0 }).is_empty()
  expect heard_by(1100, Simulation { packet_damage: 1.0 }) == [false, false]
}

fn stormy_space(seed: Int) -> Space {
  simulation = Simulation { seed, command_loss: 0.5, packet_loss: 0.3, packet_damage: 0.3 }
  Space(Mission { ..mission_with([]), simulation })
}

test "an answer's losses don't depend on the commands before it" (seed: Int) {
  var alone = stormy_space(seed), second = stormy_space(seed)
  _ = second.deliver(:play(Span(0, 20), period(1000, 40, 2), 0), 0)
  second.downlink.clear()

  play = Command.play(Span(30, 50), period(1000, 40, 2), 20)
  _ = alone.deliver(play, 0)
  _ = second.deliver(play, 0)
  expect alone.downlink == second.downlink
}

test "commands that share a time, or a slot, don't share their luck" {
  var together = stormy_space(1), apart = stormy_space(1)
  for n in 0..1000 {
    _ = together.deliver(:play(Span(0, 1), period(2000, 1000, 1000), n), 0)
    _ = apart.deliver(:play(Span(0, 1), period(2000, 1000, 1000), 0), n)
  }

  expect 300 < together.downlink.size < 400 and 300 < apart.downlink.size < 400
}
