// The simulated radio link. It delays everything by the light time, and loses or damages some of
// it.
import random
import ./history { History }
import ./mission { Mission, Seconds, Simulation }
import ./mission_clock { Interrupted, MissionClock }
import ./packets { intact_packet }
import ./spacecraft { Command, Spacecraft, Transmission }

pub const spacecraft_task = 0

data Uplink { command: Command, sent: Seconds }

pub type Space {
  light_time: Seconds,
  faults: Simulation,
  craft: Spacecraft,
  uplink: Deque<Uplink> = Deque(),
  downlink: Deque<Transmission> = Deque(),  // In order of time, since periods don't overlap.
}

pub shared port Link = Space { send_up, deliver_next, next_frame }

pub fn Space.new(mission: Mission) -> Space {
  Space { light_time: mission.light_time, faults: mission.simulation, craft: Spacecraft(mission) }
}

// Returns the link and the spacecraft as the earlier runs left them. Commands that are still on
// their way are delivered at once, since only their order and their slots decide what's heard, and
// when.
pub fn Space.resumed(mission: Mission, past: History, is_awaited: fn(u32) -> Bool) -> Space {
  var space = Space(mission), index = 0, unheard = List<Int>()
  for entry in past.entries {
    match entry.event {
      :run_began(_) | :run_ended => unheard.clear()
      :requested(_) => {
        for request in past.in_flight(index) else panic("this period's requests have left") {
          play = Command.play(request.packets, mission.periods[index], request.first_slot)
          _ = space.deliver(play, entry.time)
        }

        index += 1
      }
      :answered(_) => {}
      // An order also names the blocks of its run's earlier ones, which matters if those were lost.
      :period_ended(new_blocks) => {
        for span in new_blocks {
          for block in span.start..span.end { unheard.push(block) }
        }

        if space.deliver(:erase(copy unheard), entry.time) { unheard.clear() }
      }
    }
  }

  // Times are rounded to seconds, so an answer's first frames may have come in with the one before.
  // Those aren't heard twice, unless the plan has come to want them before their own answer is due.
  space.downlink.retain(transmission => {
    transmission.sent + mission.light_time > past.last_answer
      or intact_packet(transmission.frame) is some(packet) and is_awaited(packet.number)
  })

  space
}

// Returns when the command will arrive, unless it's lost.
fn Space.send_up(edit self, take command: Command, now: Seconds) -> Seconds {
  @uplink.push_back(Uplink { command, sent: now })
  now + @light_time
}

fn Space.deliver_next(edit self) {
  next = @uplink.pop_front() else panic("each of the spacecraft's alarms is for a command")
  _ = @deliver(next.command, next.sent)
}

// Returns false if the command is lost.
fn Space.deliver(edit self, command: Command, sent: Seconds) -> Bool {
  var luck = luck_of(command, sent, @faults.seed)
  if luck.chance(@faults.command_loss) { return false }
  transmissions = @craft.obey(command)
  for transmission in take transmissions { @send_down(transmission, edit luck) }
  true
}

// Each command has luck of its own, so its fate and its answer's can be worked out again without
// those of the earlier ones. No two commands share both a time and a place in the uplink.
fn luck_of(command: Command, sent: Seconds, seed: Int) -> random.Rng {
  place = match command {
    :erase(_) => 0
    :play(_, _, first_slot) => 1 + first_slot
  }

  var at_that_time = random.stream(seed, sent)
  random.stream(at_that_time.next(), place)
}

fn Space.send_down(edit self, take transmission: Transmission, edit luck: random.Rng) {
  if luck.chance(@faults.packet_loss) { return }
  if luck.chance(@faults.packet_damage) {
    position = luck.below(transmission.frame.size)
    transmission.frame[position] ^= u8(luck.between(1, 255))
  }

  @downlink.push_back(transmission)
}

fn Space.next_frame(edit self, now: Seconds) -> List<u8>? {
  if (try @downlink.first()).sent + @light_time > now { return none }
  @downlink.pop_front()?.frame
}

// Sends a command from the ground, which never learns whether it arrived.
pub fn send(take command: Command) {
  MissionClock.set_alarm(spacecraft_task, Link.send_up(command, MissionClock.now()))
}

// Returns the next frame that has reached the ground, without waiting for one.
pub fn receive() -> List<u8>? { Link.next_frame(MissionClock.now()) }

// The far end of the link, which obeys each command as it arrives, until it's canceled.
pub fn fly() {
  loop {
    mission_clock.wait_for_alarm(spacecraft_task) catch Interrupted(_) { return }
    Link.deliver_next()
  }
}
