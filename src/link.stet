// The simulated radio link. It delays everything by the light time, and loses or damages some of
// it.
import random
import ./mission { Mission, Seconds, Simulation }
import ./mission_clock { Interrupted, MissionClock }
import ./spacecraft { Command, Spacecraft, Transmission }

pub const spacecraft_task = 0

pub type Space {
  light_time: Seconds,
  faults: Simulation,
  luck: random.Rng,
  uplink: Deque<Command> = Deque(),
  downlink: Deque<Transmission> = Deque(),  // In order of time, since periods don't overlap.
}

pub shared port Link = Space { send_up, next_command, send_down, next_frame }

pub fn Space.new(mission: Mission) -> Space {
  faults = mission.simulation
  Space { light_time: mission.light_time, faults, luck: random.new(faults.seed) }
}

// Returns when the command will arrive, or none if it's lost.
fn Space.send_up(edit self, take command: Command, now: Seconds) -> Seconds? {
  if @luck.chance(@faults.command_loss) { return none }
  @uplink.push_back(command)
  now + @light_time
}

fn Space.next_command(edit self) -> Command? { @uplink.pop_front() }

fn Space.send_down(edit self, take transmission: Transmission) {
  if @luck.chance(@faults.packet_loss) { return }
  if @luck.chance(@faults.packet_damage) {
    position = @luck.below(transmission.frame.size)
    transmission.frame[position] ^= u8(@luck.between(1, 255))
  }

  @downlink.push_back(transmission)
}

fn Space.next_frame(edit self, now: Seconds) -> List<u8>? {
  if (try @downlink.first()).sent + @light_time > now { return none }
  @downlink.pop_front()?.frame
}

// Sends a command from the ground, which never learns whether it arrived.
pub fn send(take command: Command) {
  if Link.send_up(command, MissionClock.now()) is some(arrival) {
    MissionClock.set_alarm(spacecraft_task, arrival)
  }
}

// Returns the next frame that has reached the ground, without waiting for one.
pub fn receive() -> List<u8>? { Link.next_frame(MissionClock.now()) }

// The far end of the link, which obeys each command as it arrives, until it's canceled.
pub fn fly(take craft: Spacecraft) {
  loop {
    mission_clock.wait_for_alarm(spacecraft_task) catch Interrupted(_) { return }
    command = Link.next_command() else panic("each of the spacecraft's alarms is for a command")
    transmissions = craft.obey(command)
    for transmission in take transmissions { Link.send_down(transmission) }
  }
}
