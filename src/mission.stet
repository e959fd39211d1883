// What a playback is given: the recorder's contents, the listening periods and the link's quality.
import ./spans { Span, max_packets }

// Mission time, which counts from the start of the playback. This range holds any Duration.
pub type Seconds = Int where 0 <= it <= 1 << 41

pub type PacketCount = Int where 1 <= it <= max_packets
pub type PacketBytes = Int where 1 <= it <= 65_536  // The most that a CCSDS space packet holds.
pub type Chance = F64 where 0.0 <= it <= 1.0

pub data Recorder {
  packets: PacketCount,
  packets_per_block: PacketCount,
  packet_bytes: PacketBytes = 256,
}

pub data Calibration { name: Text, packets: Span }

pub data Observation {
  name: Text,
  packets: Span,
  priority: i32,
  calibrations: List<Calibration>,
  is_discarded: Bool = false,
}

// A time when the ground listens. It's divided evenly into `capacity` slots of one packet each,
// which at most `commands` requests may fill.
pub data Period { start: Seconds, end: Seconds, capacity: PacketCount, commands: u32 }
  where start < end

// Returns when the period's first `slots` packets have all reached the ground.
pub fn Period.time_after(self, slots: Int) -> Seconds {
  require 0 <= slots <= @capacity
  claim @start <= result <= @end
  claim (result - @start) * @capacity >= (@end - @start) * slots

  @start + Int((i128(@end - @start) * slots + @capacity - 1) / @capacity)
}

// Returns how many of the period's packets have reached the ground by `time`.
pub fn Period.slots_by(self, time: Seconds) -> Int {
  Int(i128(time.clamp(@start, @end) - @start) * @capacity / (@end - @start))
}

pub data Simulation {
  seed: Int = 0,
  command_loss: Chance = 0.0,
  packet_loss: Chance = 0.0,
  packet_damage: Chance = 0.0,
}

pub data Mission {
  light_time: Seconds,  // One way.
  recorder: Recorder,
  calibrations: List<Calibration> = [],
  observations: List<Observation>,
  periods: List<Period>,
  simulation: Simulation = Simulation {},
}

// Claims use this in place of `round_trip`, so that a slip in the code can't change them too.
pub spec fn earliest_answer(sent: Int, light_time: Int) -> Int { sent + light_time + light_time }

// Returns how long it takes for a command to reach the spacecraft, and its answer to come back.
pub fn round_trip(light_time: Seconds) -> Int { 2 * light_time }

// Returns the last time at which requests can leave and still be answered as the period starts.
pub fn Mission.uplink_time(self, period: Period) -> Seconds {
  period.start - round_trip(@light_time)
}

pub fn Mission.end(self) -> Seconds { @periods.last()?.end else 0 }

// Writes a time as a mission file would, such as 4h30m00s.
pub fn time_text(time: Seconds) -> Text {
  "{time / 3600}h{(time / 60 % 60).zero_pad(2)}m{(time % 60).zero_pad(2)}s"
}

expect time_text(100 * 3600 + 5 * 60 + 9) == "100h05m09s"
