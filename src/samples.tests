// Small missions for the other tests.
import ./mission { Calibration, Mission, Observation, PacketCount, Period, Recorder, Seconds }
import ./spans { Span }

pub fn observation(
  name: Str,
  packets: Span,
  priority: i32 = 0,
  calibrations: [Calibration] = [],
) -> Observation {
  Observation { name, packets, priority, calibrations }
}

pub fn discarded(one: Observation) -> Observation { Observation { ..one, is_discarded: true } }

// Returns a period that lasts 100 seconds.
pub fn period(start: Seconds, capacity: PacketCount, commands: u32) -> Period {
  Period { start, end: start + 100, capacity, commands }
}

// The recorder has 95 packets in blocks of ten, and a round trip takes 1,000 seconds.
pub fn mission_with(observations: [Observation], periods: [Period] = []) -> Mission {
  var calibrations = List<Calibration>()
  for each_one in observations {
    for calibration in each_one.calibrations { calibrations.push_unique(calibration) }
  }

  recorder = Recorder { packets: 95, packets_per_block: 10, packet_bytes: 8 }
  Mission { light_time: 500, recorder, calibrations, observations, periods }
}
