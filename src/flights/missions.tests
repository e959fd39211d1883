// Makes missions from generated values.
import random
import /src/mission { Calibration, Chance, Mission, Observation, Period, Simulation }
import /src/samples { mission_with, observation, period }
import /src/spans { Span }

pub type Position = Int where 0 <= it < 95
pub type Few = Int where 0 <= it <= 3
pub type Capacity = Int where 1 <= it <= 150

// A round trip takes 1,000 seconds, so periods may or may not hear how the one before went.
pub table Pause | seconds: Int {
  zero          | 0
  short         | 300
  tight         | 950
  exact         | 1000
  long          | 5000
}

pub table Weather | chance: Chance {
  clear           | 0.0
  noisy           | 0.1
  stormy          | 0.4
}

pub data Drawn { a: Position, b: Position, priority: Few, calibrations: Few }
pub data Pass { pause: Pause, capacity: Capacity, commands: Few }

pub const calibrations: List<Calibration> = [
  Calibration { name: "dark", packets: Span(0, 3) },
  Calibration { name: "flat", packets: Span(48, 52) },
  Calibration { name: "lamp", packets: Span(94, 95) },
]

pub fn observations_of(drawn: [Drawn]) -> List<Observation> {
  drawn.map(one => {
    span = Span(min(one.a, one.b), max(one.a, one.b) + 1)
    observation("{span}", span, i32(one.priority), calibrations[..one.calibrations])
  })
}

pub fn periods_of(passes: [Pass]) -> List<Period> {
  var periods = List<Period>()
  for pass in passes {
    start = (periods.last()?.end else 1000) + pass.pause.seconds
    periods.push(period(start, pass.capacity, u32(pass.commands)))
  }

  periods
}

pub fn faults(seed: Int, weather: Weather) -> Simulation {
  chance = weather.chance
  Simulation { seed, command_loss: chance, packet_loss: chance, packet_damage: chance }
}

// Generated lists are mostly short, and generated periods roomy, which leaves little to choose.
pub fn crowded_mission(seed: Int, weather: Weather) -> Mission {
  var luck = random.new(seed)
  drawn = List.filled_by(6, _ => {
    a = luck.below(70)
    Drawn { a, b: a + luck.below(25), priority: luck.below(4), calibrations: luck.below(4) }
  })

  passes = List.filled_by(6, _ => Pass {
    pause: Pause.all[luck.below(Pause.all.size)],
    capacity: 1 + luck.below(25),
    commands: luck.below(4),
  })

  mission = mission_with(observations_of(drawn), periods_of(passes))
  Mission { ..mission, simulation: faults(seed, weather) }
}

// Marks each observation afresh, as discarded or not.
pub fn with_discards(take mission: Mission, seed: Int) -> Mission {
  var luck = random.stream(seed, 1)
  for edit one in mission.observations { one.is_discarded = luck.chance(0.4) }
  mission
}

// Several packets share each second, so one answer's first frames come in with the one before.
pub fn with_brief_periods(mission: Mission) -> Mission {
  Mission { ..mission, periods: mission.periods.map(one => Period { ..one, end: one.start + 4 }) }
}
