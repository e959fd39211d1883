import ./mission { Calibration, Simulation }
import ./samples { discarded, mission_with, observation, period }

// Their requests leave at 0, 1100 and 4000.
const periods: List<Period> = [period(1000, 10, 2), period(2100, 10, 2), period(5000, 10, 2)]
const plan = mission_with([observation("a", Span(12, 15)), observation("b", Span(90, 92))], periods)

fn request(index: Size, due: Seconds) -> Request {
  Request { packets: Span(0, 1), period: index, first_slot: 0, sent: 0, due }
}

const entries: List<Entry> = [
  Entry { time: 0, event: :run_began(Terms(plan)) },
  Entry { time: 0, event: :requested([request(0, 1030), request(0, 1050)]) },
  Entry { time: 1030, event: :answered([Span(12, 15)]) },
  Entry { time: 1050, event: :answered([Span(90, 92)]) },
  Entry { time: 1100, event: :period_ended([Span(1, 2), Span(9, 10)]) },
  Entry { time: 1100, event: :requested([request(1, 2110)]) },
]

fn refusal(mission: Mission, until: Seconds? = none) -> Text {
  History(entries).check_plan(mission, until) catch e { return e.reason }
  ""
}

test "a request is in flight from when it leaves until it's answered" {
  expect History(entries[..1]).in_flight(0) is none
  expect History(entries[..2]).in_flight(0)?.size == 2
  expect History(entries[..3]).in_flight(0) is some(left) and left == [request(0, 1050)]
  expect History(entries).in_flight(0)?.size == 0 and History(entries).in_flight(1)?.size == 1
}

test "there's nothing to resume until a run has begun" {
  expect History([]).check_plan(plan, none) fails CannotResume { reason: "nothing to resume" }
}

test "the spacecraft and the link can't change" {
  recorder = Recorder { ..plan.recorder, packet_bytes: 9 }
  expect refusal(Mission { ..plan, light_time: 499 }) == "light_time can't change during a playback"
  expect refusal(Mission { ..plan, recorder, simulation: Simulation { seed: 1 } })
    == "recorder and simulation can't change during a playback"
}

fn refusal_of(edited: [Period]) -> Text { refusal(Mission { ..plan, periods: edited }) }

test "only periods whose requests have yet to leave can be added, changed or removed" {
  expect refusal_of(periods[..2]) == ""
  expect refusal_of(periods[..2] + [period(2200, 1, 1), period(9000, 1, 1)]) == ""
  expect refusal_of([periods[0], period(2100, 10, 3)])
    == "period 2: it can't be added, changed or removed, since its requests leave at or before"
      + " 0h18m20s, where the playback stands"

  expect refusal_of([periods[0], period(2101, 10, 2)]).starts_with("period 2:")
  expect refusal_of([periods[0], period(1500, 1, 1)] + periods[1..]).starts_with("period 2:")
  expect refusal_of(periods[..1]).starts_with("period 2:")
  expect refusal_of(periods[1..]).starts_with("period 1:")
}

test "a period can't be added in time that a pause has let pass" {
  past = History(entries + [Entry { time: 3000, event: :run_ended }])
  past.check_plan(Mission { ..plan, periods: periods[..2] + [period(4001, 1, 1)] }, none)
  expect past.check_plan(
    Mission { ..plan, periods: periods[..2] + [period(4000, 1, 1)] },
    none,
  ) fails CannotResume { .. }
}

test "a packet that was erased unarchived can't be listed" {
  dark = Calibration { name: "dark", packets: Span(89, 95) }
  expect refusal(mission_with([observation("wide", Span(5, 25), 0, [dark])], periods))
    == "wide: packets 10-11,15-19 aren't archived, and were ordered erased;"
      + " dark: packets 92-94 aren't archived, and were ordered erased"

  trimmed = [Span(5, 10), Span(12, 15), Span(20, 92)].map(span => observation("{span}", span))
  expect refusal(mission_with(trimmed, periods)) == ""
}

test "a discarded observation may list what was erased, which doesn't let any other do so" {
  wide = discarded(observation("wide", Span(5, 25)))
  expect refusal(mission_with([wide], periods)) == ""

  calibrated = discarded(observation("raw", Span(5, 25), 0, [
    Calibration { name: "dark", packets: Span(10, 13) },
  ]))
  expect refusal(mission_with([calibrated, observation("spot", Span(14, 17))], periods))
    == "spot: packets 15-16 aren't archived, and were ordered erased;"
      + " dark: packets 10-11 aren't archived, and were ordered erased"
}

test "a playback can't be paused in its past" {
  expect refusal(plan, 1100) == ""
  expect refusal(plan, 1099) == "--until is before 0h18m20s, where the playback stands"
}
