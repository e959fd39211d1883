import system { FakeDisk, FakeStdout }
import ./flights/missions { Weather, crowded_mission }
import ./playback { fly }
import ./samples { mission_with, observation, period }

with Fs, Disk, FileInfo, FileControl = FakeDisk.new(), Stdout = FakeStdout.new()

test "the ledger doesn't change between a plan and its booking" (seed: Int, weather: Weather) {
  mission = crowded_mission(seed, weather)
  _ = simulate(only: [], () => fly(mission, "out"))

  expect Ground.book.calls.size == mission.periods.size
  var booked = List<Request>()
  for at, call in Ground.book.calls {
    // The plan's snapshot has every request that was booked before the plan was.
    seen = (try Ground.snapshot.calls[at].result).ledger
    expect call.args.plan.index == at and seen.requests == booked
    expect call.args.plan.is_up_to_date(seen.rooms[at], seen.in_flight(call.args.now))
    booked.extend(try call.result)
  }
}

test "a plan that another has overtaken is made again" {
  periods = [period(1000, 10, 1), period(1100, 10, 1)]
  var records = Records(mission_with([observation("map", Span(0, 20))], periods), History([]))
  (first, second) = (records.snapshot().plan(0, 0), records.snapshot().plan(1, 0))
  expect first.ranges == second.ranges

  expect records.book(first, 0).map(request => request.packets) == [Span(0, 10)]
  expect records.book(second, 0).map(request => request.packets) == [Span(10, 20)]
}
