// The record of every request. Whatever the planner proposes, only a request that keeps the rules
// below can be booked here.
import ./mission { Period, Seconds, earliest_answer, round_trip }
import ./spans { Span, are_apart, covers }

// One command, which asks for `packets` to fill consecutive slots of the period with that index.
// Its whole answer has arrived by `due`, or never will.
pub data Request { packets: Span, period: Size, first_slot: Size, sent: Seconds, due: Seconds }

// What a period can still be asked for.
pub data Room { capacity: Size, commands: Size }

pub type Ledger {
  pub readonly light_time: Seconds,
  pub readonly periods: List<Period>,
  pub readonly requests: List<Request> = [],
  pub readonly rooms: List<Room>,  // One for each period.
}
  // A packet isn't asked for again until the earlier answer is due.
  claim every later in 0..@requests.size {
    every earlier in 0..later {
      if share_a_packet(@requests[earlier].packets, @requests[later].packets) {
        @requests[earlier].due <= @requests[later].sent
      }
    }
  }

  // An answer isn't due until a round trip has passed, and its last packet's slot is over.
  claim every request in @requests {
    request.due >= earliest_answer(request.sent, @light_time)
      and request.period < @periods.size
      and has_carried(
        @periods[request.period],
        request.first_slot + request.packets.size(),
        request.due,
      )
  }

  // Requests take a period's slots in turn, so no two share one.
  claim every later in 0..@requests.size {
    every earlier in 0..later {
      if @requests[earlier].period == @requests[later].period {
        end_slot(@requests[earlier]) <= @requests[later].first_slot
      }
    }
  }

  // The slots that a period has left come after all that were taken.
  claim @rooms.size == @periods.size and every request in @requests {
    request.period < @periods.size
      and end_slot(request) <= @periods[request.period].capacity - @rooms[request.period].capacity
  }

  // No period is asked for more than it can carry, or by more commands than it allows.
  claim every index, period in @periods {
    @requests.sum(request => if request.period == index { request.packets.size() } else { 0 })
        <= period.capacity
      and @requests.count(request => request.period == index) <= period.commands
  }

  // A period's room is exactly what its requests have left.
  claim @rooms.size == @periods.size and every index, period in @periods {
    @requests.sum(request => if request.period == index { request.packets.size() } else { 0 })
        == period.capacity - @rooms[index].capacity
      and @requests.count(request => request.period == index)
        == period.commands - @rooms[index].commands
  }

spec fn end_slot(request: Request) -> Int { request.first_slot + request.packets.size() }

spec fn share_a_packet(a: Span, b: Span) -> Bool { max(a.start, b.start) < min(a.end, b.end) }

spec fn has_carried(period: Period, packets: Int, time: Int) -> Bool {
  (time - period.start) * period.capacity >= (period.end - period.start) * packets
}

pub type Refusal = too_late | too_many_commands | over_capacity | still_in_flight

pub fn Ledger.new(light_time: Seconds, periods: [Period]) -> Ledger {
  claim result.light_time == light_time and result.periods == periods and result.requests.is_empty()

  rooms = periods.map(period => Room { capacity: period.capacity, commands: period.commands })
  Ledger { light_time, periods, rooms }
}

// The period has room for all of these ranges, and none of their packets is in flight.
pub spec fn can_book(ledger: Ledger, index: Int, ranges: [Span], now: Int) -> Bool {
  ledger.rooms.get(index) is some(room)
    and are_apart(ranges)
    and ranges.size <= room.commands
    and ranges.sum(range => range.size()) <= room.capacity
    and every packet: Int {
      if covers(ranges, packet) { not is_in_flight(ledger, packet, now) }
    }
}

pub spec fn is_in_time(ledger: Ledger, index: Int, now: Int) -> Bool {
  ledger.periods.get(index) is some(period)
    and earliest_answer(now, ledger.light_time) <= period.start
}

// Books a request for each range, in order. The caller passes what's in flight, since it takes a
// search of all the requests.
pub fn Ledger.book_all(
  edit self,
  index: Size,
  ranges: [Span],
  now: Seconds,
  in_flight: [Span],
) -> List<Request> {
  proved require are_apart(in_flight)
  proved require every packet: Int { covers(in_flight, packet) == is_in_flight(self, packet, now) }
  claim @light_time == old @light_time and @periods == old @periods
  claim if can_book(old self, index, ranges, now) and is_in_time(old self, index, now) { succeeds }
  claim if succeeds {
    @requests == old @requests + result
      and result.size == ranges.size
      and every at, request in result {
        request.packets == ranges[at] and request.period == index and request.sent == now
      }
  }

  var booked = List<Request>(), booked_end = 0
  for at, range in ranges {
    invariant every request in booked { request.packets.end <= booked_end }
    invariant if index < @periods.size {
      @rooms[index].commands == (old @rooms)[index].commands - at
        and @rooms[index].capacity
          == (old @rooms)[index].capacity - ranges[..at].sum(one => one.size())
    }

    is_known_clear = range.start >= booked_end and not range.overlaps_any(in_flight)

    // An earlier request that overlaps the range shares this packet with it.
    prove every request in old @requests {
      if request.due > now and request.packets.overlaps(range) {
        covers(in_flight, max(request.packets.start, range.start))
      }
    }

    booked.push(@book(index, range, now, is_known_clear))
    booked_end = max(booked_end, range.end)
  }

  booked
}

// `is_known_clear` saves a search of all the earlier requests.
fn Ledger.book(
  edit self,
  index: Size,
  packets: Span,
  now: Seconds,
  is_known_clear: Bool = false,
) -> Request {
  proved require if is_known_clear {
    every request in @requests {
      not (request.due > now and request.packets.overlaps(packets))
    }
  }

  claim @requests == if succeeds { old @requests + [result] } else { old @requests }
  claim if succeeds {
    result.packets == packets and result.period == index and result.sent == now
  }

  claim @light_time == old @light_time and @periods == old @periods
  claim if succeeds {
    @rooms[index].commands == (old @rooms)[index].commands - 1
      and @rooms[index].capacity == (old @rooms)[index].capacity - packets.size()
  }

  // A request that keeps the rules is never refused.
  claim succeeds
    == (is_in_time(old self, index, now)
      and (old @rooms)[index].commands > 0
      and packets.size() <= (old @rooms)[index].capacity
      and every packet in packets.start..packets.end { not is_in_flight(old self, packet, now) })

  period = @periods[index]
  room = @rooms[index]
  if now + round_trip(@light_time) > period.start { fail Refusal.too_late }
  if room.commands == 0 { fail Refusal.too_many_commands }
  if packets.size() > room.capacity { fail Refusal.over_capacity }
  if not is_known_clear
      and @requests.any(request => request.due > now and request.packets.overlaps(packets)) {
    prove every request in @requests {
      if request.due > now and request.packets.overlaps(packets) {
        is_in_flight(self, max(request.packets.start, packets.start), now)
      }
    }

    fail Refusal.still_in_flight
  }

  first_slot = period.capacity - room.capacity
  due = period.time_after(first_slot + packets.size())
  booked = Request { packets, period: index, first_slot, sent: now, due }
  @requests.push(booked)
  @rooms[index] = Room { capacity: room.capacity - packets.size(), commands: room.commands - 1 }
  booked
}

pub spec fn is_in_flight(ledger: Ledger, packet: Int, time: Int) -> Bool {
  any request in ledger.requests { request.due > time and request.packets.has(packet) }
}

// Returns the packets whose requests could still be answered after `time`, in order.
pub fn Ledger.in_flight(self, time: Seconds) -> List<Span> {
  claim are_apart(result)
  claim every packet: Int { covers(result, packet) == is_in_flight(self, packet, time) }

  spans.joined(@requests.filter(request => request.due > time).map(request => request.packets))
}
