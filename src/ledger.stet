// The record of every request. Whatever the planner proposes, only a request that keeps the rules
// below can be booked here.
import ./mission { Period, Seconds }
import ./spans { Span, are_apart, covers }

// One command, which asks for `packets` to fill consecutive slots of the period with that index.
// Its whole answer has arrived by `due`, or never will.
pub data Request { packets: Span, period: Size, first_slot: Size, sent: Seconds, due: Seconds }

pub type Ledger {
  pub readonly light_time: Seconds,
  pub readonly periods: List<Period>,
  pub readonly requests: List<Request> = [],
}
  // A packet isn't asked for again until the earlier answer is due.
  claim every later in 0..@requests.size {
    every earlier in 0..later {
      if share_a_packet(@requests[earlier].packets, @requests[later].packets) {
        @requests[earlier].due <= @requests[later].sent
      }
    }
  }

  // An answer isn't due until a round trip has passed, and its last packet's slot is over.
  claim every request in @requests {
    request.due >= request.sent + 2 * @light_time
      and request.period < @periods.size
      and has_carried(
        @periods[request.period],
        request.first_slot + request.packets.size(),
        request.due,
      )
  }

  // No period is asked for more than it can carry, or by more commands than it allows.
  claim every index, period in @periods {
    @requests.sum(request => if request.period == index { request.packets.size() } else { 0 })
        <= period.capacity
      and @requests.count(request => request.period == index) <= period.commands
  }

spec fn share_a_packet(a: Span, b: Span) -> Bool { max(a.start, b.start) < min(a.end, b.end) }

spec fn has_carried(period: Period, packets: Int, time: Int) -> Bool {
  (time - period.start) * period.capacity >= (period.end - period.start) * packets
}

pub type Refusal = too_late | too_many_commands | over_capacity | still_in_flight

pub fn Ledger.new(light_time: Seconds, periods: [Period]) -> Ledger {
  Ledger { light_time, periods }
}

pub fn Ledger.book(edit self, index: Size, packets: Span, now: Seconds) -> Request {
  claim @requests == if succeeds { old @requests + [result] } else { old @requests }
  claim if succeeds {
    result.packets == packets and result.period == index and result.sent == now
  }

  period = @periods[index]
  commands = @requests.count(request => request.period == index)
  first_slot =
    @requests.sum(request => if request.period == index { request.packets.size() } else { 0 })

  if now + 2 * @light_time > period.start { fail Refusal.too_late }
  if commands >= period.commands { fail Refusal.too_many_commands }
  if first_slot + packets.size() > period.capacity { fail Refusal.over_capacity }
  if @requests.any(request => request.due > now and request.packets.overlaps(packets)) {
    fail Refusal.still_in_flight
  }

  due = period.time_after(first_slot + packets.size())
  booked = Request { packets, period: index, first_slot, sent: now, due }
  @requests.push(booked)
  booked
}

pub spec fn is_in_flight(ledger: Ledger, packet: Int, time: Int) -> Bool {
  any request in ledger.requests { request.due > time and request.packets.has(packet) }
}

// Returns the packets whose requests could still be answered after `time`, in order.
pub fn Ledger.in_flight(self, time: Seconds) -> List<Span> {
  claim are_apart(result)
  claim every packet: Int { covers(result, packet) == is_in_flight(self, packet, time) }

  spans.joined(@requests.filter(request => request.due > time).map(request => request.packets))
}
