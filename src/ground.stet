// What the ground knows, which the periods' tasks share.
import ./catalog { Catalog }
import ./history { History, was_archived }
import ./inventory {
  Inventory, State, flags_listed_blocks, is_in_discarded, is_listed, is_wanted, needs,
}
import ./ledger { Ledger, Request, can_book, is_in_time }
import ./mission { Mission, Seconds }
import ./packets { Packet }
import ./planner { Plan }
import ./spans { Span, are_apart, covers, max_packets }

// The first three are frozen so that a snapshot can share them, and needn't copy them.
pub type Records {
  mission: Frozen<Mission>,
  inventory: Frozen<Inventory>,
  ledger: Frozen<Ledger>,
  last_order: List<Span> = [],  // The blocks of this run's latest erase order.
  earlier: ProofOnly<List<Span>>,  // What the earlier runs archived.
  archived: ProofOnly<List<Packet>> = proof_only([]),  // Every batch that this run has stored.
}
  claim @ledger.light_time == @mission.light_time and @ledger.periods == @mission.periods
  claim flags_listed_blocks(@inventory.holds_listed, @mission)
  claim are_apart(@last_order)

  // A wanted packet is awaited until it's been stored.
  claim @inventory.states.size == @mission.recorder.packets
    and @inventory.block_size == @mission.recorder.packets_per_block
    and every number, state in @inventory.states {
      (state is :awaited)
        == (is_wanted(@mission, number) and not is_stored(number, @earlier, @archived))
    }

  // A listed one is missing until then, even if it's discarded.
  claim every number, state in @inventory.states {
    state.is_missing == (is_listed(@mission, number) and not is_stored(number, @earlier, @archived))
  }

spec fn is_stored(number: Int, earlier: [Span], archived: [Packet]) -> Bool {
  covers(earlier, number) or any packet in archived { packet.number == number }
}

// What a plan is made from. Nothing can interrupt one of the ground's own methods, so the planner
// works on this instead.
pub type Snapshot { mission: Frozen<Mission>, inventory: Frozen<Inventory>, ledger: Frozen<Ledger> }
  claim @ledger.periods == @mission.periods

pub fn Snapshot.plan(self, index: Size, now: Seconds) -> Plan {
  claim result.index == index and can_book(@ledger, index, result.ranges, now)
  claim last planner.plan returned planned and planned == result

  planner.plan(@mission, index, now, @inventory, @ledger)
}

pub shared port Ground = Records {
  snapshot,
  book,
  is_awaited,
  mark_archived,
  erasable_blocks,
  note_order,
  catalog,
}

pub fn Records.new(mission: Mission, past: History) -> Records {
  claim identical(result.mission, mission) and result.archived.is_empty()
  claim every number: Int { covers(result.earlier, number) == was_archived(past, number) }

  earlier = past.archived()
  var inventory = Inventory(mission)
  inventory.mark_all_archived(earlier)
  Records {
    mission: Frozen.of(mission),
    inventory: Frozen.of(inventory),
    ledger: Frozen.of(rebooked(mission, past)),
    earlier: proof_only(earlier),
  }
}

// Periods that have ended are left out, since all their answers were due by the standing time.
fn rebooked(mission: Mission, past: History) -> Ledger {
  claim result.light_time == mission.light_time and result.periods == mission.periods

  // What was asked for in an unfinished period is booked again, as of the time that it left.
  claim every requests in past.requests[past.ended_periods..] {
    every request in requests {
      any again in result.requests {
        again.packets == request.packets and again.sent == requests[0].sent
      }
    }
  }

  var booked = Ledger(mission.light_time, mission.periods)
  for requests in past.requests[past.ended_periods..] {
    first = requests.first() else continue
    ranges = requests.map(request => request.packets)
    in_flight = booked.in_flight(first.sent)
    _ = booked.book_all(first.period, ranges, first.sent, in_flight) catch refusal {
      panic("a request that was booked once can be booked again: {refusal}")
    }
  }

  booked
}

fn Records.snapshot(self) -> Snapshot {
  claim identical(result, Snapshot { mission: @mission, inventory: @inventory, ledger: @ledger })

  Snapshot { mission: @mission, inventory: @inventory, ledger: @ledger }
}

// Books a request for each range of a plan. Mission time stands still while a plan is made, so the
// ledger shouldn't have changed. But a proof can't see what other tasks do, so a plan that's out of
// date is made again here, where nothing can come between.
fn Records.book(edit self, plan: Plan, now: Seconds) -> List<Request> {
  // Whatever has been booked or archived so far, the ledger accepts a plan that's made in time.
  claim if is_in_time(old @ledger, plan.index, now) { Ledger.book_all never failed }

  claim @ledger.requests == old @ledger.requests + result
  claim every request in result { request.period == plan.index and request.sent == now }
  claim if plan.is_up_to_date((old @ledger).rooms[plan.index], (old @ledger).in_flight(now)) {
    result.map(request => request.packets) == plan.ranges and planner.plan never called
  } else {
    last planner.plan returned again and result.map(request => request.packets) == again.ranges
  }

  in_flight = @ledger.in_flight(now)
  ranges = if plan.is_up_to_date(@ledger.rooms[plan.index], in_flight) {
    plan.ranges
  } else {
    planner.plan(@mission, plan.index, now, @inventory, @ledger).ranges
  }

  @ledger.edit_value(booked => booked.book_all(plan.index, ranges, now, in_flight)) catch refusal {
    panic("a period's uplink is on time: {refusal}")
  }
}

// Damage could get past a checksum, so a frame's number may not be on the recorder.
fn Records.is_awaited(self, number: u32) -> Bool {
  claim result
    == (number < @mission.recorder.packets
      and is_wanted(@mission, number)
      and not is_stored(number, @earlier, @archived))

  @inventory.states.get(number) is some(:awaited)
}

fn Records.mark_archived(edit self, batch: [Packet]) {
  claim @archived == old @archived + batch
  claim every number, earlier in old @inventory.states {
    @inventory.states.get(number)
      == if batch.any(packet => packet.number == number) { State.archived } else { earlier }
  }

  @inventory.edit_value(stock => for packet in batch { stock.mark_archived(packet.number) })
  @archived = proof_only(@archived + batch)
}

fn Records.erasable_blocks(self) -> List<Int> {
  claim result == @inventory.erasable_blocks()

  // Erasing these blocks loses nothing that the mission wants.
  claim every number in 0..@mission.recorder.packets {
    if is_wanted(@mission, number) and result.has(number / @mission.recorder.packets_per_block) {
      is_stored(number, @earlier, @archived)
    }
  }

  // No block is erased unread, unless it holds part of a discarded observation.
  claim every block in result {
    any number in 0..@mission.recorder.packets {
      (is_stored(number, @earlier, @archived) or is_in_discarded(@mission, number))
        and number / @mission.recorder.packets_per_block == block
    }
  }

  // A listed packet's block is kept only while some wanted packet in it hasn't been stored.
  claim every number in 0..@mission.recorder.packets {
    block = number / @mission.recorder.packets_per_block
    if is_listed(@mission, number) and not result.has(block) {
      any other in 0..@mission.recorder.packets {
        other / @mission.recorder.packets_per_block == block
          and is_wanted(@mission, other)
          and not is_stored(other, @earlier, @archived)
      }
    }
  }

  @inventory.erasable_blocks()
}

// Returns the blocks that this order adds to the run's last one. That's all that the journal keeps,
// since every order repeats the earlier ones.
fn Records.note_order(edit self, blocks: [Int]) -> List<Span> {
  claim every block: Int {
    covers(@last_order, block) == blocks.has(block)
      and covers(result, block) == (blocks.has(block) and not covers(old @last_order, block))
  }

  earlier = replace(edit @last_order, spans.runs(blocks))
  spans.difference(@last_order, earlier)
}

fn Records.catalog(self) -> Catalog {
  claim result == Catalog(@mission, @inventory)

  // Nobody is told that an observation is complete while a packet that it needs hasn't been stored.
  claim result.observations.size == @mission.observations.size
  claim every at, observation in @mission.observations {
    if result.observations[at].status is :complete {
      every number in 0..max_packets {
        if needs(observation, number) { is_stored(number, @earlier, @archived) }
      }
    }
  }

  Catalog(@mission, @inventory)
}
