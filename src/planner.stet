// Chooses what to ask for in a listening period. It takes it that whatever is in flight will
// arrive, and leaves any losses to the plans for later periods.
import ./inventory { Inventory, is_missing, is_wanted, needed_spans, needs, wanted_spans }
import ./ledger { Ledger, Room, can_book, is_in_flight }
import ./merging { Budget }
import ./mission { Mission, Observation, Period, Seconds }
import ./selection { Selection }
import ./spans { Span, are_apart, covers, within }
import ./turn_taking {
  Turn, add_whole_turns, fill_turn_by_turn, includes, was_offered_room, was_turned_down,
}

// `size` is how many of the turn's packets there still are to ask for.
type Need { priority: Int, turn: Turn, size: Int }

// The ranges to request for the period with this index, and what the ledger said when they were
// chosen.
pub type Plan {
  pub readonly index: Size,
  pub readonly ranges: List<Span>,
  pub readonly room: Room,
  pub readonly in_flight: List<Span>,
}
  claim are_apart(@ranges) and @ranges.size <= @room.commands
  claim @ranges.sum(range => range.size()) <= @room.capacity
  claim every packet: Int { not (covers(@ranges, packet) and covers(@in_flight, packet)) }

// Does the ledger still say what the plan relied on? One that asks for nothing relied on nothing.
pub fn Plan.is_up_to_date(self, room: Room, in_flight: [Span]) -> Bool {
  @ranges.is_empty() or (@room == room and @in_flight == in_flight)
}

// Plans the period with this index, whose uplink is now.
pub fn plan(
  mission: Mission,
  index: Size,
  now: Seconds,
  inventory: Inventory,
  ledger: Ledger,
) -> Plan {
  proved require ledger.periods == mission.periods
  claim can_book(ledger, index, result.ranges, now)
  claim result.index == index and result.room == ledger.rooms[index]
  claim result.ranges.is_empty() or result.in_flight == ledger.in_flight(now)

  // A packet that's only discarded, or isn't listed, is asked for only between two wanted ones.
  claim every range in result.ranges {
    is_wanted(mission, range.start) and is_wanted(mission, range.end - 1)
  }

  // The first turn goes only to observations that can be finished, and it keeps all that it chose.
  claim ledger.rooms[index].commands == 0
    or last serve_finishable returned turn
      and turn.outlook.budget == remaining_budget(mission, index, ledger)
      and every packet: Int {
        if covers(turn.selection.gaps, packet) {
          covers(result.ranges, packet) and any observation in mission.observations {
            needs(observation, packet)
              and finishes(turn.outlook.ranges, observation, inventory, ledger, now)
          }
        }
      }

  // Each observation is in line for that turn, with just the packets that it still has to ask for.
  claim before serve_finishable(turns, gaps, _, _, _) {
    (every observation in mission.observations { is_in_line(observation, turns, mission) })
      and every packet: Int {
        covers(gaps, packet)
          == (is_wanted(mission, packet)
            and is_missing(inventory, packet)
            and not is_in_flight(ledger, packet, now))
      }
  }

  room = ledger.rooms[index]
  if room.commands == 0 { return Plan { index, ranges: [], room, in_flight: [] } }

  in_flight = ledger.in_flight(now)
  open = open_gaps(mission, inventory, in_flight)
  ranked = ranked_needs(mission, open).map(need => need.turn)
  first = serve_finishable(
    ranked,
    open,
    Budget { capacity: room.capacity, commands: room.commands, in_flight },
    remaining_budget(mission, index, ledger),
    mission.periods[index + 1..],
  )

  // The outlook includes all that's open of a turn, so it finishes that turn's observation.
  prove every turn in ranked {
    if includes(first.outlook, turn, open) {
      any observation in mission.observations {
        is_turn_of(turn, observation)
          and finishes(first.outlook.ranges, observation, inventory, ledger, now)
      }
    }
  }

  // Those that were served have no room for more, so this serves the ones that can't be finished.
  var selection = first.selection
  fill_turn_by_turn(edit selection, ranked, open)

  // Only a calibration that no observation needs can add anything here.
  fill_turn_by_turn(
    edit selection,
    mission.calibrations.map(calibration => [calibration.packets]),
    open,
  )

  Plan { index, ranges: selection.ranges, room, in_flight }
}

// With what's archived or in flight, these ranges make up the observation and its calibration.
spec fn finishes(
  ranges: [Span],
  observation: Observation,
  inventory: Inventory,
  ledger: Ledger,
  now: Int,
) -> Bool {
  every packet: Int {
    if needs(observation, packet) and is_missing(inventory, packet) {
      is_in_flight(ledger, packet, now) or covers(ranges, packet)
    }
  }
}

// The observation has one of the turns, and none of lower priority is ahead of it.
spec fn is_in_line(observation: Observation, turns: [Turn], mission: Mission) -> Bool {
  any at, turn in turns {
    is_turn_of(turn, observation) and every ahead in turns[..at] {
      any other in mission.observations {
        is_turn_of(ahead, other) and other.priority >= observation.priority
      }
    }
  }
}

// `outlook` is a way to finish the observations that `selection` serves, in the remaining periods.
data FirstTurn { selection: Selection, outlook: Selection }

fn serve_finishable(
  ranked: [Turn],
  open: [Span],
  take budget: Budget,
  take remaining: Budget,
  later: [Period],
) -> FirstTurn {
  proved require are_apart(open), are_apart(budget.in_flight), are_apart(remaining.in_flight)
  claim result.selection.budget == old budget and result.outlook.budget == old remaining
  claim every packet: Int {
    if covers(result.selection.gaps, packet) {
      covers(open, packet) and any turn in ranked {
        covers(turn, packet) and includes(result.outlook, turn, open)
      }
    }
  }

  // Each observation is either served, or found not to fit beside those that outrank it.
  claim every at, turn in ranked {
    (includes(result.outlook, turn, open)
        and (includes(result.selection, turn, open) or was_offered_room(turn, open)))
      or was_turned_down(turn, Selection(old remaining), ranked[..at], open)
  }

  // Those that the outlook takes are offered this period in the same order.
  claim any add_whole_turns(_, judged, _) returned finishable {
    judged == ranked and fill_turn_by_turn(_, finishable, open, _) called
  }

  var selection = Selection(budget), outlook = Selection(remaining)
  fill_turn_by_turn(edit selection, add_whole_turns(edit outlook, ranked, open), open, later)
  FirstTurn { selection, outlook }
}

spec fn is_turn_of(turn: Turn, observation: Observation) -> Bool {
  every packet: Int { covers(turn, packet) == needs(observation, packet) }
}

spec fn is_need_of(need: Need, observation: Observation) -> Bool {
  need.priority == observation.priority and is_turn_of(need.turn, observation)
}

// Puts the highest priority first, and among equals, the one that's closest to being complete.
fn ranked_needs(mission: Mission, open: [Span]) -> List<Need> {
  proved require are_apart(open)
  claim every need in result {
    any observation in mission.observations { is_need_of(need, observation) }
  }

  claim every observation in mission.observations {
    any need in result { is_need_of(need, observation) }
  }

  claim every at in 1..result.size { result[at - 1].priority >= result[at].priority }

  var ranked = mission.observations.map(observation => need_of(observation, open))
  ranked.sort_by(need => (-need.priority, need.size))
  ranked
}

fn need_of(observation: Observation, open: [Span]) -> Need {
  proved require are_apart(open)
  claim is_need_of(result, observation)

  turn = needed_spans(observation)
  gaps = within(spans.joined(turn), open)  // A calibration may lie inside its observation.
  Need { priority: observation.priority, turn, size: spans.total_size(gaps) }
}

// Returns the wanted packets that are missing and not in flight.
fn open_gaps(mission: Mission, inventory: Inventory, in_flight: [Span]) -> List<Span> {
  proved require are_apart(in_flight)
  claim are_apart(result)
  claim every packet: Int {
    covers(result, packet)
      == (is_wanted(mission, packet)
        and is_missing(inventory, packet)
        and not covers(in_flight, packet))
  }

  inventory.all_gaps(spans.difference(wanted_spans(mission), in_flight))
}

// Pools this period with all the later ones. That's exact for the last period. Before it, it's
// hopeful, since packets get lost and a range that's split between periods takes a command in each.
fn remaining_budget(mission: Mission, index: Size, ledger: Ledger) -> Budget {
  claim are_apart(result.in_flight)
  claim result.commands == mission.periods[index..].sum(period => period.commands)
  claim result.capacity
    == mission.periods[index..].sum(period => if period.commands > 0 { period.capacity } else { 0 })

  periods = mission.periods[index..].filter(period => period.commands > 0)
  last = periods.last() else panic("the period that's being planned allows a command")
  Budget {
    capacity: periods.sum(period => Int(period.capacity)),
    commands: periods.sum(period => Int(period.commands)),
    in_flight: ledger.in_flight(mission.uplink_time(last)),
  }
}
