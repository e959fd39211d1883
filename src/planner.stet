// Chooses what to ask for in a listening period. It takes it that whatever is in flight will
// arrive, and leaves any losses to the plans for later periods.
import ./inventory { Inventory }
import ./ledger { Ledger, Room, can_book }
import ./mission { Mission, Seconds }
import ./selection { Budget, Selection }
import ./spans { Span, are_apart, covers }

// What an observation still has to ask for. Its calibration comes first, since any part of the
// observation needs that.
type Need { priority: Int, gaps: List<Span>, size: Int }

// Returns the ranges to request for the period with this index, whose uplink is now.
pub fn plan(
  mission: Mission,
  index: Size,
  now: Seconds,
  inventory: Inventory,
  ledger: Ledger,
) -> List<Span> {
  claim can_book(ledger, index, result, now)

  room = ledger.rooms[index]
  if room.commands == 0 { return [] }

  in_flight = ledger.in_flight(now)
  var selection = Selection(Budget { capacity: room.capacity, commands: room.commands, in_flight })
  var outlook = Selection(remaining_budget(mission, index, ledger))
  var out_of_reach = List<Need>()
  for need in ranked_needs(mission, inventory, in_flight) {
    invariant keeps_clear(selection, room, in_flight)
    invariant every other in out_of_reach { avoids(other.gaps, in_flight) }

    if selection.is_full() { return selection.ranges }
    if outlook.add_all(need.gaps) {
      selection.add_what_fits(need.gaps)
    } else {
      out_of_reach.push(need)
    }
  }

  for need in out_of_reach {
    invariant keeps_clear(selection, room, in_flight)

    selection.add_what_fits(need.gaps)
  }

  // Only a calibration that no observation uses can add anything here.
  for calibration in mission.calibrations {
    invariant keeps_clear(selection, room, in_flight)

    selection.add_what_fits(open_gaps(calibration.packets, inventory, in_flight))
  }

  selection.ranges
}

spec fn avoids(gaps: [Span], in_flight: [Span]) -> Bool {
  every packet: Int {
    if covers(gaps, packet) { not covers(in_flight, packet) }
  }
}

spec fn keeps_clear(selection: Selection, room: Room, in_flight: [Span]) -> Bool {
  selection.budget.capacity == room.capacity
    and selection.budget.commands == room.commands
    and selection.budget.in_flight == in_flight
    and avoids(selection.gaps, in_flight)
}

// Puts the highest priority first, and among equals, the one that's closest to being complete.
fn ranked_needs(mission: Mission, inventory: Inventory, in_flight: [Span]) -> List<Need> {
  proved require are_apart(in_flight)
  claim every need in result { avoids(need.gaps, in_flight) }

  var needs = List<Need>()
  for observation in mission.observations {
    parts = observation.calibrations.map(calibration => calibration.packets) + [observation.packets]
    gaps = parts.flat_map(packets => open_gaps(packets, inventory, in_flight))
    size = spans.total_size(spans.joined(gaps))  // A calibration may lie inside its observation.
    needs.push(Need { priority: observation.priority, gaps, size })
  }

  needs.sort_by(need => (-need.priority, need.size))
  needs
}

fn open_gaps(packets: Span, inventory: Inventory, in_flight: [Span]) -> List<Span> {
  proved require are_apart(in_flight)
  claim every packet: Int {
    covers(result, packet)
      == (packets.has(packet)
        and inventory.is_missing.get(packet) == true
        and not covers(in_flight, packet))
  }

  packets.without(in_flight).flat_map(part => inventory.gaps(part))
}

// Pools this period with all the later ones. That's exact for the last period. Before it, it's
// hopeful, since packets get lost and a range that's split between periods takes a command in each.
fn remaining_budget(mission: Mission, index: Size, ledger: Ledger) -> Budget {
  claim are_apart(result.in_flight)

  periods = mission.periods[index..].filter(period => period.commands > 0)
  last = periods.last() else panic("the period that's being planned allows a command")
  Budget {
    capacity: periods.sum(period => Int(period.capacity)),
    commands: periods.sum(period => Int(period.commands)),
    in_flight: ledger.in_flight(mission.uplink_time(last)),
  }
}
