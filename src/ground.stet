// What the ground knows, which the periods' tasks share.
import ./catalog { Catalog }
import ./inventory { Inventory }
import ./ledger { Ledger, Request }
import ./mission { Mission, Seconds }
import ./packets { Packet }
import ./planner
import ./spans { Span }

pub type Records { mission: Mission, inventory: Inventory, ledger: Ledger }

pub shared port Ground = Records { plan, book, is_missing, mark_archived, erasable_blocks, catalog }

pub fn Records.new(mission: Mission) -> Records {
  Records {
    mission,
    inventory: Inventory(mission),
    ledger: Ledger(mission.light_time, mission.periods),
  }
}

fn Records.plan(self, index: Size) -> List<Span> {
  planner.plan(@mission, index, @inventory, @ledger)
}

fn Records.book(edit self, index: Size, range: Span, now: Seconds) -> Request {
  claim @ledger.requests == old @ledger.requests + [result]

  @ledger.book(index, range, now) catch refusal { panic("the plan broke a rule: {refusal}") }
}

// Damage could get past a checksum, so a frame's number may not be on the recorder.
fn Records.is_missing(self, number: u32) -> Bool { @inventory.is_missing.get(number) == true }

fn Records.mark_archived(edit self, batch: [Packet]) {
  claim every number, was_missing in old @inventory.is_missing {
    @inventory.is_missing.get(number)
      == (was_missing and not batch.any(packet => packet.number == number))
  }

  for packet in batch { @inventory.mark_archived(packet.number) }
}

fn Records.erasable_blocks(self) -> List<Int> {
  claim result == @inventory.erasable_blocks()

  @inventory.erasable_blocks()
}

fn Records.catalog(self) -> Catalog { Catalog(@mission, @inventory) }
