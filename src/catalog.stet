// What a playback ends with: how much of each observation is in the archive.
import json { Json }
import unicode
import ./inventory { Inventory, is_missing, listed_spans }
import ./mission { Mission, Observation }
import ./spans { Span, are_apart, covers, within }

pub type Status = complete | partial | unretrieved | discarded

pub data Gap { first: Int, last: Int }

pub data Item {
  name: Text,
  status: Status,
  packets: Int,
  archived: Int,
  missing: List<Gap>,
  incomplete_calibrations: List<Text>,
}

pub data Catalog { observations: List<Item>, calibrations: List<Item> }

pub Catalog is Json

spec fn has_all(inventory: Inventory, packets: Span) -> Bool {
  every packet in packets.start..packets.end { inventory.states.get(packet)?.is_missing == false }
}

spec fn has_none(inventory: Inventory, packets: Span) -> Bool {
  every packet in packets.start..packets.end { is_missing(inventory, packet) }
}

spec fn is_complete(observation: Observation, inventory: Inventory) -> Bool {
  has_all(inventory, observation.packets)
    and every calibration in observation.calibrations { has_all(inventory, calibration.packets) }
}

spec fn is_status_of(status: Status, observation: Observation, inventory: Inventory) -> Bool {
  if observation.is_discarded { return status is :discarded }
  status is not :discarded
    and (status is :complete) == is_complete(observation, inventory)
    and (status is :unretrieved) == has_none(inventory, observation.packets)
}

spec fn is_status_of_packets(status: Status, packets: Span, inventory: Inventory) -> Bool {
  status is not :discarded
    and (status is :complete) == has_all(inventory, packets)
    and (status is :unretrieved) == has_none(inventory, packets)
}

// `missing` agrees with the inventory about each of these packets.
spec fn tells_of(packets: Span, missing: [Span], inventory: Inventory) -> Bool {
  every packet in packets.start..packets.end {
    inventory.states.get(packet)?.is_missing == covers(missing, packet)
  }
}

// A discarded observation's status doesn't depend on its calibrations.
spec fn tells_all_of(observation: Observation, missing: [Span], inventory: Inventory) -> Bool {
  tells_of(observation.packets, missing, inventory)
    and every calibration in observation.calibrations {
      observation.is_discarded or tells_of(calibration.packets, missing, inventory)
    }
}

fn status_of(packets: Span, missing: [Span]) -> Status {
  proved require are_apart(missing)

  if lacks_all(packets, missing) { return :unretrieved }
  if lacks_any(packets, missing) { :partial } else { :complete }
}

fn lacks_all(packets: Span, missing: [Span]) -> Bool {
  proved require are_apart(missing)
  claim result == every packet in packets.start..packets.end { covers(missing, packet) }

  packets.without(missing).is_empty()
}

fn lacks_any(packets: Span, missing: [Span]) -> Bool {
  proved require are_apart(missing)
  claim result == any packet in packets.start..packets.end { covers(missing, packet) }

  prove every gap in missing {
    if gap.overlaps(packets) { covers(missing, max(gap.start, packets.start)) }
  }

  packets.overlaps_any(missing)
}

// Describes the packets by themselves, which is all that there is to a calibration.
fn Item.new(name: Str, packets: Span, missing: [Span]) -> Item {
  proved require are_apart(missing)
  claim result.name == name
  claim every inventory: Inventory {
    if tells_of(packets, missing, inventory) {
      is_status_of_packets(result.status, packets, inventory)
    }
  }

  gaps = within([packets], missing)
  Item {
    name,
    status: status_of(packets, missing),
    packets: packets.size(),
    archived: packets.size() - spans.total_size(gaps),
    missing: gaps.map(gap => Gap { first: gap.start, last: gap.end - 1 }),
    incomplete_calibrations: [],
  }
}

fn observation_item(observation: Observation, missing: [Span]) -> Item {
  proved require are_apart(missing)
  claim result.name == observation.name
  claim every inventory: Inventory {
    if tells_all_of(observation, missing, inventory) {
      is_status_of(result.status, observation, inventory)
    }
  }

  var item = Item(observation.name, observation.packets, missing)
  lacking = observation.calibrations.filter(calibration => lacks_any(calibration.packets, missing))
  item.incomplete_calibrations = lacking.map(calibration => calibration.name)
  if observation.is_discarded {
    item.status = :discarded
  } else if item.status is :complete and not lacking.is_empty() {
    item.status = :partial
  }

  item
}

pub fn Catalog.new(mission: Mission, inventory: Inventory) -> Catalog {
  claim result.observations.size == mission.observations.size
  claim every at, observation in mission.observations {
    item = result.observations[at]
    item.name == observation.name and is_status_of(item.status, observation, inventory)
  }

  claim result.calibrations.size == mission.calibrations.size
  claim every at, calibration in mission.calibrations {
    item = result.calibrations[at]
    item.name == calibration.name
      and is_status_of_packets(item.status, calibration.packets, inventory)
  }

  // A signal leaves only seconds for the catalog, so the inventory is read just once.
  missing = inventory.all_gaps(listed_spans(mission))
  Catalog {
    observations: mission.observations.map(one => observation_item(one, missing)),
    calibrations: mission.calibrations.map(one => Item(one.name, one.packets, missing)),
  }
}

// Lists the observations for people to read, with the complete ones first and discarded ones last.
pub fn Catalog.summary(self) -> Text {
  claim before unicode.format_table(cells, _) { cells.size > 0 and cells[1..] == @rows() }
  claim last unicode.format_table returned table and result.starts_with(table)

  heading: List<Text> = ["OBSERVATION", "STATUS", "PACKETS", "LACKS CALIBRATION"]
  rows = [heading] + @rows()
  var totals = List<Text>()
  for status in Status.all {
    count = @observations.count(item => item.status == status)
    if count > 0 or status is not :discarded { totals.push("{count} {status.name}") }
  }

  "{unicode.format_table(rows, [:left, :left, :right, :left])}\n{totals.join(", ")}\n"
}

fn Catalog.rows(self) -> List<List<Text>> {
  claim result.size == @observations.size
  claim every row in result {
    any item in @observations { shows(row, item) }
  }

  claim every item in @observations {
    any row in result { shows(row, item) }
  }

  @observations.sorted_by(item => Int(item.status)).map(item => item.row())
}

spec fn shows(row: [Text], item: Item) -> Bool {
  row.get(0) == item.name and row.get(1) == item.status.name
}

fn Item.row(self) -> List<Text> {
  claim shows(result, self)

  [@name, @status.name, "{@archived}/{@packets}", @incomplete_calibrations.join(", ")]
}
