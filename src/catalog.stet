// What a playback ends with: how much of each observation is in the archive.
import json { Json }
import unicode
import ./inventory { Inventory, is_missing }
import ./mission { Mission, Observation }
import ./spans { Span }

pub type Status = complete | partial | unretrieved | discarded

pub data Gap { first: Int, last: Int }

pub data Entry {
  name: Text,
  status: Status,
  packets: Int,
  archived: Int,
  missing: List<Gap>,
  incomplete_calibrations: List<Text>,
}

pub data Catalog { observations: List<Entry>, calibrations: List<Entry> }

pub Catalog is Json

spec fn has_all(inventory: Inventory, packets: Span) -> Bool {
  every packet in packets.start..packets.end { inventory.states.get(packet)?.is_missing == false }
}

spec fn has_none(inventory: Inventory, packets: Span) -> Bool {
  every packet in packets.start..packets.end { is_missing(inventory, packet) }
}

spec fn is_complete(observation: Observation, inventory: Inventory) -> Bool {
  has_all(inventory, observation.packets)
    and every calibration in observation.calibrations { has_all(inventory, calibration.packets) }
}

spec fn is_status_of(status: Status, observation: Observation, inventory: Inventory) -> Bool {
  if observation.is_discarded { return status is :discarded }
  status is not :discarded
    and (status is :complete) == is_complete(observation, inventory)
    and (status is :unretrieved) == has_none(inventory, observation.packets)
}

fn status_of(observation: Observation, inventory: Inventory) -> Status {
  claim is_status_of(result, observation, inventory)

  if observation.is_discarded { return :discarded }
  states = inventory.states[observation.packets.start..observation.packets.end]
  missing = states.count(state => state.is_missing)
  if missing == states.size { return :unretrieved }
  is_calibrated =
    observation.calibrations.all(calibration => inventory.gaps(calibration.packets).is_empty())
  if is_calibrated and missing == 0 { :complete } else { :partial }
}

fn entry_for(observation: Observation, inventory: Inventory) -> Entry {
  claim result.name == observation.name
  claim is_status_of(result.status, observation, inventory)

  gaps = inventory.gaps(observation.packets)
  Entry {
    name: observation.name,
    status: status_of(observation, inventory),
    packets: observation.packets.size(),
    archived: observation.packets.size() - spans.total_size(gaps),
    missing: gaps.map(gap => Gap { first: gap.start, last: gap.end - 1 }),
    incomplete_calibrations: observation.calibrations
      .filter(calibration => not inventory.gaps(calibration.packets).is_empty())
      .map(calibration => calibration.name),
  }
}

pub fn Catalog.new(mission: Mission, inventory: Inventory) -> Catalog {
  claim result.observations.size == mission.observations.size
  claim every at, observation in mission.observations {
    entry = result.observations[at]
    entry.name == observation.name and is_status_of(entry.status, observation, inventory)
  }

  claim result.calibrations.size == mission.calibrations.size
  claim every at, calibration in mission.calibrations {
    entry = result.calibrations[at]
    entry.name == calibration.name
      and entry.status is not :discarded
      and (entry.status is :complete) == has_all(inventory, calibration.packets)
      and (entry.status is :unretrieved) == has_none(inventory, calibration.packets)
  }

  Catalog {
    observations: mission.observations.map(observation => entry_for(observation, inventory)),
    // A calibration is listed like an observation that needs no calibration of its own.
    calibrations: mission.calibrations.map(calibration => {
      alone = Observation {
        name: calibration.name,
        packets: calibration.packets,
        priority: 0,
        calibrations: [],
      }

      entry_for(alone, inventory)
    }),
  }
}

// Lists the observations for people to read, with the complete ones first and discarded ones last.
pub fn Catalog.summary(self) -> Text {
  claim before unicode.format_table(cells, _) { cells.size > 0 and cells[1..] == @rows() }
  claim last unicode.format_table returned table and result.starts_with(table)

  heading: List<Text> = ["OBSERVATION", "STATUS", "PACKETS", "LACKS CALIBRATION"]
  rows = [heading] + @rows()
  var totals = List<Text>()
  for status in Status.all {
    count = @observations.count(entry => entry.status == status)
    if count > 0 or status is not :discarded { totals.push("{count} {status.name}") }
  }

  "{unicode.format_table(rows, [:left, :left, :right, :left])}\n{totals.join(", ")}\n"
}

fn Catalog.rows(self) -> List<List<Text>> {
  claim result.size == @observations.size
  claim every row in result {
    any entry in @observations { shows(row, entry) }
  }

  claim every entry in @observations {
    any row in result { shows(row, entry) }
  }

  @observations.sorted_by(entry => Int(entry.status)).map(entry => entry.row())
}

spec fn shows(row: [Text], entry: Entry) -> Bool {
  row.get(0) == entry.name and row.get(1) == entry.status.name
}

fn Entry.row(self) -> List<Text> {
  claim shows(result, self)

  [@name, @status.name, "{@archived}/{@packets}", @incomplete_calibrations.join(", ")]
}
