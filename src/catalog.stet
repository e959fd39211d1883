// What a playback ends with: how much of each observation is in the archive.
import json { Json }
import unicode
import ./inventory { Inventory }
import ./mission { Mission, Observation }
import ./spans { Span }

pub type Status = complete | partial | unretrieved

pub data Gap { first: Int, last: Int }

pub data Entry {
  name: Text,
  status: Status,
  packets: Int,
  archived: Int,
  missing: List<Gap>,
  incomplete_calibrations: List<Text>,
}

pub data Catalog { observations: List<Entry>, calibrations: List<Entry> }

pub Catalog is Json

spec fn has_all(inventory: Inventory, packets: Span) -> Bool {
  every packet in packets.start..packets.end { inventory.is_missing.get(packet) == false }
}

spec fn has_none(inventory: Inventory, packets: Span) -> Bool {
  every packet in packets.start..packets.end { inventory.is_missing.get(packet) == true }
}

spec fn is_complete(observation: Observation, inventory: Inventory) -> Bool {
  has_all(inventory, observation.packets)
    and every calibration in observation.calibrations { has_all(inventory, calibration.packets) }
}

fn status_of(observation: Observation, inventory: Inventory) -> Status {
  claim (result is :complete) == is_complete(observation, inventory)
  claim (result is :unretrieved) == has_none(inventory, observation.packets)

  is_missing = inventory.is_missing[observation.packets.start..observation.packets.end]
  if not is_missing.has(false) { return :unretrieved }
  is_calibrated =
    observation.calibrations.all(calibration => inventory.gaps(calibration.packets).is_empty())
  if is_calibrated and not is_missing.has(true) { :complete } else { :partial }
}

fn entry_for(observation: Observation, inventory: Inventory) -> Entry {
  claim result.name == observation.name
  claim (result.status is :complete) == is_complete(observation, inventory)
  claim (result.status is :unretrieved) == has_none(inventory, observation.packets)

  gaps = inventory.gaps(observation.packets)
  Entry {
    name: observation.name,
    status: status_of(observation, inventory),
    packets: observation.packets.size(),
    archived: observation.packets.size() - spans.total_size(gaps),
    missing: gaps.map(gap => Gap { first: gap.start, last: gap.end - 1 }),
    incomplete_calibrations: observation.calibrations
      .filter(calibration => not inventory.gaps(calibration.packets).is_empty())
      .map(calibration => calibration.name),
  }
}

pub fn Catalog.new(mission: Mission, inventory: Inventory) -> Catalog {
  claim result.observations.size == mission.observations.size
  claim every at, observation in mission.observations {
    entry = result.observations[at]
    entry.name == observation.name
      and (entry.status is :complete) == is_complete(observation, inventory)
      and (entry.status is :unretrieved) == has_none(inventory, observation.packets)
  }

  claim result.calibrations.size == mission.calibrations.size
  claim every at, calibration in mission.calibrations {
    entry = result.calibrations[at]
    entry.name == calibration.name
      and (entry.status is :complete) == has_all(inventory, calibration.packets)
      and (entry.status is :unretrieved) == has_none(inventory, calibration.packets)
  }

  Catalog {
    observations: mission.observations.map(observation => entry_for(observation, inventory)),
    // A calibration is listed like an observation that needs no calibration of its own.
    calibrations: mission.calibrations.map(calibration => {
      alone = Observation {
        name: calibration.name,
        packets: calibration.packets,
        priority: 0,
        calibrations: [],
      }

      entry_for(alone, inventory)
    }),
  }
}

// Lists the observations for people to read, with the complete ones first.
pub fn Catalog.summary(self) -> Text {
  var rows: List<List<Text>> = [["OBSERVATION", "STATUS", "PACKETS", "LACKS CALIBRATION"]]
  for entry in @observations.sorted_by(entry => Int(entry.status)) {
    lacks = entry.incomplete_calibrations.join(", ")
    rows.push([entry.name, entry.status.name, "{entry.archived}/{entry.packets}", lacks])
  }

  totals =
    Status.all.map(status => "{@observations.count(entry => entry.status == status)} {status.name}")
  "{unicode.format_table(rows, [:left, :left, :right, :left])}\n{totals.join(", ")}\n"
}
