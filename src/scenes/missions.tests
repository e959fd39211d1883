// The missions that several subjects share, and what the tests know about them.
import server/scenarios { start_command, wait }

// The second period's requests leave before the first one's are answered.
pub const small_mission = `
  {
    "light_time": "2h",
    "recorder": {"packets": 60, "packets_per_block": 10, "packet_bytes": 8},
    "calibrations": [{"name": "dark", "first": 0, "last": 4}],
    "observations": [
      {"name": "map", "first": 5, "last": 24, "priority": 1, "calibrations": ["dark"]},
      {"name": "dust", "first": 25, "last": 59, "priority": 9}
    ],
    "periods": [
      {"start": "4h", "end": "5h", "capacity": 15, "commands": 2},
      {"start": "6h", "end": "7h", "capacity": 15, "commands": 2}
    ]
  }
  `

pub const small_summary = """
  OBSERVATION  STATUS    PACKETS  LACKS CALIBRATION
  map          complete    20/20
  dust         partial      5/35

  1 complete, 1 partial, 0 unretrieved

  """

// A whole run of small_mission archives 30 packets, and a frame adds 8 bytes to the 8 of each.
pub const small_frame_size = 16
pub const small_archive_size = 30 * small_frame_size

// More file operations than any run of small_mission makes.
pub const file_operations = 150

// Starts small_mission at an hour a second, and returns at 5h30m. Its first period is then over,
// and its second has yet to be answered.
pub fn start_and_wait_for_first_period() -> scenarios.HostProcess {
  process = start_command("mission.json out --speed 3600")
  wait(5500ms)
  process
}

pub const four_observations = `
  {
    "light_time": "1h",
    "recorder": {"packets": 40, "packets_per_block": 10},
    "observations": [
      {"name": "a", "first": 0, "last": 9, "priority": 4},
      {"name": "b", "first": 10, "last": 19, "priority": 3},
      {"name": "c", "first": 20, "last": 24, "priority": 2},
      {"name": "d", "first": 30, "last": 34, "priority": 1}
    ],
    "periods": [
      {"start": "2h", "end": "3h", "capacity": 10, "commands": 1},
      {"start": "6h", "end": "7h", "capacity": 10, "commands": 1},
      {"start": "10h", "end": "11h", "capacity": 10, "commands": 2}
    ]
  }
  `

pub const four_complete = """
  OBSERVATION  STATUS    PACKETS  LACKS CALIBRATION
  a            complete    10/10
  b            complete    10/10
  c            complete      5/5
  d            complete      5/5

  4 complete, 0 partial, 0 unretrieved

  """
