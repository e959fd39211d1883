// Which blocks are ordered erased.
import server/scenarios
import /src/main { expect_timeline }

test "the blocks between two observations are kept" with scenarios {
  mission = `
    {
      "light_time": "1h",
      "recorder": {"packets": 40, "packets_per_block": 10},
      "observations": [
        {"name": "a", "first": 0, "last": 9},
        {"name": "b", "first": 30, "last": 39}
      ],
      "periods": [{"start": "2h", "end": "3h", "capacity": 20, "commands": 2}]
    }
    `

  expect_timeline(mission, """
      0h00m00s  period 1  requested 0-9, due 2h30m00s
      0h00m00s  period 1  requested 30-39, due 3h00m00s
      2h30m00s  period 1  archived 0-9 (0 damaged, 0 not needed)
      3h00m00s  period 1  archived 30-39 (0 damaged, 0 not needed)
      3h00m00s  period 1  ordered erasure of blocks 0,3
    OBSERVATION  STATUS    PACKETS  LACKS CALIBRATION
    a            complete    10/10
    b            complete    10/10

    2 complete, 0 partial, 0 unretrieved

    """)
}

test "unlisted packets go with the wanted ones that share their block" with scenarios {
  mission = `
    {
      "light_time": "1h",
      "recorder": {"packets": 30, "packets_per_block": 10},
      "observations": [{"name": "a", "first": 12, "last": 14}],
      "periods": [{"start": "2h", "end": "3h", "capacity": 3, "commands": 1}]
    }
    `

  expect_timeline(mission, """
      0h00m00s  period 1  requested 12-14, due 3h00m00s
      3h00m00s  period 1  archived 12-14 (0 damaged, 0 not needed)
      3h00m00s  period 1  ordered erasure of blocks 1
    OBSERVATION  STATUS    PACKETS  LACKS CALIBRATION
    a            complete      3/3

    1 complete, 0 partial, 0 unretrieved

    """)
}

test "there's no erase order if nothing has arrived" with scenarios {
  mission = `
    {
      "light_time": "1h",
      "recorder": {"packets": 30, "packets_per_block": 10},
      "observations": [{"name": "a", "first": 0, "last": 9}],
      "periods": [{"start": "2h", "end": "3h", "capacity": 10, "commands": 1}],
      "simulation": {"seed": 1, "packet_loss": 1}
    }
    `

  expect_timeline(mission, """
      0h00m00s  period 1  requested 0-9, due 3h00m00s
      3h00m00s  period 1  archived none (0 damaged, 0 not needed)
    OBSERVATION  STATUS       PACKETS  LACKS CALIBRATION
    a            unretrieved     0/10

    0 complete, 0 partial, 1 unretrieved

    """)
}

test "a block that was requested only as a bridge is kept" with scenarios {
  mission = `
    {
      "light_time": "1h",
      "recorder": {"packets": 30, "packets_per_block": 10},
      "calibrations": [{"name": "dark", "first": 5, "last": 9}],
      "observations": [{"name": "a", "first": 20, "last": 24, "calibrations": ["dark"]}],
      "periods": [{"start": "2h", "end": "3h", "capacity": 20, "commands": 1}]
    }
    `

  expect_timeline(mission, """
      0h00m00s  period 1  requested 5-24, due 3h00m00s
      3h00m00s  period 1  archived 5-9,20-24 (0 damaged, 10 not needed)
      3h00m00s  period 1  ordered erasure of blocks 0,2
    OBSERVATION  STATUS    PACKETS  LACKS CALIBRATION
    a            complete      5/5

    1 complete, 0 partial, 0 unretrieved

    """)
}

test "each order names every erasable block, even one of an unused calibration" with scenarios {
  mission = `
    {
      "light_time": "1h",
      "recorder": {"packets": 25, "packets_per_block": 10},
      "calibrations": [{"name": "spare", "first": 22, "last": 24}],
      "observations": [{"name": "a", "first": 0, "last": 9}],
      "periods": [
        {"start": "2h", "end": "3h", "capacity": 5, "commands": 1},
        {"start": "6h", "end": "7h", "capacity": 5, "commands": 1},
        {"start": "10h", "end": "11h", "capacity": 3, "commands": 1}
      ]
    }
    `

  expect_timeline(mission, """
      0h00m00s  period 1  requested 0-4, due 3h00m00s
      3h00m00s  period 1  archived 0-4 (0 damaged, 0 not needed)
      4h00m00s  period 2  requested 5-9, due 7h00m00s
      7h00m00s  period 2  archived 5-9 (0 damaged, 0 not needed)
      7h00m00s  period 2  ordered erasure of blocks 0
      8h00m00s  period 3  requested 22-24, due 11h00m00s
     11h00m00s  period 3  archived 22-24 (0 damaged, 0 not needed)
     11h00m00s  period 3  ordered erasure of blocks 0,2
    OBSERVATION  STATUS    PACKETS  LACKS CALIBRATION
    a            complete    10/10

    1 complete, 0 partial, 0 unretrieved

    """)
}

test "a mission that lists nothing erases nothing" with scenarios {
  mission = `
    {
      "light_time": "1h",
      "recorder": {"packets": 20, "packets_per_block": 10},
      "observations": [],
      "periods": [{"start": "2h", "end": "3h", "capacity": 10, "commands": 1}]
    }
    `

  expect_timeline(mission, """
    OBSERVATION  STATUS  PACKETS  LACKS CALIBRATION

    0 complete, 0 partial, 0 unretrieved

    """)
}
