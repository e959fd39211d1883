// What each period is asked for, and how its answers are taken in.
import server/scenarios
import /src/main { expect_timeline }

test "an observation that can be finished isn't passed over for a less important one"
    with scenarios {
  mission = `
    {
      "light_time": "1h",
      "recorder": {"packets": 50, "packets_per_block": 10},
      "observations": [
        {"name": "big", "first": 0, "last": 19, "priority": 9},
        {"name": "a", "first": 20, "last": 23, "priority": 5},
        {"name": "b", "first": 30, "last": 35, "priority": 4},
        {"name": "c", "first": 40, "last": 44, "priority": 3}
      ],
      "periods": [{"start": "2h", "end": "3h", "capacity": 10, "commands": 2}]
    }
    `

  expect_timeline(mission, """
      0h00m00s  period 1  requested 20-23, due 2h24m00s
      0h00m00s  period 1  requested 30-35, due 3h00m00s
      2h24m00s  period 1  archived 20-23 (0 damaged, 0 not needed)
      3h00m00s  period 1  archived 30-35 (0 damaged, 0 not needed)
      3h00m00s  period 1  ordered erasure of blocks 2-3
    OBSERVATION  STATUS       PACKETS  LACKS CALIBRATION
    a            complete         4/4
    b            complete         6/6
    big          unretrieved     0/20
    c            unretrieved      0/5

    2 complete, 0 partial, 2 unretrieved

    """)
}

test "a period with no commands can't help to finish an observation" with scenarios {
  mission = `
    {
      "light_time": "1h",
      "recorder": {"packets": 60, "packets_per_block": 10},
      "observations": [
        {"name": "a", "first": 0, "last": 9},
        {"name": "b", "first": 50, "last": 57},
        {"name": "c", "first": 20, "last": 27}
      ],
      "periods": [
        {"start": "2h", "end": "3h", "capacity": 10, "commands": 1},
        {"start": "6h", "end": "7h", "capacity": 50, "commands": 0}
      ]
    }
    `

  expect_timeline(mission, """
      0h00m00s  period 1  requested 50-57, due 2h48m00s
      2h48m00s  period 1  archived 50-57 (0 damaged, 0 not needed)
      3h00m00s  period 1  ordered erasure of blocks 5
      7h00m00s  period 2  ordered erasure of blocks 5
    OBSERVATION  STATUS       PACKETS  LACKS CALIBRATION
    b            complete         8/8
    a            unretrieved     0/10
    c            unretrieved      0/8

    1 complete, 0 partial, 2 unretrieved

    """)
}

test "damaged packets are asked for again, and their block is kept" with scenarios {
  mission = `
    {
      "light_time": "1h",
      "recorder": {"packets": 10, "packets_per_block": 10},
      "observations": [{"name": "a", "first": 0, "last": 9}],
      "periods": [
        {"start": "2h", "end": "3h", "capacity": 10, "commands": 1},
        {"start": "5h", "end": "6h", "capacity": 10, "commands": 1}
      ],
      "simulation": {"packet_damage": 1}
    }
    `

  expect_timeline(mission, """
      0h00m00s  period 1  requested 0-9, due 3h00m00s
      3h00m00s  period 1  archived none (10 damaged, 0 not needed)
      3h00m00s  period 2  requested 0-9, due 6h00m00s
      6h00m00s  period 2  archived none (10 damaged, 0 not needed)
    OBSERVATION  STATUS       PACKETS  LACKS CALIBRATION
    a            unretrieved     0/10

    0 complete, 0 partial, 1 unretrieved

    """)
}

test "the first answer that's due in a second is credited with all that came in it" with scenarios {
  mission = `
    {
      "light_time": "1h",
      "recorder": {"packets": 30, "packets_per_block": 10},
      "observations": [
        {"name": "a", "first": 0, "last": 0},
        {"name": "b", "first": 10, "last": 10},
        {"name": "c", "first": 20, "last": 23}
      ],
      "periods": [{"start": "2h", "end": "2h2s", "capacity": 6, "commands": 3}]
    }
    `

  expect_timeline(mission, """
      0h00m00s  period 1  requested 0, due 2h00m01s
      0h00m00s  period 1  requested 10, due 2h00m01s
      0h00m00s  period 1  requested 20-23, due 2h00m02s
      2h00m01s  period 1  archived 0,10,20 (0 damaged, 0 not needed)
      2h00m01s  period 1  archived none (0 damaged, 0 not needed)
      2h00m02s  period 1  archived 21-23 (0 damaged, 0 not needed)
      2h00m02s  period 1  ordered erasure of blocks 0-2
    OBSERVATION  STATUS    PACKETS  LACKS CALIBRATION
    a            complete      1/1
    b            complete      1/1
    c            complete      4/4

    3 complete, 0 partial, 0 unretrieved

    """)
}
