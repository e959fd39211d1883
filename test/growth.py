#!/usr/bin/env python3
"""Dividing the same packets among more observations mustn't multiply the time that a playback takes,
whatever the schedule and the link are like."""
import json
import os
import random
import resource
import shutil
import subprocess

PACKETS = 200_000
FEW, MANY = 20, 4000
SLACK_SECONDS = 1
FACTOR = 4  # A planner that goes over every gap for each observation takes some 20 times as long.


def draw_mission(luck):
    """The first period leaves gaps all over, and the others can repair some or all of them."""
    count = luck.choice([4, 12])
    capacity = int(PACKETS * luck.choice([0.3, 1, 4]) / count)
    commands = luck.choice([1, 16, 300])
    return {
        "light_time": "4h30m",
        "recorder": {"packets": PACKETS, "packets_per_block": 1024, "packet_bytes": 4},
        "periods": [
            {"start": f"{day}d", "end": f"{day}d6h", "capacity": size, "commands": commands}
            for day, size in enumerate([PACKETS] + [capacity] * count, 1)
        ],
        "simulation": {"packet_loss": luck.choice([0.05, 0.3])},
    }


def seconds_to_fly(mission, count):
    """Counts the processor's time, which a busy machine or a slow disk hardly changes."""
    size = PACKETS // count
    observations = [
        {"name": f"o{n}", "first": n * size, "last": n * size + size - 1, "priority": n * 7 % 10}
        for n in range(count)
    ]
    with open("growth.json", "w") as file:
        json.dump({**mission, "observations": observations}, file)

    before = resource.getrusage(resource.RUSAGE_CHILDREN).ru_utime
    subprocess.check_output([os.environ["PROGRAM"], "growth.json", "growth"])
    shutil.rmtree("growth")
    return resource.getrusage(resource.RUSAGE_CHILDREN).ru_utime - before


for seed in range(12):
    mission = draw_mission(random.Random(seed))
    few, many = seconds_to_fly(mission, FEW), seconds_to_fly(mission, MANY)
    assert many <= FACTOR * few + SLACK_SECONDS, f"seed {seed}: {few:.1f} s became {many:.1f} s"
