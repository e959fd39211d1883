#!/usr/bin/env python3
"""Listing the same packets as more observations mustn't multiply the time that a playback takes,
whether they divide the packets or share them."""
import json
import os
import random
import resource
import shutil
import subprocess

PACKETS = 200_000
SLACK_SECONDS = 1
FACTOR = 4  # A planner that goes over every gap for each observation takes some 20 times as long.


def mission_with(capacities, commands, loss):
    return {
        "light_time": "4h30m",
        "recorder": {"packets": PACKETS, "packets_per_block": 1024, "packet_bytes": 4},
        "periods": [
            {"start": f"{day}d", "end": f"{day}d6h", "capacity": capacity, "commands": commands}
            for day, capacity in enumerate(capacities, 1)
        ],
        "simulation": {"packet_loss": loss},
    }


def divided(count):
    size = PACKETS // count
    return [
        {"name": f"o{n}", "first": n * size, "last": n * size + size - 1, "priority": n * 7 % 10}
        for n in range(count)
    ]


def seconds_to_fly(mission, observations):
    """Counts the processor's time, which a busy machine or a slow disk hardly changes."""
    with open("growth.json", "w") as file:
        json.dump({**mission, "observations": observations}, file)

    before = resource.getrusage(resource.RUSAGE_CHILDREN).ru_utime
    subprocess.check_output([os.environ["PROGRAM"], "growth.json", "growth"])
    shutil.rmtree("growth")
    return resource.getrusage(resource.RUSAGE_CHILDREN).ru_utime - before


def check_growth(name, mission, few, many):
    short, long = seconds_to_fly(mission, few), seconds_to_fly(mission, many)
    assert long <= FACTOR * short + SLACK_SECONDS, f"{name}: {short:.1f} s became {long:.1f} s"


# The first period leaves gaps all over, and the others can repair some or all of them.
for seed in range(12):
    luck = random.Random(seed)
    count = luck.choice([4, 12])
    capacities = [PACKETS] + [int(PACKETS * luck.choice([0.3, 1, 4]) / count)] * count
    mission = mission_with(capacities, luck.choice([1, 16, 300]), luck.choice([0.05, 0.3]))
    check_growth(f"seed {seed}", mission, divided(20), divided(4000))

# Nothing is lost here, since a gap that observations share does take time for each of them.
mission = mission_with([PACKETS // 100] * 100, 4, 0)
mission["calibrations"] = [{"name": "flat", "first": 0, "last": PACKETS // 2}]
for name, change in [
    ("calibrated", {"calibrations": ["flat"]}),
    ("same start", {"first": 0}),
    ("same end", {"last": PACKETS - 1}),
]:
    few, many = ([{**one, **change} for one in divided(count)] for count in (5, 500))
    check_growth(name, mission, few, many)
