#!/usr/bin/env python3
"""Plays back a million packets, and compares the catalog with a separate reading of packets.bin."""
import json
import os
import subprocess
import zlib

PACKETS = 1_000_000
PACKET_BYTES = 16

calibrations = [{"name": f"c{n}", "first": n * 50, "last": n * 50 + 39} for n in range(20)]
observations = [
    {
        "name": f"o{n}",
        "first": n * 1000,
        "last": n * 1000 + 990,
        "priority": n * 7 % 10,
        "calibrations": [f"c{n % 20}"],
    }
    for n in range(1, 1000)
]
mission = {
    "light_time": "4h30m",
    "recorder": {"packets": PACKETS, "packets_per_block": 1024, "packet_bytes": PACKET_BYTES},
    "calibrations": calibrations,
    "observations": observations,
    "periods": [
        {"start": f"{9 + 8 * n}h", "end": f"{15 + 8 * n}h", "capacity": 6000, "commands": 16}
        for n in range(200)
    ],
    "simulation": {"command_loss": 0.02, "packet_loss": 0.01, "packet_damage": 0.005},
}
with open("mission.json", "w") as file:
    json.dump(mission, file)

subprocess.run([os.environ["PROGRAM"], "mission.json", "out"], check=True, stdout=subprocess.DEVNULL)

archived = set()
with open("out/packets.bin", "rb") as file:
    while frame := file.read(PACKET_BYTES + 8):
        number = int.from_bytes(frame[:4], "big")
        assert zlib.crc32(frame[:-4]) == int.from_bytes(frame[-4:], "big"), number
        assert number not in archived, number
        archived.add(number)


def numbers(run):
    return set(range(run["first"], run["last"] + 1))


with open("out/catalog.json") as file:
    entries = json.load(file)["observations"]

assert len(entries) == len(observations)
assert {entry["status"] for entry in entries} == {"complete", "partial", "unretrieved"}

whole_calibrations = {one["name"] for one in calibrations if numbers(one) <= archived}
for observation, entry in zip(observations, entries):
    missing = numbers(observation) - archived
    is_calibrated = set(observation["calibrations"]) <= whole_calibrations
    assert {number for gap in entry["missing"] for number in numbers(gap)} == missing, entry
    assert (entry["status"] == "complete") == (is_calibrated and not missing), entry
    assert (entry["status"] == "unretrieved") == (missing == numbers(observation)), entry
