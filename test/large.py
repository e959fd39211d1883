#!/usr/bin/env python3
"""Plays back missions of a million packets in limited time, and compares each timeline and catalog
with a separate reading of packets.bin."""
import json
import os
import subprocess
import zlib

PACKETS = 1_000_000
PACKET_BYTES = 16
TIME_LIMIT = 60  # Each takes a second or two. Trying the gaps one by one takes minutes.


def numbers(run):
    return set(range(run["first"], run["last"] + 1))


def periods(count, hours_apart, capacity, commands):
    return [
        {"start": f"{start}h", "end": f"{start + 6}h", "capacity": capacity, "commands": commands}
        for start in range(9, 9 + count * hours_apart, hours_apart)
    ]


def read_archive(folder):
    archived = set()
    with open(f"{folder}/packets.bin", "rb") as file:
        while frame := file.read(PACKET_BYTES + 8):
            number = int.from_bytes(frame[:4], "big")
            assert zlib.crc32(frame[:-4]) == int.from_bytes(frame[-4:], "big"), number
            assert number not in archived, number
            archived.add(number)
    return archived


def check_catalog(mission, entries, archived):
    assert len(entries) == len(mission["observations"])
    whole_calibrations = {one["name"] for one in mission["calibrations"] if numbers(one) <= archived}
    for observation, entry in zip(mission["observations"], entries):
        missing = numbers(observation) - archived
        is_calibrated = set(observation["calibrations"]) <= whole_calibrations
        assert {number for gap in entry["missing"] for number in numbers(gap)} == missing, entry
        assert (entry["status"] == "discarded") == observation.get("discard", False), entry
        if entry["status"] == "discarded":
            continue
        assert (entry["status"] == "complete") == (is_calibrated and not missing), entry
        assert (entry["status"] == "unretrieved") == (missing == numbers(observation)), entry


def read_requests(mission, timeline):
    """Returns the ranges that each period was asked for."""
    requests = [[] for _ in mission["periods"]]
    for words in map(str.split, timeline.splitlines()):
        if words[3:4] == ["requested"]:
            ends = words[4].rstrip(",").split("-")
            requests[int(words[2]) - 1].append(range(int(ends[0]), int(ends[-1]) + 1))
    for period, asked in zip(mission["periods"], requests):
        assert len(asked) <= period["commands"], period
        assert sum(map(len, asked)) <= period["capacity"], period
    return requests


def fly(name, **mission):
    """Returns the catalog's observations, and the ranges that each period was asked for."""
    mission["light_time"] = "4h30m"
    mission["recorder"] = {"packets": PACKETS, "packets_per_block": 1024, "packet_bytes": PACKET_BYTES}
    with open(f"{name}.json", "w") as file:
        json.dump(mission, file)

    command = [os.environ["PROGRAM"], f"{name}.json", name, "--timeline"]
    timeline = subprocess.check_output(command, text=True, timeout=TIME_LIMIT)
    with open(f"{name}/catalog.json") as file:
        entries = json.load(file)["observations"]

    check_catalog(mission, entries, read_archive(name))
    return entries, read_requests(mission, timeline)


many = {
    "calibrations": [{"name": f"c{n}", "first": n * 50, "last": n * 50 + 39} for n in range(20)],
    "observations": [
        {
            "name": f"o{n}",
            "first": n * 1000,
            "last": n * 1000 + 990,
            "priority": n * 7 % 10,
            "calibrations": [f"c{n % 20}"],
        }
        for n in range(1, 1000)
    ],
}
one = {
    "calibrations": [],
    "observations": [{"name": "all", "first": 0, "last": PACKETS - 1, "calibrations": []}],
}

faults = {"command_loss": 0.02, "packet_loss": 0.01, "packet_damage": 0.005}
entries, _ = fly("small-periods", **many, periods=periods(200, 8, 6000, 16), simulation=faults)
assert {entry["status"] for entry in entries} == {"complete", "partial", "unretrieved"}

# These leave tens of thousands of gaps for a few commands. Nothing is in flight at an uplink.
for name, wanted, commands, loss in [
    ("scattered", one, 20, 0.05),
    ("scattered-many", many, 20, 0.05),
    ("half-lost", one, 2000, 0.5),
]:
    daily = periods(8, 24, 300_000, commands)
    entries, requests = fly(name, **wanted, periods=daily, simulation={"packet_loss": loss})
    missing = {number for entry in entries for gap in entry["missing"] for number in numbers(gap)}

    # No capacity went unused that could have stretched a range to a packet that never came.
    for asked in requests:
        spare = 300_000 - sum(map(len, asked))
        near = {n for one in asked for n in range(one.start - spare, one.stop + spare)}
        assert asked and not (near & missing).difference(*asked), name

# Each of these observations is left with ten gaps.
tiny = {
    "calibrations": [],
    "observations": [
        {"name": f"o{n}", "first": n * 50, "last": n * 50 + 49, "priority": n * 7 % 10, "calibrations": []}
        for n in range(PACKETS // 50)
    ],
}
entries, _ = fly("tiny", **tiny, periods=periods(8, 24, PACKETS, 20), simulation={"packet_loss": 0.2})
assert sum(entry["status"] == "complete" for entry in entries) > 0.99 * len(entries)

# Every other one is discarded, so requests have to bridge them.
spoiled = {**tiny, "observations": [{**o, "discard": n % 2 == 1} for n, o in enumerate(tiny["observations"])]}
entries, _ = fly("spoiled", **spoiled, periods=periods(8, 24, PACKETS, 20), simulation={"packet_loss": 0.2})
assert sum(entry["status"] == "complete" for entry in entries) > 0.99 * len(entries[::2])
assert all(entry["archived"] == 0 for entry in entries[1::2])

# All of these share one long calibration.
shared = {
    "calibrations": [{"name": "flat", "first": 0, "last": 199_999}],
    "observations": [
        {"name": f"o{n}", "first": n * 200, "last": n * 200 + 199, "calibrations": ["flat"]}
        for n in range(1000, 5000)
    ],
}
entries, _ = fly("shared", **shared, periods=periods(200, 8, 6000, 16))
assert all(entry["status"] == "complete" for entry in entries)
