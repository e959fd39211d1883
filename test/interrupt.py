#!/usr/bin/env python3
"""Signals playbacks in the middle of a long plan. Each has to end within five seconds, with its
table and its catalog, and leave the plan for a resume to make."""
import json
import os
import signal
import subprocess
import time

TIME_LIMIT = 5


def mission_with(calibration_size, observations):
    return {
        "light_time": "4h30m",
        "recorder": {"packets": 1_000_000, "packets_per_block": 1024, "packet_bytes": 16},
        "calibrations": [{"name": "c", "first": 0, "last": calibration_size - 1}],
        "observations": observations,
        "periods": [
            {"start": f"{day}d9h", "end": f"{day}d15h", "capacity": 150_000, "commands": 50}
            for day in range(8)
        ],
        "simulation": {"packet_loss": 0.2},
    }


def calibrated(count):
    return [
        {
            "name": f"o{n}",
            "first": 100_000 + 45 * n,
            "last": 100_044 + 45 * n,
            "priority": n * 7 % 10,
            "calibrations": ["c"],
        }
        for n in range(count)
    ]


def interrupt(name, mission, kind):
    """Sends the signal during the second plan, which has the first period's losses to make up."""
    with open(f"{name}.json", "w") as file:
        json.dump(mission, file)

    command = [os.environ["PROGRAM"], f"{name}.json", name, "--timeline"]
    with subprocess.Popen(command, stdout=subprocess.PIPE, text=True) as run:
        try:
            assert any("period 1  archived" in line for line in run.stdout), name
            while not is_planning_again(name):
                time.sleep(0.01)
            time.sleep(0.2)
            run.send_signal(kind)
            signal.alarm(TIME_LIMIT)
            rest = run.stdout.read()
            assert run.wait() == -kind, name
        finally:
            signal.alarm(0)
            run.kill()

    assert "period 2" not in rest and "\n0 complete, " in rest, name
    with open(f"{name}/catalog.json") as file:
        catalog = json.load(file)
    assert len(catalog["observations"]) == len(mission["observations"]), name
    assert catalog["calibrations"][0]["status"] == "partial", name

    # With just a few of the observations, the plan is quick.
    with open(f"{name}.json", "w") as file:
        json.dump({**mission, "observations": mission["observations"][:3]}, file)
    resumed = subprocess.check_output([*command, "--resume"], text=True)
    assert resumed.startswith(" 24h00m00s  period 2  requested"), name


def is_planning_again(folder):
    with open(f"{folder}/journal") as file:
        return "period_ended" in file.read()


def too_late(*_):
    raise TimeoutError(f"it's still running {TIME_LIMIT} s after the signal")


signal.signal(signal.SIGALRM, too_late)
signal.signal(signal.SIGINT, signal.default_int_handler)  # So that the program doesn't ignore it.

interrupt("shared", mission_with(100_000, calibrated(20_000)), signal.SIGTERM)

# Nor may the catalog take time for each packet of each observation, whatever they share.
nested = [{**one, "first": one["first"] // 2 + 200_000, "last": 999_999} for one in calibrated(20_000)]
interrupt("nested", mission_with(200_000, nested), signal.SIGINT)

spoiled = [{**one, "discard": n % 2 == 1} for n, one in enumerate(calibrated(20_000))]
interrupt("spoiled", mission_with(1_000_000, spoiled), signal.SIGTERM)
