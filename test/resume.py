#!/usr/bin/env python3
"""Stops playbacks of a million packets by pauses, kills and a full disk, resumes them in limited
time, and compares them with unbroken ones."""
import filecmp
import json
import os
import random
import resource
import shutil
import signal
import subprocess
import time

PACKETS = 1_000_000
TIME_LIMIT = 30  # Each run takes a second or two. Rebooking requests one by one takes minutes.


def command(folder, *options):
    return [os.environ["PROGRAM"], "resume.json", folder, *options]


def fly(folder, *options, exit_code=0, **settings):
    run = subprocess.run(command(folder, *options), capture_output=True, timeout=TIME_LIMIT, **settings)
    assert run.returncode == exit_code, run.stderr


def begin(capacities, commands, loss):
    """Leaves one playback that ran to its end, and one that's paused with requests in flight."""
    mission = {
        "light_time": "4h30m",
        "recorder": {"packets": PACKETS, "packets_per_block": 4, "packet_bytes": 16},
        "observations": [{"name": "all", "first": 0, "last": PACKETS - 1}],
        "periods": [
            {"start": f"{day}d", "end": f"{day}d5m", "capacity": capacity, "commands": commands}
            for day, capacity in enumerate(capacities, 1)
        ],
        "simulation": {"packet_loss": loss, "packet_damage": 0.01},
    }
    with open("resume.json", "w") as file:
        json.dump(mission, file)

    fly("unbroken")
    fly("stopped", "--resume", exit_code=2)
    assert not os.path.exists("stopped")
    fly("stopped", "--until", "40h")


def finish():
    fly("stopped", "--resume")
    for name in ["packets.bin", "catalog.json"]:
        assert filecmp.cmp(f"unbroken/{name}", f"stopped/{name}", shallow=False), name
    shutil.rmtree("unbroken")
    shutil.rmtree("stopped")


def leave_little_room():
    size = os.path.getsize("stopped/packets.bin") + 1001
    signal.signal(signal.SIGXFSZ, signal.SIG_IGN)
    resource.setrlimit(resource.RLIMIT_FSIZE, (size, size))


begin([100_000] * 20, 20, 0.05)
fly("stopped", "--resume", exit_code=1, preexec_fn=leave_little_room)
luck = random.Random(1)
for _ in range(12):
    with subprocess.Popen(command("stopped", "--resume"), stdout=subprocess.DEVNULL) as run:
        time.sleep(luck.uniform(0, 0.25))
        run.send_signal(luck.choice([signal.SIGKILL, signal.SIGTERM]))
finish()

# A quarter of a million requests are in flight at the pause.
begin([PACKETS] * 2, PACKETS, 0.5)
finish()
