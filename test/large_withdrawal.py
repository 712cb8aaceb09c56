#!/usr/bin/env python3
"""Withdraws a scene from a large folder, and checks that other work goes on meanwhile.

Arguments: the ground's side and the bad scene's side, in tiles. done/ has scenes of 4 by 4 tiles
that cover the ground twice.
"""
import json
import os
import resource
import subprocess
import sys
import time

ground, bad = map(int, sys.argv[1:] or (64, 16))
TILE, SIDE = 64, 4
DAYS = {"old": "2020-01-01", "new": "2020-01-02", "bad": "2020-01-03"}


def put(path, day, column, row, tiles):
    scene = {"captured": f"{day}T00:00:00Z", "x": column * TILE, "y": row * TILE}
    with open(f"m/{path}.json", "w") as file:
        json.dump(scene | {"mask": ["." * tiles * TILE] * (tiles * TILE)}, file)


def tile_of(kind, column, row):
    name = "bad" if kind == "bad" else f"{kind}{column // SIDE}_{row // SIDE}"
    source = f'{{"scene":"{name}","captured":"{DAYS[kind]}T00:00:00.000Z","sky":"clear"}}'
    return f'{{"size":{TILE},"sources":[{source}],"cells":[{"0," * (TILE**2 - 1)}0]}}\n'


def start():
    command = [os.environ["PROGRAM"], "m", "--helper", "./helper", "--retry-after", "20ms"]
    return subprocess.Popen([*command, "--max-cells", "4000000"], stderr=subprocess.PIPE, text=True)


for folder in ["inbox", "done", "tiles", "withdraw"]:
    os.makedirs(f"m/{folder}")
places = [(column, row) for column in range(ground) for row in range(ground)]
for column, row in places:
    with open(f"m/tiles/{column}_{row}.json", "w") as file:
        file.write(tile_of("bad" if max(column, row) < bad else "new", column, row))
    if column % SIDE == row % SIDE == 0:
        for kind in ["old", "new"]:
            put(f"done/{kind}{column // SIDE}_{row // SIDE}", DAYS[kind], column, row, SIDE)
put("done/bad", DAYS["bad"], 0, 0, bad)
print(len(places), "tiles,", len(os.listdir("m/done")), "scenes in done/")

# This scene's helper is started over and over, and shows whether the worker is getting on.
put("inbox/pulse", "2020-02-01", ground, ground, 1)
with open("helper", "w") as file:
    file.write("#!/bin/sh\ncase $1 in *pulse.json) exit 75 ;; esac\nexec cat\n")
os.chmod("helper", 0o755)
open("m/withdraw/bad.txt", "w").close()
os.sync()

worker = start()
try:
    began = last_pulse = time.monotonic()
    longest_gap, closed_at, unsettled = 0, None, 0
    for line in worker.stderr:
        now = time.monotonic()
        assert now - began < 600
        if line.startswith('"pulse"') and not closed_at:
            longest_gap, last_pulse = max(longest_gap, now - last_pulse), now
        elif line.startswith('"bad"'):
            assert f"withdrawn from {(bad * TILE)**2:,} cells in {bad**2:,} tiles" in line, line
            longest_gap, closed_at = max(longest_gap, now - last_pulse), now
        assert not (line.startswith('"old') and "started" in line), line
        unsettled += ("called back" in line) - line.endswith(": done\n")
        if closed_at and not unsettled:
            break
    print(f"withdrawn in {closed_at - began:.1f} s, and refilled after {now - began:.1f} s")
    print(f"the longest gap between the other scene's helpers was {longest_gap:.2f} s")
    assert longest_gap < 3

    # No tile names this one, so the worker is only reading when the signal comes.
    open("m/withdraw/old0_0.txt", "w").close()
    while not os.path.exists("m/withdrawn/old0_0.json"):
        assert worker.poll() is None
        time.sleep(0.01)
    time.sleep(0.05)
    worker.terminate()
    asked_at = time.monotonic()
    worker.communicate(timeout=3)
    print(f"it stopped {time.monotonic() - asked_at:.2f} s after SIGTERM")
finally:
    worker.kill()

peak = resource.getrusage(resource.RUSAGE_CHILDREN).ru_maxrss * 1024
print(f"the peak was {peak / 1e6:.0f} MB")
for column, row in places:
    with open(f"m/tiles/{column}_{row}.json") as file:
        assert file.read() == tile_of("new", column, row), (column, row)
