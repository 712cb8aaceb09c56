#!/usr/bin/env python3
"""Withdraws a scene from a large folder, and checks that other work goes on meanwhile.

Arguments: the ground's side and the bad scene's side, in tiles. done/ has scenes of 4 by 4 tiles
that cover the ground twice.
"""
import os
import resource
import subprocess
import sys
import time

from harness import clear, command, expect_tile, put, put_tile, source, withdraw, write_helper

ground, bad = map(int, sys.argv[1:] or (64, 16))
TILE, SIDE = 64, 4
DAYS = {"old": 1, "new": 2, "bad": 3, "pulse": 4}


def name_of(kind, column, row):
    return f"{kind}{column // SIDE}_{row // SIDE}" if kind in ("old", "new") else kind


def put_square(tray, kind, column, row, tiles):
    mask = clear(tiles * TILE, tiles * TILE)
    put(f"{tray}/{name_of(kind, column, row)}", DAYS[kind], column * TILE, row * TILE, mask)


def filled_by(kind, column, row):
    """A tile's name, its cells and their one source."""
    return f"{column}_{row}", [0] * TILE**2, source(name_of(kind, column, row), DAYS[kind])


places = [(column, row) for column in range(ground) for row in range(ground)]
for column, row in places:
    put_tile(*filled_by("bad" if max(column, row) < bad else "new", column, row), size=TILE)
    if column % SIDE == row % SIDE == 0:
        for kind in ["old", "new"]:
            put_square("done", kind, column, row, SIDE)
put_square("done", "bad", 0, 0, bad)
print(len(places), "tiles,", len(os.listdir("m/done")), "scenes in done/")

# This scene's helper is started over and over, and shows whether the worker is getting on.
put_square("inbox", "pulse", ground, ground, 1)
write_helper("[ $name != pulse ] || exit 75; exec cat")
withdraw("bad")
os.sync()

arguments = command("--retry-after 20ms --max-cells 4000000", tile_size=None)
worker = subprocess.Popen(arguments, stderr=subprocess.PIPE, text=True)
try:
    began = last_pulse = time.monotonic()
    longest_gap, closed_at, unsettled = 0, None, 0
    for line in worker.stderr:
        now = time.monotonic()
        assert now - began < 600
        if line.startswith('"pulse"') and not closed_at:
            longest_gap, last_pulse = max(longest_gap, now - last_pulse), now
        elif line.startswith('"bad"'):
            assert f"withdrawn from {(bad * TILE)**2:,} cells in {bad**2:,} tiles" in line, line
            longest_gap, closed_at = max(longest_gap, now - last_pulse), now
        assert not (line.startswith('"old') and "started" in line), line
        unsettled += ("called back" in line) - line.endswith(": done\n")
        if closed_at and not unsettled:
            break
    print(f"withdrawn in {closed_at - began:.1f} s, and refilled after {now - began:.1f} s")
    print(f"the longest gap between the other scene's helpers was {longest_gap:.2f} s")
    assert longest_gap < 3

    # No tile names this one, so the worker is only reading when the signal comes.
    withdraw("old0_0")
    while not os.path.exists("m/withdrawn/old0_0.json"):
        assert worker.poll() is None
        time.sleep(0.01)
    time.sleep(0.05)
    worker.terminate()
    asked_at = time.monotonic()
    worker.communicate(timeout=3)
    print(f"it stopped {time.monotonic() - asked_at:.2f} s after SIGTERM")
finally:
    worker.kill()

peak = resource.getrusage(resource.RUSAGE_CHILDREN).ru_maxrss * 1024
print(f"the peak was {peak / 1e6:.0f} MB")
for column, row in places:
    expect_tile(*filled_by("new", column, row), size=TILE)
