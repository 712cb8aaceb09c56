#!/usr/bin/env python3
"""Runs a night's backlog through the built program, and checks every cell of every tile.

Arguments: how many scenes, a scene's side and the ground's side, in cells.
"""
import datetime
import os
import random
import sys
import time

from harness import drain, put, read_tile, write

count, side, ground = map(int, sys.argv[1:] or (300, 160, 512))
TILE = 64
random.seed(1)

# It prints its window of the true mask, which is kept beside the mosaic's folder.
HELPER = """
awk -v x=$2 -v y=$3 -v w=$4 -v h=$5 '
  NR == 1 { left = $1; top = $2; next }
  NR - 2 >= y - top + h { exit }
  NR - 2 >= y - top { print substr($0, x - left + 1, w) }' "truth/$name"
"""


def add_clouds(rows, clouds):
    for _ in range(clouds):
        size = random.randrange(1, side // 3)
        x, y = random.randrange(side - size + 1), random.randrange(side - size + 1)
        for row in rows[y:y + size]:
            row[x:x + size] = b"#" * size
    return [row.decode() for row in rows]


# The scenes are made oldest first, so the last one to mark a cell is its newest.
newest = {mark: [[None] * ground for _ in range(ground)] for mark in ".#"}
pieces = 0
for age, number in enumerate(random.sample(range(count), count)):
    name = f"s{number}"
    x, y = random.randrange(ground - side + 1), random.randrange(ground - side + 1)
    rows = [bytearray(b"." * side) for _ in range(side)]
    rough = add_clouds(rows, random.randrange(12))
    truth = add_clouds(rows, random.randrange(3))
    captured = datetime.datetime(2020, 6, 1) + datetime.timedelta(minutes=age)
    put(f"inbox/{name}", 1, x, y, rough, captured=captured.isoformat() + "Z")
    write(f"truth/{name}", "\n".join([f"{x} {y}"] + truth) + "\n")
    pieces += ((x + side - 1) // TILE - x // TILE + 1) * ((y + side - 1) // TILE - y // TILE + 1)
    for down, row in enumerate(truth):
        for across, mark in enumerate(row):
            newest[mark][y + down][x + across] = name

began = time.monotonic()
started = drain(helper=HELPER, tile_size=None, timeout=None).count(": started")
print(f"corrected {started} of {pieces} pieces in {time.monotonic() - began:.1f} s")
assert started < pieces / 2
assert len(os.listdir("m/done")) == count and not os.listdir("m/receipts")

for row in range(ground // TILE):
    for column in range(ground // TILE):
        tile = {"cells": [None] * TILE**2}
        if os.path.exists(f"m/tiles/{column}_{row}.json"):
            tile = read_tile(f"{column}_{row}")
        for i, position in enumerate(tile["cells"]):
            x, y = column * TILE + i % TILE, row * TILE + i // TILE
            if newest["."][y][x]:
                source = tile["sources"][position]
                assert (source["scene"], source["sky"]) == (newest["."][y][x], "clear"), (x, y)
            elif newest["#"][y][x]:
                assert tile["sources"][position]["sky"] == "cloudy", (x, y)
            else:
                assert position is None, (x, y)
