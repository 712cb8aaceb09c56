#!/usr/bin/env python3
"""Works through large clear scenes that lie side by side, and checks the worker's peak memory.

It takes some minutes. Run it with PROGRAM set to the built program.
Arguments: how many scenes, and a scene's side in cells.
"""
import os
import resource
import sys
import tempfile
import time

sys.path.append(os.path.join(os.path.dirname(__file__), "..", "test"))
from harness import clear, drain, put

count, side = map(int, sys.argv[1:] or (8, 5490))
TILE = 64

with tempfile.TemporaryDirectory() as top:
    os.chdir(top)
    for i in range(count):
        put(f"inbox/s{i}", 1, x=i * side, mask=clear(side, side))

    began = time.monotonic()
    drain(tile_size=None, timeout=None)
    peak = resource.getrusage(resource.RUSAGE_CHILDREN).ru_maxrss * 1024
    print(f"{time.monotonic() - began:.0f} s, {peak / 1e9:.2f} GB")
    assert len(os.listdir("m/done")) == count
    assert len(os.listdir("m/tiles")) == -(-count * side // TILE) * -(-side // TILE)
    assert peak < 4e9
