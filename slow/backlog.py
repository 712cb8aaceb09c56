#!/usr/bin/env python3
"""Works through large clear scenes that lie side by side, and checks the worker's peak memory.

It takes some minutes. Run it with PROGRAM set to the built program.
Arguments: how many scenes, and a scene's side in cells.
"""
import json
import os
import resource
import subprocess
import sys
import tempfile
import time

count, side = map(int, sys.argv[1:] or (8, 5490))
PROGRAM = os.path.abspath(os.environ["PROGRAM"])
TILE = 64

with tempfile.TemporaryDirectory() as top:
    os.chdir(top)
    os.makedirs("m/inbox")
    with open("helper", "w") as file:
        file.write("#!/bin/sh\nexec cat\n")
    os.chmod("helper", 0o755)
    mask = ["." * side] * side
    for i in range(count):
        scene = {"captured": "2020-01-01T00:00:00Z", "x": i * side, "y": 0, "mask": mask}
        with open(f"m/inbox/s{i}.json", "w") as file:
            json.dump(scene, file)

    began = time.monotonic()
    run = subprocess.run(
        [PROGRAM, "m", "--helper", "./helper", "--once"], stderr=subprocess.PIPE, text=True
    )
    peak = resource.getrusage(resource.RUSAGE_CHILDREN).ru_maxrss * 1024
    print(f"{time.monotonic() - began:.0f} s, {peak / 1e9:.2f} GB")
    assert run.returncode == 0, run.stderr[-1000:]
    assert len(os.listdir("m/done")) == count
    assert len(os.listdir("m/tiles")) == -(-count * side // TILE) * -(-side // TILE)
    assert peak < 4e9
