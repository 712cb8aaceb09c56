"""What the scripts in this folder share. It isn't a test, so it doesn't begin with #!.

`stet test --scripts` runs each script in an empty folder, with the built program in PROGRAM. The
mosaic's folder is always m, and a scene's age is always a day of June 2020.
"""
import ast
import contextlib
import json
import os
import subprocess
import sys
import time

PROGRAM = os.path.abspath(os.environ["PROGRAM"])
PATIENCE = 60  # No wait should come near this many seconds.


def read(path):
    with open(path) as file:
        return file.read()


@contextlib.contextmanager
def writing(path):
    """Makes any missing folders. A running worker never sees a part of the file."""
    folder = os.path.dirname(path) or "."
    os.makedirs(folder, exist_ok=True)
    with open(f"{folder}/.new", "w") as file:
        yield file
    os.rename(f"{folder}/.new", path)


def write(path, text):
    with writing(path) as file:
        file.write(text)


def put(path, day, x=0, y=0, mask=("..", ".."), **more):
    """Puts a scene in the mosaic's folder, as in put("inbox/a", 1)."""
    scene = {"captured": f"2020-06-{day:02}T10:00:00Z", "x": x, "y": y, "mask": mask}

    # This is streamed, since the script's own peak of memory would count toward the worker's.
    with writing(f"m/{path}.json") as file:
        json.dump(scene | more, file)


def clear(width, height):
    """A mask with no cloud."""
    return ["." * width] * height


def withdraw(name):
    write(f"m/withdraw/{name}.txt", "")


def source(scene, day, sky="clear", **more):
    """An entry in a tile's sources."""
    return {"scene": scene, "captured": f"2020-06-{day:02}T10:00:00.000Z", **more, "sky": sky}


def tile_text(cells, *legend, size=2):
    """A tile's file, just as the worker would write it."""
    tile = {"size": size, "sources": legend, "cells": cells}
    return json.dumps(tile, separators=(",", ":")) + "\n"


def put_tile(name, cells, *legend, size=2):
    write(f"m/tiles/{name}.json", tile_text(cells, *legend, size=size))


def expect_tile(name, cells, *legend, size=2):
    """Checks a tile byte for byte."""
    found = read(f"m/tiles/{name}.json")
    assert found == tile_text(cells, *legend, size=size), (name, found[:1000])


def read_tile(name="0_0"):
    return json.loads(read(f"m/tiles/{name}.json"))


def sources(name="0_0"):
    """The scenes that a tile names."""
    return [entry["scene"] for entry in read_tile(name)["sources"]]


def picture(name="0_0"):
    """Gives each cell's scene, in capitals if it's clear, or "-" if it has none."""
    tile = read_tile(name)
    names = [s["scene"].upper() if s["sky"] == "clear" else s["scene"] for s in tile["sources"]]
    return " ".join("-" if at is None else names[at] for at in tile["cells"])


def write_helper(script):
    """The helper notes its call, and runs this shell script with its scene's name in $name."""
    preamble = '#!/bin/sh\nname=${1##*/}\nname=${name%.json}\necho "$name" >> calls\n'
    write("helper", preamble + script)
    os.chmod("helper", 0o755)
    write("calls", "")


def calls():
    """The scenes that got a helper in the last run, in order."""
    return read("calls").split()


def command(options, tile_size=2):
    """With a tile size of None, the option is left out."""
    sized = ["--tile-size", str(tile_size)] if tile_size else []
    return [PROGRAM, "m", "--helper", "./helper", *sized, *options.split()]


def drain(options="", helper="exec cat", exit_code=0, tile_size=2, timeout=PATIENCE):
    """Runs the worker until it has nothing left to do, and returns its log."""
    write_helper(helper)
    line = command(f"--once {options}", tile_size)
    run = subprocess.run(line, stderr=subprocess.PIPE, text=True, timeout=timeout)
    assert run.returncode == exit_code, (run.returncode, run.stderr[-1000:])
    return run.stderr


@contextlib.contextmanager
def running(options="", helper="exec cat", tile_size=2):
    """Gives the worker's process, and kills it at the end. It logs to a file named log."""
    write_helper(helper)
    line = command(options, tile_size)
    with open("log", "w") as log, subprocess.Popen(line, stderr=log) as worker:
        try:
            yield worker
        finally:
            worker.kill()


def wait_for(condition, seconds=PATIENCE):
    deadline = time.monotonic() + seconds
    while not condition():
        assert time.monotonic() < deadline, "gave up waiting"
        time.sleep(0.02)


def run_cases(after_each=lambda: None):
    """Runs each function of the script whose name doesn't begin with _, in a new folder.

    They're found in its text, so one that's below this call, or has another's name, is an error
    and isn't skipped.
    """
    script = sys.modules["__main__"]
    top = os.getcwd()
    for node in ast.parse(read(script.__file__)).body:
        if isinstance(node, ast.FunctionDef) and not node.name.startswith("_"):
            print(node.name, flush=True)
            os.makedirs(f"{top}/{node.name}/m/inbox")
            os.chdir(f"{top}/{node.name}")
            getattr(script, node.name)()
            after_each()
