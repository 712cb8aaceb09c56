#!/usr/bin/env python3
"""Tries each way for a helper to end, with each kind of process that it may leave behind.

The first helper of a run locks a file, and its processes inherit the lock. The next helper notes
when it started, and whether any of them was still there.
"""
import concurrent.futures
import itertools
import json
import os
import subprocess

PROGRAM = os.path.abspath(os.environ["PROGRAM"])
LINGER, GRACE = 2, 3
SLACK = 1.5  # For a busy machine. It's less than either of those.

HELPER = """#!/bin/sh
if [ -e began ]; then
  [ -e next ] || { date +%s.%N > next; flock -n alive true || touch overlapped; }
  exec cat
fi
date +%s.%N > began
exec 9> alive
flock 9
cat
"""

# How a process is left, given the seconds that it would last.
WAYS = {
    "child": "sleep {} &",
    "daemon": "setsid sleep {} > /dev/null 2>&1 &",
    "deaf": "trap '' TERM; sleep {} &",
    "deaf daemon": "trap '' TERM; setsid sleep {} > /dev/null 2>&1 &",
}

MERGED, PUT_OFF = "replaced 4 cells", "the helper said to try later"
LEFT, LATE = "the helper failed: it left a process running", "the helper failed: it took too long"
CANCEL = "mv better.json m/inbox; sleep 60"


def cases():
    """Gives a helper's last lines, its time limit, the verdict, and when its place is free."""
    yield "", "1m", MERGED, 0
    for way, code in itertools.product(WAYS, [0, 1, 75]):
        error = {1: "the helper failed: it exited with 1", 75: PUT_OFF}.get(code)
        yield f"{WAYS[way].format(0.3)} exit {code}", "1m", error or MERGED, 0.3
        yield f"{WAYS[way].format(60)} exit {code}", "1m", error or LEFT, LINGER

    for way in WAYS:
        gone = 1 + GRACE if way.startswith("deaf") else 1

        # The time limit, or the second after printing too much, runs out once it has exited.
        yield f"{WAYS[way].format(60)} exit 0", "1s", LATE, gone
        yield f"{WAYS[way].format(60)} exit 75", "1s", PUT_OFF, gone
        yield f"echo the storage is down; {WAYS[way].format(60)} exit 75", "1m", PUT_OFF, gone

        # These don't exit by themselves.
        yield f"({WAYS[way].format(60)}); trap 'exit 75' TERM; sleep 60 & wait", "1s", LATE, gone
        yield f"({WAYS[way].format(60)}); {CANCEL}", "1m", "overtaken", gone - 1


def check(number, ending, timeout, verdict, free_after):
    def path(name):
        return f"{number}/{name}"

    os.makedirs(path("m/inbox"))
    for name, day, x in [("m/inbox/a", 2, 0), ("m/inbox/b", 1, 2), ("better", 3, 0)]:
        scene = {"captured": f"2020-01-{day:02}T00:00:00Z", "x": x, "y": 0, "mask": ["..", ".."]}
        with open(path(f"{name}.json"), "w") as file:
            json.dump(scene, file)

    # Another thread's child could inherit the file while it's open, and then it couldn't be run.
    subprocess.run(["sh", "-c", "cat > helper; chmod +x helper"], input=HELPER + ending, text=True,
                   cwd=path(""), check=True)
    command = [PROGRAM, "m", "--helper", "./helper", "--tile-size", "2", "--once", "--helpers", "1"]
    command += ["--retry-after", "10ms", "--timeout", timeout]
    run = subprocess.run(command, cwd=path(""), stderr=subprocess.PIPE, text=True, timeout=50)
    with open(path("began")) as began, open(path("next")) as following:
        took = float(following.read()) - float(began.read())

    told = [line for line in run.stderr.splitlines() if line.startswith('"a" on tile')][1]
    overlapped = os.path.exists(path("overlapped"))
    is_right = run.returncode == 0 and told == f'"a" on tile 0_0: {verdict}' and not overlapped

    # A time limit begins a little before the helper can read the clock.
    earliest = free_after - 0.5 if timeout == "1s" else free_after
    if not (is_right and earliest <= took < free_after + SLACK):
        return f"{ending!r}, {timeout}: {told}, exit {run.returncode}, {took=:.2f}, {overlapped=}"


with concurrent.futures.ThreadPoolExecutor(8) as pool:
    runs = [pool.submit(check, number, *case) for number, case in enumerate(cases())]
wrong = [run.result() for run in runs if run.result()]
assert not wrong, "\n".join([f"{len(wrong)} of {len(runs)} went wrong", *wrong])
