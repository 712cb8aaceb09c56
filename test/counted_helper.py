"""The helper that helpers.py runs, which notes how many helpers are alive. It isn't a test.

Each helper locks a file in alive/, and its children inherit the lock. So the kernel says who is
alive, whatever the worker believes.
"""
import fcntl
import glob
import json
import os
import signal
import sys
import time

from harness import PATIENCE

FOREVER = PATIENCE * 2  # A helper that's never killed outlasts the test's patience.


def count_alive():
    count = 0
    for path in glob.glob("alive/*"):
        with open(path) as file:
            try:
                fcntl.flock(file, fcntl.LOCK_SH | fcntl.LOCK_NB)
            except BlockingIOError:
                count += 1
    return count


def note(event, scene):
    with open("events", "a") as file:
        print(json.dumps([event, scene, count_alive(), time.monotonic()]), file=file)


def events(event, scene):
    """Returns how many helpers were alive at each such event, and when it was."""
    if not os.path.exists("events"):
        return []
    with open("events") as file:
        noted = [json.loads(line) for line in file if line.endswith("\n")]
    return [(alive, at) for *what, alive, at in noted if what == [event, scene]]


def correct(scene):
    """The scene's name says how the helper behaves."""
    signal.signal(signal.SIGTERM, lambda *_: note("term", scene))
    name = f"{scene}.{os.getpid()}"
    lock = open(name, "w")
    fcntl.flock(lock, fcntl.LOCK_EX)
    os.makedirs("alive", exist_ok=True)
    os.rename(name, f"alive/{name}")
    rough = "" if scene == "deaf" else sys.stdin.read()
    note("start", scene)

    if scene in ("leaves_child", "leaves_daemon") and os.fork() == 0:
        if scene == "leaves_daemon":
            os.setsid()
            os.closerange(0, 3)
        time.sleep(FOREVER)
        os._exit(0)

    time.sleep(FOREVER if scene in ("stubborn", "deaf") else 0.1)
    print(rough, end="")


if __name__ == "__main__":
    correct(sys.argv[1])
