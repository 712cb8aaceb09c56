#!/usr/bin/env python3
"""Counts the built program's helper processes, even those that won't stop or are left behind.

Each helper locks a file in alive/, and its children inherit the lock. So the kernel says who is
alive, whatever the worker believes.
"""
import contextlib
import fcntl
import json
import os
import signal
import subprocess
import sys
import time

GRACE = 3
PATIENCE = 60  # No wait below should come near this. A helper that's never killed outlasts it.


def count_alive():
    count = 0
    for name in os.listdir("alive"):
        with open(f"alive/{name}") as file:
            try:
                fcntl.flock(file, fcntl.LOCK_SH | fcntl.LOCK_NB)
            except BlockingIOError:
                count += 1
    return count


def note(event, scene):
    with open("events", "a") as file:
        print(json.dumps([event, scene, count_alive(), time.monotonic()]), file=file)


def events(event, scene):
    """Returns how many helpers were alive at each such event, and when it was."""
    with open("events") as file:
        noted = [json.loads(line) for line in file if line.endswith("\n")]
    return [(alive, at) for *what, alive, at in noted if what == [event, scene]]


def act_as_helper(scene_file):
    """The scene's name says how the helper behaves."""
    scene = os.path.basename(scene_file).removesuffix(".json")
    signal.signal(signal.SIGTERM, lambda *_: note("term", scene))
    name = f"{scene}.{os.getpid()}"
    lock = open(name, "w")
    fcntl.flock(lock, fcntl.LOCK_EX)
    os.rename(name, f"alive/{name}")
    rough = "" if scene == "deaf" else sys.stdin.read()
    note("start", scene)

    if scene in ("leaves_child", "leaves_daemon") and os.fork() == 0:
        if scene == "leaves_daemon":
            os.setsid()
            os.closerange(0, 3)
        time.sleep(PATIENCE * 2)
        os._exit(0)

    time.sleep(PATIENCE * 2 if scene in ("stubborn", "deaf") else 0.1)
    print(rough, end="")


def wait_for(condition):
    deadline = time.monotonic() + PATIENCE
    while not condition():
        assert time.monotonic() < deadline, "gave up waiting"
        time.sleep(0.02)


def send(name, day, width=2, height=2):
    mask = ["." * width] * height
    with open("m/inbox/.new", "w") as file:
        json.dump({"captured": f"2020-01-{day:02}T00:00:00Z", "x": 0, "y": 0, "mask": mask}, file)
    os.rename("m/inbox/.new", f"m/inbox/{name}.json")


def sources(column=0):
    with open(f"m/tiles/{column}_0.json") as file:
        return [source["scene"] for source in json.load(file)["sources"]]


@contextlib.contextmanager
def running(*options, tile_size=2):
    command = [PROGRAM, "m", "--helper", "./helper", "--tile-size", str(tile_size), *options]
    with open("log", "w") as log, subprocess.Popen(command, stderr=log) as worker:
        try:
            yield worker
        finally:
            worker.kill()


def canceled_helpers_count_until_they_are_killed():
    send("stubborn", 1, width=16)
    with running("--helpers", "3", "--once") as worker:
        wait_for(lambda: len(events("start", "stubborn")) == 3)
        sent = time.monotonic()
        send("better", 2, width=16)
        assert worker.wait(PATIENCE) == 0

    stubborn, better = events("start", "stubborn"), events("start", "better")
    assert (len(stubborn), len(events("term", "stubborn")), len(better)) == (3, 3, 8)
    assert max(alive for alive, _ in stubborn + better) == 3
    assert min(at for _, at in better) >= sent + GRACE
    assert all(sources(column) == ["better"] for column in range(8))


def a_helper_that_leaves_a_process_fails_and_that_process_is_killed():
    send("fallback", 1)
    send("leaves_child", 2)
    send("leaves_daemon", 3)
    with running("--helpers", "1", "--retry-after", "10ms", "--once") as worker:
        assert worker.wait(PATIENCE) == 3

    for scene, tries in [("leaves_daemon", 3), ("leaves_child", 3), ("fallback", 1)]:
        assert [alive for alive, _ in events("start", scene)] == [1] * tries
    with open("log") as log:
        assert log.read().count("it left a process running") == 6
    assert sources() == ["fallback"]


def a_helper_may_share_its_rows_among_a_pool_of_processes():
    with open("helper", "w") as file:
        file.write(f"""#!{sys.executable}
import multiprocessing, sys
if __name__ == "__main__":
    with multiprocessing.get_context("forkserver").Pool(2) as pool:
        print(*pool.map(str, sys.stdin.read().split()), sep="\\n")
""")
    send("pooled", 1, width=20)
    with running("--retry-after", "10ms", "--once") as worker:
        assert worker.wait(PATIENCE) == 0

    with open("log") as log:
        assert "failed" not in log.read()
    assert all(sources(column) == ["pooled"] for column in range(10))


def the_worker_outlives_its_helpers_at_sigterm():
    send("stubborn", 1, width=16)
    with running() as worker:
        wait_for(lambda: len(events("start", "stubborn")) == 4)
        worker.terminate()
        assert worker.wait(PATIENCE) == -signal.SIGTERM

    assert len(events("term", "stubborn")) == 4
    assert os.listdir("m/working") == ["stubborn.json"]


def helpers_die_with_a_worker_that_is_killed():
    send("stubborn", 1, width=16)
    with running() as worker:
        wait_for(lambda: len(events("start", "stubborn")) == 4)
        worker.kill()
        wait_for(lambda: count_alive() == 0)


def a_helper_that_has_only_part_of_its_input_is_killed_at_once():
    send("deaf", 1, width=1024, height=1024)
    with running("--once", tile_size=1024) as worker:
        wait_for(lambda: events("start", "deaf"))
        send("better", 2, width=1024, height=1024)
        assert worker.wait(PATIENCE) == 0

    assert not events("term", "deaf") and sources() == ["better"]


if len(sys.argv) > 1:
    act_as_helper(sys.argv[1])
    sys.exit()

PROGRAM = os.path.abspath(os.environ["PROGRAM"])
top = os.getcwd()
with open(__file__) as file:
    script = file.read()

for case in [
    canceled_helpers_count_until_they_are_killed,
    a_helper_that_leaves_a_process_fails_and_that_process_is_killed,
    a_helper_may_share_its_rows_among_a_pool_of_processes,
    the_worker_outlives_its_helpers_at_sigterm,
    helpers_die_with_a_worker_that_is_killed,
    a_helper_that_has_only_part_of_its_input_is_killed_at_once,
]:
    print(case.__name__, flush=True)
    os.makedirs(f"{top}/{case.__name__}/m/inbox")
    os.chdir(f"{top}/{case.__name__}")
    os.mkdir("alive")
    open("events", "w").close()
    with open("helper", "w") as file:
        file.write(script)
    os.chmod("helper", 0o755)
    case()
    assert count_alive() == 0
