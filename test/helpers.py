#!/usr/bin/env python3
"""Counts the built program's helper processes, even those that won't stop or are left behind."""
import os
import shlex
import signal
import sys
import time

import counted_helper
from counted_helper import count_alive, events
from harness import PATIENCE, clear, drain, put, read, run_cases, running, sources, wait_for, write

GRACE = 3
PYTHON = shlex.quote(sys.executable)
COUNTED = f'exec {PYTHON} {shlex.quote(counted_helper.__file__)} "$name"'


def canceled_helpers_count_until_they_are_killed():
    put("inbox/stubborn", 1, mask=clear(16, 2))
    with running("--helpers 3 --once", COUNTED) as worker:
        wait_for(lambda: len(events("start", "stubborn")) == 3)
        sent = time.monotonic()
        put("inbox/better", 2, mask=clear(16, 2))
        assert worker.wait(PATIENCE) == 0

    stubborn, better = events("start", "stubborn"), events("start", "better")
    assert (len(stubborn), len(events("term", "stubborn")), len(better)) == (3, 3, 8)
    assert max(alive for alive, _ in stubborn + better) == 3
    assert min(at for _, at in better) >= sent + GRACE
    assert all(sources(f"{column}_0") == ["better"] for column in range(8))


def a_helper_that_leaves_a_process_fails_and_that_process_is_killed():
    put("inbox/fallback", 1)
    put("inbox/leaves_child", 2)
    put("inbox/leaves_daemon", 3)
    with running("--helpers 1 --retry-after 10ms --once", COUNTED) as worker:
        assert worker.wait(PATIENCE) == 3

    for scene, tries in [("leaves_daemon", 3), ("leaves_child", 3), ("fallback", 1)]:
        assert [alive for alive, _ in events("start", scene)] == [1] * tries
    assert read("log").count("it left a process running") == 6
    assert sources() == ["fallback"]


def a_helper_may_share_its_rows_among_a_pool_of_processes():
    write("pool.py", """
import multiprocessing, sys
if __name__ == "__main__":
    with multiprocessing.get_context("forkserver").Pool(2) as pool:
        print(*pool.map(str, sys.stdin.read().split()), sep="\\n")
""")
    put("inbox/pooled", 1, mask=clear(20, 2))
    assert "failed" not in drain("--retry-after 10ms", f"exec {PYTHON} pool.py")
    assert all(sources(f"{column}_0") == ["pooled"] for column in range(10))


def the_worker_outlives_its_helpers_at_sigterm():
    put("inbox/stubborn", 1, mask=clear(16, 2))
    with running(helper=COUNTED) as worker:
        wait_for(lambda: len(events("start", "stubborn")) == 4)
        worker.terminate()
        assert worker.wait(PATIENCE) == -signal.SIGTERM

    assert len(events("term", "stubborn")) == 4
    assert os.listdir("m/working") == ["stubborn.json"]


def helpers_die_with_a_worker_that_is_killed():
    put("inbox/stubborn", 1, mask=clear(16, 2))
    with running(helper=COUNTED) as worker:
        wait_for(lambda: len(events("start", "stubborn")) == 4)
        worker.kill()
        wait_for(lambda: count_alive() == 0)


def a_helper_that_has_only_part_of_its_input_is_killed_at_once():
    put("inbox/deaf", 1, mask=clear(1024, 1024))
    with running("--once", COUNTED, tile_size=1024) as worker:
        wait_for(lambda: events("start", "deaf"))
        put("inbox/better", 2, mask=clear(1024, 1024))
        assert worker.wait(PATIENCE) == 0

    assert not events("term", "deaf") and sources() == ["better"]


def _expect_none_alive():
    assert count_alive() == 0


run_cases(after_each=_expect_none_alive)
