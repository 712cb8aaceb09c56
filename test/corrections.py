#!/usr/bin/env python3
"""Has real helpers answer, find cloud, fail and be overtaken."""
import os
import signal

from harness import (
    PATIENCE, calls, drain, expect_tile, put, read, run_cases, running, source, sources, wait_for,
)

# The scene named slow gets a helper that waits for a child, and notes that child's process ID.
SLOW = "[ $name = slow ] || exec cat; sleep 100 & echo $! > pid; mv pid sleeper; wait"


def _wait_for_sleeper():
    wait_for(lambda: os.path.exists("sleeper"), seconds=30)


def _is_sleeper_gone():
    try:
        os.kill(int(read("sleeper")), 0)
    except ProcessLookupError:
        return True
    return False


def a_helper_gets_its_window_and_rough_mask_and_overrules_that_only_within_the_footprint():
    put("inbox/a", 1, x=1, y=1, mask=["#.-", "..."])
    helper = r"""echo "$*" > arguments; cat > rough; printf '.#.\r\n-..\r\n'"""
    assert '"a" on tile 0_0: replaced 4 cells' in drain(helper=helper, tile_size=4)
    assert read("arguments").endswith("m/working/a.json 1 1 3 2\n")
    assert read("rough") == "#.-\n...\n"
    cells = [None] * 4 + [None, 0, 1, None] + [None, None, 0, 0] + [None] * 4
    expect_tile("0_0", cells, source("a", 1), source("a", 1, "cloudy"), size=4)


def an_overtaken_piece_comes_back_when_its_rival_finds_cloud():
    put("inbox/a", 1)
    put("later/b", 2)
    assert '"a" on tile 0_0: overtaken' in drain(helper=r"""
        [ $name = a ] || { printf '..\n#.\n'; exit; }
        [ -e m/later/b.json ] || exec cat
        mv m/later/b.json m/inbox; exec sleep 100""")
    assert calls() == ["a", "b", "a"]
    expect_tile("0_0", [0, 0, 1, 0], source("b", 2), source("a", 1))


def a_fallback_only_gets_a_helper_once_its_rival_has_run_out_of_time_three_times():
    put("inbox/old", 1)
    put("inbox/new", 2)
    helper = "[ $name = old ] || exec sleep 100; cat"
    log = drain("--retry-after 50ms --timeout 700ms", helper, exit_code=3)
    assert '"old" on tile 0_0: replaced 4 cells' in log and calls() == ["new"] * 3 + ["old"]


def a_helper_that_never_stops_printing_fails_and_unexpected_cloud_revives_a_runner_up():
    put("inbox/old", 1)
    put("inbox/hazy", 2)
    put("inbox/chatty", 3)
    helper = r"case $name in chatty) yes ;; hazy) printf '#.\n..\n' ;; *) cat ;; esac"
    log = drain("--retry-after 10ms", helper, exit_code=3)
    assert '"chatty" on tile 0_0: the helper failed: it printed too much' in log
    expect_tile("0_0", [0, 1, 1, 1], source("old", 1), source("hazy", 2))
    assert os.listdir("m/failed") == ["chatty.json"]


def a_helper_that_is_overtaken_is_stopped_along_with_its_child():
    with running(helper=SLOW) as worker:
        put("inbox/slow", 1)
        _wait_for_sleeper()
        put("inbox/better", 2)
        wait_for(lambda: os.path.exists("m/done/slow.json"), seconds=30)
        assert '"slow" on tile 0_0: overtaken' in read("log")
        assert sources() == ["better"] and _is_sleeper_gone() and worker.poll() is None


def a_helper_that_is_running_at_sigterm_is_stopped_along_with_its_child():
    with running(helper=SLOW) as worker:
        put("inbox/slow", 1)
        _wait_for_sleeper()
        worker.terminate()
        assert worker.wait(PATIENCE) == -signal.SIGTERM

    assert _is_sleeper_gone() and os.listdir("m/working") == ["slow.json"]


run_cases()
