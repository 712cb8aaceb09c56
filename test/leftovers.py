#!/usr/bin/env python3
"""Tries each way for a helper to end, with each kind of process that it may leave behind.

The first helper of a run locks a file, and its processes inherit the lock. The next helper notes
when it started, and whether any of them was still there.
"""
import concurrent.futures
import itertools
import os

from harness import drain, put, read

LINGER, GRACE = 2, 3
SLACK = 1.5  # For a busy machine. It's less than either of those.

HELPER = """
if [ -e began ]; then
  [ -e next ] || { date +%s.%N > next; flock -n alive true || touch overlapped; }
  exec cat
fi
date +%s.%N > began
exec 9> alive
flock 9
cat
"""

# How a process is left, given the seconds that it would last.
WAYS = {
    "child": "sleep {} &",
    "daemon": "setsid sleep {} > /dev/null 2>&1 &",
    "deaf": "trap '' TERM; sleep {} &",
    "deaf daemon": "trap '' TERM; setsid sleep {} > /dev/null 2>&1 &",
}

MERGED, PUT_OFF = "replaced 4 cells", "the helper said to try later"
LEFT, LATE = "the helper failed: it left a process running", "the helper failed: it took too long"
CANCEL = "mv m/later/better.json m/inbox; sleep 60"


def cases():
    """Gives a helper's last lines, its time limit, the verdict, and when its place is free."""
    yield "", "1m", MERGED, 0
    for way, code in itertools.product(WAYS, [0, 1, 75]):
        error = {1: "the helper failed: it exited with 1", 75: PUT_OFF}.get(code)
        yield f"{WAYS[way].format(0.3)} exit {code}", "1m", error or MERGED, 0.3
        yield f"{WAYS[way].format(60)} exit {code}", "1m", error or LEFT, LINGER

    for way in WAYS:
        gone = 1 + GRACE if way.startswith("deaf") else 1

        # The time limit, or the second after printing too much, runs out once it has exited.
        yield f"{WAYS[way].format(60)} exit 0", "1s", LATE, gone
        yield f"{WAYS[way].format(60)} exit 75", "1s", PUT_OFF, gone
        yield f"echo the storage is down; {WAYS[way].format(60)} exit 75", "1m", PUT_OFF, gone

        # These don't exit by themselves.
        yield f"({WAYS[way].format(60)}); trap 'exit 75' TERM; sleep 60 & wait", "1s", LATE, gone
        yield f"({WAYS[way].format(60)}); {CANCEL}", "1m", "overtaken", gone - 1


def check(folder, ending, timeout, verdict, free_after):
    """Returns what went wrong, if anything did."""
    os.mkdir(folder)
    os.chdir(folder)
    put("inbox/a", 2)
    put("inbox/b", 1, x=2)
    put("later/better", 3)
    options = f"--helpers 1 --retry-after 10ms --timeout {timeout}"
    try:
        log = drain(options, HELPER + ending, timeout=50)
    except AssertionError as failure:
        return f"{ending!r}, {timeout}: {failure}"

    took = float(read("next")) - float(read("began"))
    told = [line for line in log.splitlines() if line.startswith('"a" on tile')][1]
    overlapped = os.path.exists("overlapped")
    is_right = told == f'"a" on tile 0_0: {verdict}' and not overlapped

    # A time limit begins a little before the helper can read the clock.
    earliest = free_after - 0.5 if timeout == "1s" else free_after
    if not (is_right and earliest <= took < free_after + SLACK):
        return f"{ending!r}, {timeout}: {told}, {took=:.2f}, {overlapped=}"


# The cases run in processes and not in threads, since each changes to a folder of its own.
if __name__ == "__main__":
    with concurrent.futures.ProcessPoolExecutor(8) as pool:
        runs = [pool.submit(check, f"{os.getcwd()}/{i}", *case) for i, case in enumerate(cases())]
    wrong = [run.result() for run in runs if run.result()]
    assert not wrong, "\n".join([f"{len(wrong)} of {len(runs)} went wrong", *wrong])
