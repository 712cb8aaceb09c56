#!/usr/bin/env python3
"""Has real helpers fail or say to try later, and scenes wait for room."""
import json
import os
import subprocess

PROGRAM = os.path.abspath(os.environ["PROGRAM"])


def send(name, day, x=0, mask=("..", "..")):
    with open(f"m/inbox/{name}.json", "w") as file:
        json.dump({"captured": f"2020-06-{day:02}T10:00:00Z", "x": x, "y": 0, "mask": mask}, file)


def drain(options, helper="cat", exit_code=0):
    """Returns the log. The helper is a shell script, which has its scene's name in $name."""
    with open("helper", "w") as file:
        file.write('#!/bin/sh\nname=$(basename "$1" .json)\necho $name >> calls\n' + helper)
    os.chmod("helper", 0o755)
    command = [PROGRAM, "m", "--helper", "./helper", "--tile-size", "2", "--once", *options.split()]
    run = subprocess.run(command, stderr=subprocess.PIPE, text=True, timeout=60)
    assert run.returncode == exit_code, run.stderr[-1000:]
    return run.stderr


def calls():
    with open("calls") as file:
        return file.read().split()


def an_outage_shorter_than_two_waits_is_survived():
    send("a", 1)
    assert '"a": done' in drain("--retry-after 700ms", """
        now=$(date +%s%N)
        [ -e first ] || echo $now > first
        [ $((now - $(cat first))) -ge 1000000000 ] || exit 1
        cat""")


def three_failures_give_a_piece_up_even_with_75s_between():
    send("a", 1)
    helper = "case $(wc -l < calls) in 1|3|5) exit 1 ;; 2|4) exit 75 ;; esac; cat"
    drain("--retry-after 50ms", helper, exit_code=3)
    assert len(calls()) == 5 and os.listdir("m/failed") == ["a.json"]


def try_later_uses_no_try():
    send("a", 1)
    assert '"a": done' in drain("--retry-after 50ms", "[ $(wc -l < calls) -gt 5 ] || exit 75; cat")


def nor_does_it_after_a_message():
    send("a", 1)
    helper = "[ $(wc -l < calls) -gt 50 ] || { echo the storage is down; exit 75; }; cat"
    assert "failed" not in drain("--retry-after 1ms", helper)


def a_waiting_piece_frees_its_helper_and_holds_back_its_fallback():
    send("new", 3)
    send("old", 2)
    send("beside", 1, x=2, mask=[".."])
    drain("--retry-after 500ms --helpers 1", "[ $name != new ] || grep -q beside calls && cat")
    assert calls() == ["new", "beside", "new"]


def a_wait_of_no_time_is_refused():
    assert "--retry-after" in drain("--retry-after 0s", exit_code=2)


def no_smaller_scene_goes_ahead():
    # These count for 4, 8 and 4. The oldest is worth most, and would fit beside the newest.
    send("new", 3, mask=["."])
    send("wide", 2, x=5, mask=[".."])
    send("old", 1, x=10)
    drain("--max-cells 8 --helpers 1")
    assert calls() == ["new", "wide", "wide", "old"]


def a_scene_that_could_never_fit_is_rejected():
    send("wide", 2, x=5, mask=[".."])
    assert "8 cells, and --max-cells is 7" in drain("--max-cells 7", exit_code=3)


def a_fallback_that_waited_for_room_is_revived():
    send("new", 2)
    send("old", 1)
    drain("--max-cells 4", "if [ $name = new ]; then tr . '#'; else cat; fi")
    assert calls() == ["new", "old"]


def thousands_of_scenes_go_through_one_at_a_time():
    # This would run out of time if each had to wait for a reading of the inbox.
    for i in range(2000):
        send(f"s{i:04}", 1, x=i % 20 * 2)
    drain("--max-cells 4")
    assert calls() == [f"s{i:04}" for i in range(20)] and len(os.listdir("m/done")) == 2000


top = os.getcwd()
for case in [
    an_outage_shorter_than_two_waits_is_survived,
    three_failures_give_a_piece_up_even_with_75s_between,
    try_later_uses_no_try,
    nor_does_it_after_a_message,
    a_waiting_piece_frees_its_helper_and_holds_back_its_fallback,
    a_wait_of_no_time_is_refused,
    no_smaller_scene_goes_ahead,
    a_scene_that_could_never_fit_is_rejected,
    a_fallback_that_waited_for_room_is_revived,
    thousands_of_scenes_go_through_one_at_a_time,
]:
    print(case.__name__, flush=True)
    os.makedirs(f"{top}/{case.__name__}/m/inbox")
    os.chdir(f"{top}/{case.__name__}")
    case()
