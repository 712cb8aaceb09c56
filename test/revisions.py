#!/usr/bin/env python3
"""Sends revisions to the built program, with real helpers, and checks its tiles byte for byte."""
import json
import os
import subprocess

PROGRAM = os.path.abspath(os.environ["PROGRAM"])
MONDAY, TUESDAY = "2020-06-01T10:00:00.000Z", "2020-06-02T10:00:00.000Z"


def put(path, captured=MONDAY, x=0, y=0, mask=("..", ".."), **more):
    with open(f"m/{path}.json", "w") as file:
        json.dump({"captured": captured, "x": x, "y": y, "mask": mask, **more}, file)


def source(scene, captured=MONDAY, sky="clear", **more):
    return {"scene": scene, "captured": captured, **more, "sky": sky}


def tile_text(cells, sources):
    return json.dumps({"size": 2, "sources": sources, "cells": cells}, separators=(",", ":")) + "\n"


def put_tile(name, cells, *sources):
    with open(f"m/tiles/{name}.json", "w") as file:
        file.write(tile_text(cells, sources))


def expect_tile(name, cells, *sources):
    with open(f"m/tiles/{name}.json") as file:
        found = file.read()
    assert found == tile_text(cells, sources), found


def drain(options="", exit_code=0):
    """Returns the scenes that got a helper, in order, and the log."""
    with open("helper", "w") as file:
        file.write('#!/bin/sh\nbasename "$1" .json >> ran\nexec cat\n')
    os.chmod("helper", 0o755)
    open("ran", "w").close()
    command = [PROGRAM, "m", "--helper", "./helper", "--tile-size", "2", "--once", *options.split()]
    run = subprocess.run(command, stderr=subprocess.PIPE, text=True, timeout=60)
    assert run.returncode == exit_code, run.stderr[-1000:]
    with open("ran") as file:
        return file.read().split(), run.stderr


def a_second_delivery_takes_the_cells_that_it_covers_in_an_old_tile():
    put_tile("0_0", [0, 0, 1, 0], source("first"), source("first", sky="cloudy"))
    put("inbox/second", mask=["..", "#-"], revision=1)
    assert drain()[0] == ["second"]
    clear, cloudy = source("second", revision=1), source("second", sky="cloudy", revision=1)
    expect_tile("0_0", [0, 0, 1, 2], clear, cloudy, source("first"))


def no_helper_for_an_equal_or_lower_revision_or_for_cloud_over_cloud():
    clear, cloudy = source("kept", revision=2), source("kept", sky="cloudy", revision=2)
    put_tile("0_0", [0] * 4, clear)
    put_tile("1_0", [0] * 4, cloudy)
    put("inbox/equal", revision=2)
    put("inbox/lower", revision=1)
    put("inbox/plain")
    put("inbox/cloud", x=2, mask=["##", "##"], revision=3)
    assert drain()[0] == []
    expect_tile("0_0", [0] * 4, clear)
    expect_tile("1_0", [0] * 4, cloudy)


def only_the_highest_of_three_gets_a_helper(options=""):
    for name, revision in [("a", 0), ("b", 10), ("c", 2)]:
        put(f"inbox/{name}", revision=revision)
    assert drain(options)[0] == ["b"]
    expect_tile("0_0", [0] * 4, source("b", revision=10))


def the_highest_is_taken_up_first():
    only_the_highest_of_three_gets_a_helper("--max-cells 4")


def a_newer_capture_beats_any_revision_of_an_older_one():
    put_tile("0_0", [0, 0, 1, 1], source("mon", revision=5), source("tue", TUESDAY))
    put("inbox/wide", TUESDAY, mask=[".."])
    put("inbox/redo", y=1, mask=[".."], revision=9)
    assert drain()[0] == ["wide"]
    expect_tile("0_0", [0, 0, 1, 1], source("wide", TUESDAY), source("tue", TUESDAY))


def a_cell_five_seconds_fresher_goes_before_four_that_gain_a_revision():
    later = "2020-06-01T10:00:05.000Z"
    put_tile("0_0", [0] * 4, source("tue", TUESDAY))
    put_tile("1_0", [0] * 4, source("mon"))
    put("inbox/redo", TUESDAY, revision=7)
    put("inbox/fresh", later, x=2, mask=["."])
    assert drain("--helpers 1")[0] == ["fresh", "redo"]
    expect_tile("0_0", [0] * 4, source("redo", TUESDAY, revision=7))
    expect_tile("1_0", [0, 1, 1, 1], source("fresh", later), source("mon"))


def withdrawing_the_highest_brings_back_the_next():
    put("done/a")
    for name, revision in [("b", 2), ("c", 1), ("d", 3)]:
        put(f"done/{name}", revision=revision)
    put_tile("0_0", [0] * 4, source("d", revision=3))
    open("m/withdraw/d.txt", "w").close()
    assert drain()[0] == ["b"]
    expect_tile("0_0", [0] * 4, source("b", revision=2))


def a_negative_revision_is_rejected():
    put("working/a", revision=-1)
    ran, log = drain(exit_code=3)
    assert ran == [] and "revision" in log and os.listdir("m/rejected") == ["a.json"]


top = os.getcwd()
for case in [
    a_second_delivery_takes_the_cells_that_it_covers_in_an_old_tile,
    no_helper_for_an_equal_or_lower_revision_or_for_cloud_over_cloud,
    only_the_highest_of_three_gets_a_helper,
    the_highest_is_taken_up_first,
    a_newer_capture_beats_any_revision_of_an_older_one,
    a_cell_five_seconds_fresher_goes_before_four_that_gain_a_revision,
    withdrawing_the_highest_brings_back_the_next,
    a_negative_revision_is_rejected,
]:
    print(case.__name__, flush=True)
    for folder in ["inbox", "working", "done", "tiles", "withdraw"]:
        os.makedirs(f"{top}/{case.__name__}/m/{folder}")
    os.chdir(f"{top}/{case.__name__}")
    case()
    assert not os.listdir("m/inbox") and not os.listdir("m/working")
