#!/usr/bin/env python3
"""Withdraws scenes from the built program, with real helpers."""
import json
import os
import subprocess

PROGRAM = os.path.abspath(os.environ["PROGRAM"])


def put(path, day, x=0, mask=("..", "..")):
    with open(f"m/{path}.json", "w") as file:
        json.dump({"captured": f"2020-06-{day:02}T10:00:00Z", "x": x, "y": 0, "mask": mask}, file)


def put_tile(name, cells, *sources):
    legend = [
        {"scene": scene, "captured": f"2020-06-{day:02}T10:00:00.000Z", "sky": sky}
        for scene, day, sky in sources
    ]
    with open(f"m/tiles/{name}.json", "w") as file:
        json.dump({"size": 2, "sources": legend, "cells": cells}, file)


def tile(name="0_0"):
    """Gives each cell's scene, in capitals if it's clear, or "-" if it has none."""
    with open(f"m/tiles/{name}.json") as file:
        saved = json.load(file)
    names = [s["scene"].upper() if s["sky"] == "clear" else s["scene"] for s in saved["sources"]]
    return " ".join("-" if at is None else names[at] for at in saved["cells"])


def withdraw(name):
    open(f"m/withdraw/{name}.txt", "w").close()


def drain(options="", helper="cat", exit_code=0):
    """Returns the log. The helper is a shell script, which has its scene's name in $name."""
    with open("helper", "w") as file:
        file.write('#!/bin/sh\nname=$(basename "$1" .json)\n' + helper)
    os.chmod("helper", 0o755)
    command = [PROGRAM, "m", "--helper", "./helper", "--tile-size", "2", "--once"]
    command += ["--retry-after", "50ms", *options.split()]
    run = subprocess.run(command, stderr=subprocess.PIPE, text=True, timeout=60)
    assert run.returncode == exit_code, run.stderr[-1000:]
    return run.stderr


def runners_up_return_and_the_name_is_barred_but_a_corrected_delivery_is_not():
    put("done/mon", 1)
    put("done/tue", 2, mask=[".#", ".."])
    put("done/bad", 3, mask=["..", "#."])
    put_tile("0_0", [0, 0, 1, 0], ("bad", 3, "clear"), ("tue", 2, "clear"))
    withdraw("bad")
    assert '"bad": withdrawn from 3 cells in 1 tile' in drain()
    assert tile() == "TUE MON TUE TUE"
    assert sorted(os.listdir("m/withdrawn")) == ["bad.json", "bad.txt"]
    assert sorted(os.listdir("m/done")) == ["mon.json", "tue.json"]

    put("inbox/bad", 3, mask=["..", "#."])
    assert "withdrawn" in drain(exit_code=3)

    put("inbox/redo", 3, mask=["..", "#."])
    withdraw("bad")
    assert "replaced 3 cells" in drain() and not os.listdir("m/withdraw")


def a_scene_whose_file_was_cleared_out_is_withdrawn():
    put("done/haze", 1, x=2, mask=["#..."])
    put("failed/broken", 2)
    put_tile("0_0", [0, 0, 0, 0], ("gone", 3, "clear"))
    put_tile("1_0", [0, 1, None, None], ("gone", 3, "clear"), ("haze", 1, "clear"))
    put_tile("2_0", [0, 0, None, None], ("haze", 1, "cloudy"))
    withdraw("gone")
    assert "withdrawn from 5 cells in 2 tiles" in drain()
    assert [tile(f"{i}_0") for i in range(3)] == ["- - - -", "haze HAZE - -", "haze haze - -"]


def a_piece_that_was_dropped_as_beaten_comes_back():
    put("done/bad", 3)
    put_tile("0_0", [0, 0, 0, 0], ("bad", 3, "clear"))
    put("inbox/old", 2, mask=["....", "...."])
    assert "withdrawn from 4 cells in 1 tile" in drain(helper="""
        [ -e m/withdrawn/bad.txt ] && exec cat
        [ -e asked ] || touch asked m/withdraw/bad.txt
        exit 75""")
    assert tile("0_0") == tile("1_0") == "OLD OLD OLD OLD"


def a_helper_that_answers_as_it_is_canceled_is_ignored():
    put("inbox/bad", 3)
    put("inbox/old", 2)
    assert '"old" on tile 0_0: replaced 4 cells' in drain(helper="""
        [ $name = bad ] || exec cat
        mask=$(cat)
        trap 'echo "$mask"; exit 0' TERM
        touch m/withdraw/bad.txt
        for i in $(seq 150); do sleep 0.1; done
        exit 1""")
    assert tile() == "OLD OLD OLD OLD"


def a_scene_that_only_gets_75_gives_up_its_room():
    put("inbox/stuck", 3)
    put("inbox/next", 2, x=2)
    assert '"next": done' in drain("--max-cells 4", """
        [ $name = stuck ] || exec cat
        [ -e asked ] || touch asked m/withdraw/stuck.txt
        exit 75""")


def a_note_that_was_put_in_withdrawn_by_mistake_stops_no_request():
    put("done/old", 1)
    put("done/a", 2)
    put_tile("0_0", [0, 0, 0, 0], ("a", 2, "clear"))
    os.mkdir("m/withdrawn")
    with open("m/withdrawn/a.txt", "w") as note:
        note.write("first")
    withdraw("a")
    assert '"a": withdrawn from 4 cells in 1 tile' in drain() and tile() == "OLD OLD OLD OLD"
    assert sorted(os.listdir("m/withdrawn")) == ["a.json", "a.txt"] and not os.listdir("m/withdraw")
    with open("m/withdrawn/a.txt") as note:
        assert note.read() == "first"


def moving_rejected_files_back_shows_no_withdrawn_imagery():
    put("done/a", 1)
    withdraw("a")
    drain()
    for _ in range(2):
        put("inbox/a", 1)
        drain(exit_code=3)
    subprocess.run("mv m/rejected/* m/inbox", shell=True, check=True)
    drain(exit_code=3)
    assert not os.listdir("m/tiles")
    assert os.listdir("m/rejected") == ["a.json"] and os.listdir("m/inbox") == ["a.json.2"]

    # A sender's own name with a number is like any other.
    put("inbox/a.2", 1)
    drain()
    assert tile() == "A.2 A.2 A.2 A.2"


def a_typo_exits_with_3():
    put("done/mon", 1)
    put_tile("0_0", [0, 0, 0, 0], ("mon", 1, "clear"))
    withdraw("mno")
    assert "unknown scene" in drain(exit_code=3) and tile() == "MON MON MON MON"


def any_name_can_be_withdrawn():
    names = ['a "b"\n\\c', "é", "n" * 250, os.fsdecode(b"\xff")]
    put("inbox/old", 1, mask=["." * len(names)])
    for x, name in enumerate(names):
        put(f"inbox/{name}", 2, x=x, mask=["."])
    drain()
    for name in names:
        withdraw(name)
    assert drain().count("withdrawn from 1 cell in 1 tile") == len(names)
    assert tile("0_0") == tile("1_0") == "OLD OLD - -"

    # No scene's file could have so long a name.
    withdraw("n" * 251)
    assert "unknown scene" in drain(exit_code=3)


top = os.getcwd()
for case in [
    runners_up_return_and_the_name_is_barred_but_a_corrected_delivery_is_not,
    a_scene_whose_file_was_cleared_out_is_withdrawn,
    a_piece_that_was_dropped_as_beaten_comes_back,
    a_helper_that_answers_as_it_is_canceled_is_ignored,
    a_scene_that_only_gets_75_gives_up_its_room,
    a_note_that_was_put_in_withdrawn_by_mistake_stops_no_request,
    moving_rejected_files_back_shows_no_withdrawn_imagery,
    a_typo_exits_with_3,
    any_name_can_be_withdrawn,
]:
    print(case.__name__, flush=True)
    for folder in ["inbox", "done", "failed", "tiles", "withdraw"]:
        os.makedirs(f"{top}/{case.__name__}/m/{folder}")
    os.chdir(f"{top}/{case.__name__}")
    case()
    assert not os.listdir("m/withdrawing") and not os.listdir("m/receipts")
