#!/usr/bin/env python3
"""Does to the built program's folder what an operator might, with real helpers."""
import json
import os
import subprocess

PROGRAM = os.path.abspath(os.environ["PROGRAM"])
COMMAND = [PROGRAM, "m", "--helper", "./helper", "--tile-size", "2", "--once"]


def put(path, month, x=0):
    scene = {"captured": f"2020-{month:02}-01T10:00:00Z", "x": x, "y": 0, "mask": ["..", ".."]}
    with open(f"m/{path}.json", "w") as file:
        json.dump(scene, file)


def sources(tile="0_0"):
    with open(f"m/tiles/{tile}.json") as file:
        return [source["scene"] for source in json.load(file)["sources"]]


def drain(helper="cat", exit_code=0):
    """Returns the log. The helper is a shell script, which has its scene's name in $name."""
    with open("helper", "w") as file:
        file.write('#!/bin/sh\nname=$(basename "$1" .json)\n' + helper)
    os.chmod("helper", 0o755)
    run = subprocess.run(COMMAND, stderr=subprocess.PIPE, text=True, timeout=60)
    assert run.returncode == exit_code, run.stderr[-1000:]
    return run.stderr


def a_copy_with_a_newer_view_keeps_it(replace="mv m m.old; mv m.new m"):
    put("inbox/june", 6)
    july = {"scene": "july", "captured": "2020-07-01T10:00:00.000Z", "sky": "clear"}
    with open("newer", "w") as file:
        json.dump({"size": 2, "sources": [july], "cells": [0] * 4}, file)
    helper = f"trap '' TERM; cp -a m/ m.new; cp newer m.new/tiles/0_0.json; {replace}; cat"
    assert "the folder was replaced" in drain(helper, exit_code=1)
    assert sources() == ["july"] and os.listdir("m/working") == ["june.json"]
    assert '"june": done' in drain() and sources() == ["july"]


def so_does_one_that_a_link_is_switched_to():
    os.rename("m", "m.old")
    os.symlink("m.old", "m")
    a_copy_with_a_newer_view_keeps_it("ln -sfn m.new m")


def a_folder_that_is_moved_away_is_not_made_again():
    put("inbox/june", 6)
    assert "the folder was replaced" in drain("mv m m.old; exec sleep 100", exit_code=1)
    assert not os.path.lexists("m") and os.listdir("m.old/working") == ["june.json"]


def a_subfolder_may_be_a_link_to_another_in_the_folder():
    for name in ["working", "done", "tiles", "receipts", "withdrawing", "withdrawn"]:
        os.makedirs(f"m/real/{name}")
        os.symlink(f"real/{name}", f"m/{name}")
    put("inbox/june", 6)
    put("inbox/july", 7)
    drain()
    open("m/withdraw/july.txt", "w").close()
    drain()
    assert sources() == ["june"] and os.listdir("m/real/done") == ["june.json"]


def a_link_in_done_holds_its_name_and_a_withdrawal_logs_it():
    put("inbox/a", 6)
    put("inbox/w", 7)
    drain()
    os.mkdir("archive")
    os.rename("m/done/a.json", "archive/a.json")
    os.symlink("../../archive/a.json", "m/done/a.json")

    put("inbox/a", 6)
    put("inbox/b", 6, x=2)
    assert '"a": rejected: an earlier scene has this name' in drain(exit_code=3)
    assert sources("1_0") == ["b"] and os.listdir("m/rejected") == ["a.json"]

    open("m/withdraw/w.txt", "w").close()
    assert '"a": stays in done/' in drain() and sources() == []

    open("m/withdraw/a.txt", "w").close()
    drain()
    assert os.path.islink("m/withdrawn/a.json") and os.listdir("archive") == ["a.json"]


top = os.getcwd()
for case in [
    a_subfolder_may_be_a_link_to_another_in_the_folder,
    a_copy_with_a_newer_view_keeps_it,
    so_does_one_that_a_link_is_switched_to,
    a_folder_that_is_moved_away_is_not_made_again,
    a_link_in_done_holds_its_name_and_a_withdrawal_logs_it,
]:
    print(case.__name__, flush=True)
    os.makedirs(f"{top}/{case.__name__}/m/inbox")
    os.chdir(f"{top}/{case.__name__}")
    case()
