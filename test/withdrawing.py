#!/usr/bin/env python3
"""Withdraws scenes from the built program, with real helpers."""
import json
import os
import subprocess

from harness import (
    drain, picture, put, put_tile, read, read_tile, run_cases, source, withdraw, write,
)


def runners_up_return_and_the_name_is_barred_but_a_corrected_delivery_is_not():
    put("done/mon", 1)
    put("done/tue", 2, mask=[".#", ".."])
    put("done/bad", 3, mask=["..", "#."])
    put_tile("0_0", [0, 0, 1, 0], source("bad", 3), source("tue", 2))
    withdraw("bad")
    assert '"bad": withdrawn from 3 cells in 1 tile' in drain()
    assert picture() == "TUE MON TUE TUE"
    assert sorted(os.listdir("m/withdrawn")) == ["bad.json", "bad.txt"]
    assert sorted(os.listdir("m/done")) == ["mon.json", "tue.json"]

    put("inbox/bad", 3, mask=["..", "#."])
    assert "withdrawn" in drain(exit_code=3)

    put("inbox/redo", 3, mask=["..", "#."])
    withdraw("bad")
    assert "replaced 3 cells" in drain() and not os.listdir("m/withdraw")


def a_scene_whose_file_was_cleared_out_is_withdrawn():
    put("done/haze", 1, x=2, mask=["#..."])
    put("failed/broken", 2)
    put_tile("0_0", [0, 0, 0, 0], source("gone", 3))
    put_tile("1_0", [0, 1, None, None], source("gone", 3), source("haze", 1))
    put_tile("2_0", [0, 0, None, None], source("haze", 1, "cloudy"))
    write("m/tiles/0_0.json", json.dumps(read_tile("0_0")))  # It may have spaces, and no newline.
    withdraw("gone")
    assert "withdrawn from 5 cells in 2 tiles" in drain()
    assert [picture(f"{i}_0") for i in range(3)] == ["- - - -", "haze HAZE - -", "haze haze - -"]


def a_piece_that_was_dropped_as_beaten_comes_back():
    put("done/bad", 3)
    put_tile("0_0", [0, 0, 0, 0], source("bad", 3))
    put("inbox/old", 2, mask=["....", "...."])
    assert "withdrawn from 4 cells in 1 tile" in drain("--retry-after 50ms", """
        [ -e m/withdrawn/bad.txt ] && exec cat
        [ -e asked ] || touch asked m/withdraw/bad.txt
        exit 75""")
    assert picture("0_0") == picture("1_0") == "OLD OLD OLD OLD"


def a_helper_that_answers_as_it_is_canceled_is_ignored():
    put("inbox/bad", 3)
    put("inbox/old", 2)
    assert '"old" on tile 0_0: replaced 4 cells' in drain(helper="""
        [ $name = bad ] || exec cat
        mask=$(cat)
        trap 'echo "$mask"; exit 0' TERM
        touch m/withdraw/bad.txt
        for i in $(seq 150); do sleep 0.1; done
        exit 1""")
    assert picture() == "OLD OLD OLD OLD"


def a_scene_that_only_gets_75_gives_up_its_room():
    put("inbox/stuck", 3)
    put("inbox/next", 2, x=2)
    assert '"next": done' in drain("--max-cells 4 --retry-after 50ms", """
        [ $name = stuck ] || exec cat
        [ -e asked ] || touch asked m/withdraw/stuck.txt
        exit 75""")


def a_note_that_was_put_in_withdrawn_by_mistake_stops_no_request():
    put("done/old", 1)
    put("done/a", 2)
    put_tile("0_0", [0, 0, 0, 0], source("a", 2))
    write("m/withdrawn/a.txt", "first")
    withdraw("a")
    assert '"a": withdrawn from 4 cells in 1 tile' in drain()
    assert picture() == "OLD OLD OLD OLD"
    assert sorted(os.listdir("m/withdrawn")) == ["a.json", "a.txt"] and not os.listdir("m/withdraw")
    assert read("m/withdrawn/a.txt") == "first"


def moving_rejected_files_back_shows_no_withdrawn_imagery():
    put("done/a", 1)
    withdraw("a")
    drain()
    for _ in range(2):
        put("inbox/a", 1)
        drain(exit_code=3)
    subprocess.run("mv m/rejected/* m/inbox", shell=True, check=True)
    drain(exit_code=3)
    assert not os.listdir("m/tiles")
    assert os.listdir("m/rejected") == ["a.json"] and os.listdir("m/inbox") == ["a.json.2"]

    # A sender's own name with a number is like any other.
    put("inbox/a.2", 1)
    drain()
    assert picture() == "A.2 A.2 A.2 A.2"


def a_typo_exits_with_3():
    put("done/mon", 1)
    put_tile("0_0", [0, 0, 0, 0], source("mon", 1))
    withdraw("mno")
    assert "unknown scene" in drain(exit_code=3) and picture() == "MON MON MON MON"


def any_name_can_be_withdrawn():
    names = ['a "b"\n\\c', "é", "n" * 250, os.fsdecode(b"\xff")]
    put("inbox/old", 1, mask=["." * len(names)])
    for x, name in enumerate(names):
        put(f"inbox/{name}", 2, x=x, mask=["."])
    drain()
    for name in names:
        withdraw(name)
    assert drain().count("withdrawn from 1 cell in 1 tile") == len(names)
    assert picture("0_0") == picture("1_0") == "OLD OLD - -"

    # No scene's file could have so long a name.
    withdraw("n" * 251)
    assert "unknown scene" in drain(exit_code=3)


def _expect_no_records_left():
    assert not os.listdir("m/withdrawing") and not os.listdir("m/receipts")


run_cases(after_each=_expect_no_records_left)
