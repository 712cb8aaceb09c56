#!/usr/bin/env python3
"""Sends revisions to the built program, with real helpers, and checks its tiles byte for byte."""
import os

from harness import calls, drain, expect_tile, put, put_tile, run_cases, source, withdraw


def a_second_delivery_takes_the_cells_that_it_covers_in_an_old_tile():
    put_tile("0_0", [0, 0, 1, 0], source("first", 1), source("first", 1, "cloudy"))
    put("inbox/second", 1, mask=["..", "#-"], revision=1)
    drain()
    assert calls() == ["second"]
    clear, cloudy = source("second", 1, revision=1), source("second", 1, "cloudy", revision=1)
    expect_tile("0_0", [0, 0, 1, 2], clear, cloudy, source("first", 1))


def no_helper_for_an_equal_or_lower_revision_or_for_cloud_over_cloud():
    clear, cloudy = source("kept", 1, revision=2), source("kept", 1, "cloudy", revision=2)
    put_tile("0_0", [0] * 4, clear)
    put_tile("1_0", [0] * 4, cloudy)
    put("inbox/equal", 1, revision=2)
    put("inbox/lower", 1, revision=1)
    put("inbox/plain", 1)
    put("inbox/cloud", 1, x=2, mask=["##", "##"], revision=3)
    drain()
    assert calls() == []
    expect_tile("0_0", [0] * 4, clear)
    expect_tile("1_0", [0] * 4, cloudy)


def _expect_only_the_highest_of_three(options):
    for name, revision in [("a", 0), ("b", 10), ("c", 2)]:
        put(f"inbox/{name}", 1, revision=revision)
    drain(options)
    assert calls() == ["b"]
    expect_tile("0_0", [0] * 4, source("b", 1, revision=10))


def only_the_highest_revision_gets_a_helper():
    _expect_only_the_highest_of_three("")


def the_highest_revision_is_taken_up_first():
    _expect_only_the_highest_of_three("--max-cells 4")


def a_newer_capture_beats_any_revision_of_an_older_one():
    put_tile("0_0", [0, 0, 1, 1], source("mon", 1, revision=5), source("tue", 2))
    put("inbox/wide", 2, mask=[".."])
    put("inbox/redo", 1, y=1, mask=[".."], revision=9)
    drain()
    assert calls() == ["wide"]
    expect_tile("0_0", [0, 0, 1, 1], source("wide", 2), source("tue", 2))


def a_cell_five_seconds_fresher_goes_before_four_that_gain_a_revision():
    later = "2020-06-01T10:00:05.000Z"
    put_tile("0_0", [0] * 4, source("tue", 2))
    put_tile("1_0", [0] * 4, source("mon", 1))
    put("inbox/redo", 2, revision=7)
    put("inbox/fresh", 1, x=2, mask=["."], captured=later)
    drain("--helpers 1")
    assert calls() == ["fresh", "redo"]
    expect_tile("0_0", [0] * 4, source("redo", 2, revision=7))
    expect_tile("1_0", [0, 1, 1, 1], source("fresh", 1, captured=later), source("mon", 1))


def withdrawing_the_highest_revision_brings_back_the_next():
    put("done/a", 1)
    for name, revision in [("b", 2), ("c", 1), ("d", 3)]:
        put(f"done/{name}", 1, revision=revision)
    put_tile("0_0", [0] * 4, source("d", 1, revision=3))
    withdraw("d")
    drain()
    assert calls() == ["b"]
    expect_tile("0_0", [0] * 4, source("b", 1, revision=2))


def a_negative_revision_is_rejected():
    put("working/a", 1, revision=-1)
    assert "revision" in drain(exit_code=3)
    assert calls() == [] and os.listdir("m/rejected") == ["a.json"]


def _expect_no_scene_left():
    assert not os.listdir("m/inbox") and not os.listdir("m/working")


run_cases(after_each=_expect_no_scene_left)
