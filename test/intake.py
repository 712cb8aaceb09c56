#!/usr/bin/env python3
"""Puts files in the built program's inbox that it mustn't take for new scenes."""
import os

from harness import calls, drain, put, run_cases


def a_repeat_is_removed_a_scene_from_the_future_is_rejected_and_other_files_are_left():
    put("done/a", 1)
    put("inbox/a", 1)
    put("inbox/ahead", 1, captured="2207-06-01T10:00:00Z")
    put("inbox/.part", 2)
    put("inbox/b", 2)
    os.rename("m/inbox/b.json", "m/inbox/b.tif")
    drain(exit_code=3)
    assert calls() == [] and sorted(os.listdir("m/inbox")) == [".part.json", "b.tif"]
    assert os.listdir("m/done") == ["a.json"] and os.listdir("m/rejected") == ["ahead.json"]


def a_scene_that_is_sent_again_as_a_hard_link_leaves_the_inbox():
    put("inbox/old", 1)
    drain()
    os.link("m/done/old.json", "m/inbox/old.json")

    # The folder's first run has fixed its tile size.
    assert '"old": already done' in drain(tile_size=None)
    assert not os.listdir("m/inbox") and not os.listdir("m/working")


def a_file_that_is_too_large_to_hold_in_memory_is_rejected():
    with open("m/inbox/huge.json", "w") as file:
        file.truncate(1 << 40)  # This takes no room on the disk.
    assert '"huge": rejected: it has over 1 GiB' in drain(exit_code=3)
    os.remove("m/rejected/huge.json")


run_cases()
