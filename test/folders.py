#!/usr/bin/env python3
"""Does to the built program's folder what an operator might, with real helpers."""
import os

from harness import drain, put, put_tile, run_cases, source, sources, tile_text, withdraw, write


def _replace_by_a_copy_with_a_newer_view(replace):
    put("inbox/old", 1)
    write("newer", tile_text([0] * 4, source("new", 2)))
    helper = f"trap '' TERM; cp -a m/ m.new; cp newer m.new/tiles/0_0.json; {replace}; cat"
    assert "the folder was replaced" in drain(helper=helper, exit_code=1)
    assert sources() == ["new"] and os.listdir("m/working") == ["old.json"]
    assert '"old": done' in drain() and sources() == ["new"]


def a_copy_that_replaces_the_folder_keeps_its_newer_view():
    _replace_by_a_copy_with_a_newer_view("mv m m.old; mv m.new m")


def a_copy_that_a_link_is_switched_to_keeps_its_newer_view():
    os.rename("m", "m.old")
    os.symlink("m.old", "m")
    _replace_by_a_copy_with_a_newer_view("ln -sfn m.new m")


def a_folder_that_is_moved_away_is_not_made_again():
    put("inbox/old", 1)
    assert "the folder was replaced" in drain(helper="mv m m.old; exec sleep 100", exit_code=1)
    assert not os.path.lexists("m") and os.listdir("m.old/working") == ["old.json"]


def a_subfolder_may_be_a_link_to_another_in_the_folder():
    for name in ["working", "done", "tiles", "receipts", "withdrawing", "withdrawn"]:
        os.makedirs(f"m/real/{name}")
        os.symlink(f"real/{name}", f"m/{name}")
    put("inbox/old", 1)
    put("inbox/new", 2)
    drain()
    withdraw("new")
    drain()
    assert sources() == ["old"] and os.listdir("m/real/done") == ["old.json"]


def a_link_in_done_holds_its_name_and_a_withdrawal_logs_it():
    put("inbox/a", 1)
    put("inbox/w", 2)
    drain()
    os.mkdir("archive")
    os.rename("m/done/a.json", "archive/a.json")
    os.symlink("../../archive/a.json", "m/done/a.json")

    put("inbox/a", 1)
    put("inbox/b", 1, x=2)
    assert '"a": rejected: an earlier scene has this name' in drain(exit_code=3)
    assert sources("1_0") == ["b"] and os.listdir("m/rejected") == ["a.json"]

    withdraw("w")
    assert '"a": stays in done/' in drain() and sources() == []

    withdraw("a")
    drain()
    assert os.path.islink("m/withdrawn/a.json") and os.listdir("archive") == ["a.json"]


def a_tile_whose_cells_name_no_source_stops_the_worker():
    put_tile("0_0", [0] * 4)
    put("inbox/a", 1)
    assert "is damaged" in drain(exit_code=1)


def the_tile_size_can_not_be_changed():
    write("m/grid.json", '{"tile_size":2}\n')
    put("inbox/a", 1)
    assert "tile size is 2, and can't be changed" in drain(exit_code=1, tile_size=3)


run_cases()
