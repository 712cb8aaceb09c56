#!/usr/bin/env python3
"""Has real helpers fail or say to try later, and scenes wait for room."""
import os

from harness import calls, drain, put, run_cases


def an_outage_shorter_than_two_waits_is_survived():
    put("inbox/a", 1)
    assert '"a": done' in drain("--retry-after 700ms", """
        now=$(date +%s%N)
        [ -e first ] || echo $now > first
        [ $((now - $(cat first))) -ge 1000000000 ] || exit 1
        cat""")


def three_failures_give_a_piece_up_even_with_75s_between():
    put("inbox/a", 1)
    helper = "case $(wc -l < calls) in 1|3|5) exit 1 ;; 2|4) exit 75 ;; esac; cat"
    drain("--retry-after 50ms", helper, exit_code=3)
    assert len(calls()) == 5 and os.listdir("m/failed") == ["a.json"]


def try_later_uses_no_try():
    put("inbox/a", 1)
    assert '"a": done' in drain("--retry-after 50ms", "[ $(wc -l < calls) -gt 5 ] || exit 75; cat")


def try_later_uses_no_try_after_a_message():
    put("inbox/a", 1)
    helper = "[ $(wc -l < calls) -gt 50 ] || { echo the storage is down; exit 75; }; cat"
    assert "failed" not in drain("--retry-after 1ms", helper)


def a_waiting_piece_frees_its_helper_and_holds_back_its_fallback():
    put("inbox/new", 3)
    put("inbox/old", 2)
    put("inbox/beside", 1, x=2, mask=[".."])
    drain("--retry-after 500ms --helpers 1", "[ $name != new ] || grep -q beside calls && cat")
    assert calls() == ["new", "beside", "new"]


def a_wait_of_no_time_is_refused():
    assert "--retry-after" in drain("--retry-after 0s", exit_code=2)


def no_smaller_scene_goes_ahead():
    # These count for 4, 8 and 4. The oldest is worth most, and would fit beside the newest.
    put("inbox/new", 3, mask=["."])
    put("inbox/wide", 2, x=5, mask=[".."])
    put("inbox/old", 1, x=10)
    drain("--max-cells 8 --helpers 1")
    assert calls() == ["new", "wide", "wide", "old"]


def a_scene_that_could_never_fit_is_rejected():
    put("inbox/wide", 2, x=5, mask=[".."])
    assert "8 cells, and --max-cells is 7" in drain("--max-cells 7", exit_code=3)


def a_fallback_that_waited_for_room_is_revived():
    put("inbox/new", 2)
    put("inbox/old", 1)
    drain("--max-cells 4", "if [ $name = new ]; then tr . '#'; else cat; fi")
    assert calls() == ["new", "old"]


def thousands_of_scenes_go_through_one_at_a_time():
    # This would run out of time if each had to wait for a reading of the inbox.
    for i in range(2000):
        put(f"inbox/s{i:04}", 1, x=i % 20 * 2)
    drain("--max-cells 4")
    assert calls() == [f"s{i:04}" for i in range(20)] and len(os.listdir("m/done")) == 2000


run_cases()
