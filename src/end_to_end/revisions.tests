// Scenes that are sent again with a higher revision.
import server/scenarios { power_loss, remove_file, run_command }
import ../main {
  command, drain, resend_failed, revised, scene, send, starts, tile, trays_of, with_machine,
  withdraw,
}

with scenarios

test "the highest revision goes first, and withdrawing it brings back the next highest" {
  with_machine(() => {
    limits = each("", "--max-cells 4")
    for (name, revision) in [("a", 0), ("b", 2), ("c", 1), ("d", 10)] {
      send(name, revised(revision, scene(1, ".. ..")))
    }

    expect starts(drain(limits)) == [`"d" on tile 0_0`] and tile() == "DDDD"
    withdraw("d")
    expect starts(drain(limits)) == [`"b" on tile 0_0`] and tile() == "BBBB"
  })
}

test "overlapping revisions give the same tile whichever helper finishes first" {
  with_machine(() => {
    send("a", scene(1, ".. ..", seconds: each(5, 20)))
    send("b", revised(1, scene(1, "-. ..", truth: "-. #.")))
    _ = drain()
    expect tile() == "ABAB" and trays_of("a") == "done"
  })
}

test "whatever fails, a cell keeps its revision, even once its scene's file is cleared out" {
  set_time_limit(120s)
  with_machine(() => {
    send("a", revised(1, scene(1, ".. ..", seconds: 1)))
    _ = drain()
    send("b", revised(3, scene(1, ".. .-", seconds: 1)))
    _ = simulate(() => run_command("{command} --once"))
    expect tile() is "AAAA" | "BBBA"
    resend_failed(["b"])
    _ = drain()
    power_loss()
    for name in ["a", "b"] { remove_file("m/done/{name}.json") }

    send("c", revised(2, scene(1, ".. ..", seconds: 1)))
    expect drain().contains("replaced 1 cell") and tile() == "BBBC"
  })
}

test "a scene with a bad revision is rejected, and the log says why" {
  with_machine(() => {
    send("a", revised(each(-1, 1 << 32), scene(1, ".. ..")))
    expect drain(exit_code: 3).contains(`"a": rejected: "revision": must be 0 to 4294967295`)
    expect trays_of("a") == "rejected" and tile() == "----"
  })
}
