// The scenes that come back to fill a withdrawn scene's cells.
import json
import server/scenarios { becomes_true, power_loss, start_command, wait, write_file }
import ../main {
  Scene, call_times, command, drain, drain_while, exit_with, is_withdrawn, kill, scene, send,
  starts, terminate, tile, trays_of, with_machine, withdraw,
}

with scenarios

test "runners-up come back from done/ best first, whether they were corrected or beaten" {
  with_machine(() => {
    send("t", scene(3, ".# .."))
    _ = drain()
    send("b", scene(4, ".. #."))
    _ = drain()
    for (name, day) in [("a", 1), ("m", 2)] { send(name, scene(day, ".. ..")) }
    _ = drain()
    expect tile() == "BBTB"

    withdraw("b")
    log = drain("--helpers 1")
    expect log.contains(`"b": withdrawn from 3 cells in 1 tile`) and tile() == "TMTT"
    expect log.contains(`"t": called back for 1 tile`)
    expect starts(log).sorted() == [`"m" on tile 0_0`, `"t" on tile 0_0`]
    expect ["a", "m", "t"].all(name => trays_of(name) == "done")
  })
}

test "a corrected delivery with the same capture time takes the cells, whenever it's sent" {
  with_machine(() => {
    send("b", scene(2, ".. #."))
    _ = drain()
    send("r", scene(2, ".. #."))
    if each(true, false) { _ = drain() }
    withdraw("b")
    expect drain().contains(`"r" on tile 0_0: replaced 4 cells`) and tile() == "RRrR"
  })
}

test "a runner-up gets no helper where its footprint covers no emptied cell, even after a restart" {
  with_machine(() => {
    // Its rough mask would earn it a helper on each of its three tiles.
    send("h", scene(1, "#.-...", truth: "#.-###"))
    send("b", scene(2, ".-. .-."))
    _ = drain()
    withdraw("b")
    if each(true, false) {
      process = start_command(command)
      wait(5s)
      kill(process)
      expect is_withdrawn("b")
      power_loss()
    }

    expect starts(drain()) == [`"h" on tile 0_0`]
    expect tile("0_0") == "hH--" and tile("1_0") == "-h--" and tile("2_0") == "hh--"
  })
}

test "failed scenes aren't called back, nor are files in done/ that are damaged or too large" {
  with_machine(() => {
    send("b", scene(2, ".. .."))
    _ = drain()
    write_file("m/failed/f.json", json.encode(scene(1, ".. ..")))
    write_file("m/done/torn.json", "torn")
    write_file("m/done/wide.json", json.encode(scene(1, "... ...")))
    withdraw("b")
    log = drain("--max-cells 7")
    expect log.contains(`"torn": stays in done/`) and log.contains(`"wide": stays in done/`)
    expect log.contains("8 cells, and --max-cells is 7") and tile() == "----"
    expect trays_of("f") == "failed" and trays_of("torn") == "done" and trays_of("wide") == "done"
  })
}

test "a scene that's still taken up competes again, whether its piece was corrected or beaten" {
  with_machine(() => {
    send("a", scene(1, ".... ...#", seconds: 60))
    process = start_command("{command} --once --helpers 1")

    // Its first piece is either overtaken or corrected, and its second has to wait.
    wait(1s)
    exit_with("a", [75])
    (delay, shown) = each((30s, "----"), (90s, "AAAA"))
    wait(delay)
    expect tile() == shown
    send("b", scene(2, ".. ..", seconds: 1))
    expect becomes_true(2m, () => tile() == "BBBB") and trays_of("a") == "working"
    withdraw("b")
    expect process.wait_for_exit(10m) == 0 and tile() == "AAAA" and tile("1_0") == "AAAa"
  })
}

test "scenes that are withdrawn together get no helper as each other's runners-up" {
  with_machine(() => {
    for (name, day) in [("a", 1), ("b", 2), ("c", 3)] { send(name, scene(day, ".. ..")) }
    if each(true, false) { _ = drain() }
    log = drain_while(5.25s, "", () => {
      for name in ["b", "c"] { withdraw(name) }
    }) + drain()

    expect not starts(log).has(`"b" on tile 0_0`) and tile() == "AAAA"
  })
}

test "a runner-up that was dropped during its wait comes back from done/ no sooner for it" {
  with_machine(() => {
    send("a", Scene { ..scene(1, ".. .."), outage_seconds: 1 })
    process = start_command(command)
    wait(5s)
    send("b", scene(2, ".. .."))
    expect becomes_true(1m, () => trays_of("a") == "done")
    withdraw("b")
    expect becomes_true(6m, () => tile() == "AAAA") and call_times()[1] >= 5m.ms()
    terminate(process)
  })
}
