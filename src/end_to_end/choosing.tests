// Which pieces get a helper, which are overtaken, and which come back when a helper finds cloud.
import server/scenarios
import ../main { drain, drain_while, scene, send, tile, trays_of, with_machine }

with scenarios

test "unexpected cloud revives a runner-up, on that tile alone" {
  with_machine(() => {
    send("a", scene(1, ".... ...."))
    send("b", scene(2, ".... ....", truth: ".... ...#"))
    log = drain()
    expect tile("0_0") == "BBBB" and tile("1_0") == "BBBA"
    expect log.count("started") == 3 and log.contains(`"a" on tile 1_0: replaced 1 cell`)
    expect trays_of("a") == "done" and trays_of("b") == "done"
  })
}

test "overlapping pieces give the same tile whichever helper finishes first" {
  with_machine(() => {
    send("a", scene(1, ".. .#", seconds: each(5, 20)))
    send("b", scene(2, "#. .."))
    _ = drain()
    expect tile() == "ABBB"
  })
}

test "a later run spends no helper on a scene that wouldn't improve the tile" {
  with_machine(() => {
    send("b", scene(2, ".. .#"))
    _ = drain()
    send("a", scene(1, ".. .#"))
    send("c", scene(3, "## ##"))
    expect drain().lines() == [`"c": done`, `"a": done`] and tile() == "BBBb"
  })
}

test "a better scene that arrives cancels a running piece, which cloud then revives" {
  with_machine(() => {
    send("a", scene(1, ".. ..", seconds: 60))
    log = drain_while(5s, "--helpers 1", () => send("b", scene(2, ".. ..", truth: ".. #.")))
    expect log.lines() == [
      `"a" on tile 0_0: started`,
      `"a" on tile 0_0: overtaken`,
      `"b" on tile 0_0: started`,
      `"b" on tile 0_0: replaced 4 cells`,
      `"a" on tile 0_0: started`,
      `"b": done`,
      `"a" on tile 0_0: replaced 1 cell`,
      `"a": done`,
    ]
    expect tile() == "BBAB"
  })
}
