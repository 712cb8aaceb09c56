// Kills, power cuts and failing disks while scenes are corrected.
import server/scenarios { power_loss, run_command, start_command, wait }
import ../main {
  command, drain, exit_with, kill, resend_failed, scene, send, tile, trays_of, with_machine,
}

with scenarios

test "a restart keeps the fallback, and doesn't repeat a piece that turned out cloudy" {
  with_machine(() => {
    send("a", scene(1, ".. .."))
    send("b", scene(2, ".... ...#", truth: "#... ...#"))
    process = start_command("{command} --helpers 1")
    wait(15s)
    kill(process)
    expect tile("0_0") == "bBBB" and tile("1_0") == "----"
    expect not drain().contains(`"b" on tile 0_0`)
    expect tile("0_0") == "ABBB" and tile("1_0") == "BBBb"
  })
}

fn expect_no_worse_than_m() {
  expect tile("0_0") is "MMMM" | "MZZZ"
  expect tile("1_0") is "MMMm" | "ZMZz" | "MMMA" | "ZMZA"
}

test "whatever fails, no scene is lost and the next run ends with the same tiles" {
  set_time_limit(120s)
  with_machine(() => {
    send("a", scene(1, "... ...", seconds: 1))
    send("b", scene(2, "... ...", truth: "#.. ...", seconds: 1))
    limits = each("", "--max-cells 8 --retry-after 1s")
    if not limits.is_empty() { exit_with("b", [75]) }
    _ = simulate(() => run_command("{command} --once {limits}"))
    expect tile("0_0") is "----" | "bBBB" | "AAAA" | "ABBB"

    // A tile may only be missing while the scene that fills it isn't done.
    if trays_of("b").contains("done") {
      expect tile("0_0") is "bBBB" | "ABBB" and tile("1_0") == "B-B-"
    }

    if trays_of("a").contains("done") { expect tile("0_0") is "AAAA" | "ABBB" }
    resend_failed(["a", "b"])
    _ = drain()
    power_loss()
    expect tile("0_0") == "ABBB" and tile("1_0") == "B-B-"
    expect trays_of("a") == "done" and trays_of("b") == "done"
  })
}

// The newer scene z turns out cloudy over some of m's clear cells. The older scene a is clear over
// all of them, and is corrected for the one cell that m and z both leave cloudy.
test "whatever fails, a clear cell from an earlier run is never lost or made worse" {
  set_time_limit(120s)
  with_machine(() => {
    send("m", scene(5, ".... ...#", seconds: 1))
    _ = drain()
    send("a", scene(1, ".... ....", seconds: 1))
    send("z", scene(9, ".... ....", truth: "#..# ...#", seconds: 1))
    _ = simulate(() => run_command("{command} --once"))
    expect_no_worse_than_m()

    // The power may also fail before the next run has synced what this one left.
    if each(false, true) { power_loss() }
    expect_no_worse_than_m()

    resend_failed(["a", "z"])
    _ = drain()
    power_loss()
    expect tile("0_0") == "MZZZ" and tile("1_0") == "ZMZA"
    expect ["m", "a", "z"].all(name => trays_of(name) == "done")
  })
}
