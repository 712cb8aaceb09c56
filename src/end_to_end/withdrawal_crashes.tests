// Kills, power cuts and failing disks during a withdrawal.
import io
import json
import sim
import server/scenarios { power_loss, read_file, remove_file, run_command, write_file }
import ../main {
  Scene, command, drain, is_withdrawn, prepare_withdrawal, resend_failed, scene, send, tile,
  trays_of, with_machine,
}

with scenarios

fn expect_no_harm_from_withdrawal() {
  expect tile("0_0") is "BBBB" | "----" | "WWWW"
  expect tile("1_0") is "BKBB" | "-K--" | "DKDD"
  expect ["d", "k", "w"].all(name => not trays_of(name).is_empty())
  if read_file("m/withdrawn/b.txt") is none {
    expect read_file("m/withdraw/b.txt") is not none
  } else {
    expect not tile("0_0").contains("B") and not tile("1_0").contains("B")
  }
}

test "whatever fails, a withdrawal harms no other cell, and the next start finishes it" {
  set_time_limit(120s)
  with_machine(() => {
    prepare_withdrawal()

    // Only the tiles know its name, and the next start mustn't take it for a typo.
    remove_file("m/done/b.json")
    _ = simulate(() => run_command("{command} --once"))
    expect_no_harm_from_withdrawal()
    if each(false, true) { power_loss() }
    expect_no_harm_from_withdrawal()

    resend_failed(["d", "w"])
    _ = drain()
    power_loss()
    expect tile("0_0") == "WWWW" and tile("1_0") == "DKDD" and is_withdrawn("b")
    expect ["d", "k", "w"].all(name => trays_of(name) == "done")
  })
}

// A withdrawal in `prepare_withdrawal`'s folder has fewer file operations than this.
const last_withdrawal_operation = 600

test "a kill at any file operation of a withdrawal loses neither the request nor a runner-up" {
  set_time_limit(120s)
  with_machine(() => {
    prepare_withdrawal()
    operation = each(1..=last_withdrawal_operation)
    (_, killed) = sim.pause_at_file_operation(
      operation,
      1m,
      () => run_command("{command} --once"),
      caller => sim.kill(caller),
    )

    if operation == last_withdrawal_operation { expect killed is none }
    expect_no_harm_from_withdrawal()
    _ = drain()
    expect tile("0_0") == "WWWW" and tile("1_0") == "DKDD" and is_withdrawn("b")
    expect trays_of("b") == "withdrawn" and trays_of("d") == "done"
  })
}

test "whatever fails, a request that withdrawn/ has a note for stays until it's carried out" {
  set_time_limit(120s)
  with_machine(() => {
    prepare_withdrawal()
    write_file("m/withdrawn/b.txt", "Earlier.")
    _ = simulate(() => run_command("{command} --once"))
    if each(false, true) { power_loss() }
    if is_withdrawn("b") { expect not (tile("0_0") + tile("1_0")).contains("B") }

    resend_failed(["d", "w"])
    _ = drain()
    expect tile("0_0") == "WWWW" and tile("1_0") == "DKDD" and is_withdrawn("b")
    expect read_file("m/withdrawn/b.txt") == "Earlier." and trays_of("b") == "withdrawn"
  })
}

test "a withdrawal that has begun is finished, even if its request is taken away" {
  with_machine(() => {
    prepare_withdrawal()
    write_file("m/tiles/2_0.json", "torn")
    expect drain(exit_code: 1).contains("is damaged") and not is_withdrawn("b")
    remove_file("m/tiles/2_0.json")
    remove_file("m/withdraw/b.txt")
    expect drain().contains(`"b": withdrawn from 0 cells in 0 tiles`)
    expect tile("0_0") == "WWWW" and tile("1_0") == "DKDD" and is_withdrawn("b")
  })
}

// The next two write out what a crash leaves, since a later build has to open that too.
test "a scene that a crash left called back is only corrected on its recalled, unfinished tiles" {
  with_machine(() => {
    write_file("m/working/a.json", json.encode(scene(1, "...... ......")))
    write_file("m/receipts/a/recalled-for", "0_0\n1_0")
    write_file("m/receipts/a/0_0", "")
    expect drain().lines()
      == [`"a" on tile 1_0: started`, `"a" on tile 1_0: replaced 4 cells`, `"a": done`]
    expect io.list_names("m/tiles") == ["1_0.json"] and tile("1_0") == "AAAA"
    expect io.list_names("m/receipts").is_empty()
  })
}

test "a withdrawal that a crash left half done is finished from its record alone" {
  with_machine(() => {
    send("k", Scene { ..scene(3, ".."), y: 1 })
    send("b", Scene { ..scene(2, ".. .."), x: 2 })
    _ = drain()
    io.rename("m/done/b.json", "m/withdrawn/b.json")
    write_file("m/done/a.json", json.encode(scene(1, ".... ....")))
    write_file("m/withdrawing/b/0_0", "1100")

    expect drain().lines().first_items(2)
      == [`"a": called back for 2 tiles`, `"b": withdrawn from 4 cells in 1 tile`]
    expect tile("0_0") == "AAKK" and tile("1_0") == "AAAA"
    expect read_file("m/withdrawn/b.txt") == "" and io.list_names("m/withdrawing").is_empty()
  })
}
