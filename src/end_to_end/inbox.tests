// Files in the inbox that are bad, half written or replaced.
import sim
import server/scenarios { run_command, set_disk_fault, start_command, wait, write_file }
import ../main {
  Scene, command, drain, drain_while, has_day, scene, send, terminate, tile, trays_of, with_machine,
}

with scenarios

test "a bad scene is rejected, and holds up no other" {
  with_machine(() => {
    send("a", scene(1, ".. .."))
    send("ragged", scene(2, ".. ."))
    send("future", Scene { ..scene(2, ".. .."), captured: "2207-01-02T00:00:00Z" })
    write_file("m/inbox/torn.json", `{"captured":`)
    expect drain(exit_code: 3).count(": rejected: ") == 3 and tile() == "AAAA"
    expect trays_of(each("ragged", "future", "torn")) == "rejected"
  })
}

test "a file that's still being written is waited for" {
  with_machine(() => {
    write_file("m/inbox/a.json", `{"captured":`)
    _ = drain_while(5s, "", () => send("a", scene(1, ".. ..")))
    expect tile() == "AAAA" and trays_of("a") == "done"
  })
}

test "a file that doesn't parse is only rejected once it has stayed the same for 10 seconds" {
  with_machine(() => {
    write_file("m/inbox/a.json", "")
    process = start_command("{command} --once")
    for size in 1..=4 {
      write_file("m/inbox/a.json", `{"captured":`[..size])
      wait(9.5s)
      expect trays_of("a") == "inbox"
    }

    expect process.wait_for_exit(2s) == 3 and trays_of("a") == "rejected"
  })
}

test "a scene that was damaged in working/ is rejected at the next start" {
  with_machine(() => {
    write_file("m/working/a.json", "torn")
    _ = drain(exit_code: 3)
    expect trays_of("a") == "rejected"
  })
}

test "a scene that replaces another as that is being taken in is the one that's corrected" {
  with_machine(() => {
    process = start_command(command)
    wait(5s)
    set_disk_fault(:slow(1s))
    send("a", scene(1, ".. .."))
    wait(0.75s)
    expect trays_of("a") == "inbox"
    send("a", scene(2, ".. .."))
    wait(1m)
    expect trays_of("a") == "done" and has_day("done/a", 2) and has_day("tiles/0_0", 2)
    terminate(process)
  })
}

// A run of one small scene has fewer file operations than this.
const last_operation = 400

test "whenever a file in the inbox is replaced, the tiles show the scene that's in done/" {
  set_time_limit(120s)
  with_machine(() => {
    first = each("new", "a copy", "dated ahead")
    older = scene(1, ".. ..", seconds: 0)
    send(
      "a",
      if first == "dated ahead" {
        Scene { ..older, captured: "2207-01-01T00:00:00Z" }
      } else {
        older
      },
    )
    if first == "a copy" {
      _ = drain()
      send("a", older)
    }

    operation = each(1..=last_operation)
    (_, replaced) = sim.pause_at_file_operation(
      operation,
      1m,
      () => run_command("{command} --once"),
      _ => { send("a", Scene { ..scene(2, ".. ..", seconds: 0), x: 2 }) },
    )

    if operation == last_operation { expect replaced is none }
    if replaced is none { return }
    _ = run_command("{command} --once")
    if has_day("done/a", 1) {
      expect tile("0_0") == "AAAA" and tile("1_0") == "----" and has_day("rejected/a", 2)
    } else {
      expect first != "a copy" and has_day("done/a", 2)
      expect tile("0_0") == "----" and tile("1_0") == "AAAA"
    }
  })
}
