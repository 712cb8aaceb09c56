// The folder is replaced, relinked or moved away under a running worker.
import file_details
import io
import sim
import server/scenarios { run_command, start_command, wait }
import ../main {
  Scene, command, ignore_sigterm, is_withdrawn, prepare_withdrawal, scene, send, tile, trays_of,
  with_machine,
}

with scenarios

// Everything below a folder, with each file's contents.
fn contents_below(top: Path) -> List<(Text, List<u8>?)> {
  io.walk(top, _ => true).map(entry => {
    (copy entry.name, if entry.stat.kind is :file { some(io.read(entry.path)) } else { none })
  })
}

fn copy_folder(from: Path, to: Path) {
  io.make_folders(to)
  opened = io.Folder.open_to_edit(to)
  for (name, contents) in contents_below(from) {
    match contents {
      some(bytes) => opened.save(name, bytes, durable: false)
      none => opened.make_folders(name, durable: false)
    }
  }
}

type Replacement = by_a_copy | by_a_switched_link | by_nothing

// The run in the next test has fewer file operations than this.
const last_busy_operation = 850

type BusyOperation = Int where 1 <= it <= last_busy_operation

// The run has an arrival, a repeat, a rejection and a withdrawal with two runners-up.
fn replace_folder_at(operation: BusyOperation, replacement: Replacement) {
  prepare_withdrawal()
  send("n", Scene { ..scene(3, ".", seconds: 1), x: 4 })
  send("k", Scene { ..scene(9, ".", seconds: 1), x: 3 })
  send("future", Scene { ..scene(1, "."), captured: "2207-01-01T00:00:00Z" })
  if replacement is :by_a_switched_link {
    io.rename("m", "old")
    file_details.make_symlink("old", "m")
  }

  // The worker has started on the folder once it has made this again.
  io.remove("m/failed")
  (ran, replaced) = sim.pause_at_file_operation(
    operation,
    1m,
    () => run_command("{command} --once"),
    _ => {
      if not io.exists("m/failed") { return none }
      copy_folder("m", "new")
      if replacement is :by_a_switched_link { io.remove("m") } else { io.rename("m", "old") }
      match replacement {
        :by_a_copy => io.rename("new", "m")
        :by_a_switched_link => file_details.make_symlink("new", "m")
        :by_nothing => return some(List<(Text, List<u8>?)>())
      }

      some(contents_below("m"))
    },
  )

  if operation == last_busy_operation { expect replaced is none }
  some(some(as_replaced)) = replaced else return
  if replacement is :by_nothing {
    expect not io.exists("m")
    io.rename("old", "m")
  } else {
    expect contents_below("m") == as_replaced
  }

  // `read_file` follows no link.
  if replacement is :by_a_switched_link {
    io.remove("m")
    io.rename("new", "m")
  }

  // It can only miss the replacement if it had nothing left to do.
  if ran.exit_code == 3 {
    expect is_withdrawn("b") and io.list_names("m/working").is_empty()
  } else {
    expect ran.exit_code == 1 and ran.stderr.ends_with("mosaic: the folder was replaced\n")
  }

  _ = run_command("{command} --once")
  expect tile("0_0") == "WWWW" and tile("1_0") == "DKDD" and tile("2_0") == "N---"
}

test "whenever the folder is replaced by a copy, the worker changes nothing in that" {
  set_time_limit(240s)
  with_machine(() => replace_folder_at(each(1..=last_busy_operation), :by_a_copy))
}

test "whenever a link is switched or the folder is moved away, the worker changes nothing there" (
  operation: BusyOperation,
) {
  set_time_limit(120s)
  with_machine(() => replace_folder_at(operation, each(:by_a_switched_link, :by_nothing)))
}

test "a worker whose folder is replaced stops its helpers, while a second one carries on" {
  with_machine(() => {
    ignore_sigterm("a")
    send("a", scene(1, ".. .."))
    first = start_command(command)
    wait(5s)
    copy_folder("m", "new")
    io.rename("m", "old")
    io.rename("new", "m")
    send("b", scene(2, ".. ..", seconds: 1))
    second = start_command("{command} --once")
    expect first.wait_for_exit(4s) == 1 and Exec.signals.has(:kill)
    expect second.wait_for_exit(10s) == 0 and tile() == "BBBB" and trays_of("a") == "done"
  })
}
