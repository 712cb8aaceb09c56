// Scenes that wait in line for room under --max-cells.
import json
import sim
import server/scenarios {
  becomes_true, remove_file, set_disk_fault, start_command, wait, write_file,
}
import ../main {
  Column, Day, Few, Revision, Scene, command, drain_while, has_day, kill, scene, send, tile,
  trays_of, with_machine,
}

with scenarios

test "a scene that waits for room cancels nothing, and a fallback that waits isn't lost" {
  with_machine(() => {
    send("a", scene(1, ".. .."))
    send("b", scene(2, ".. ..", truth: "#. .."))
    log = drain_while(5s, "--max-cells 4", () => send("c", scene(3, ".. ..", truth: "## ..")))
    expect not log.contains("overtaken") and tile() == "ABCC"
  })
}

test "bad files, repeats and scenes that could never fit don't wait for room" {
  with_machine(() => {
    write_file("m/done/copy.json", json.encode(scene(1, "... ...")))
    send("a", scene(3, ".. ..", seconds: 60))
    send("b", scene(2, ".. .."))
    log = drain_while(5s, "--max-cells 7", exit_code: 3, () => {
      send("copy", scene(1, "... ..."))
      send("ragged", scene(1, ".. ."))
      send("wide", Scene { ..scene(1, ".."), x: 5 })
      wait(15s)
      expect trays_of("copy") == "done" and trays_of("b") == "working"
      expect trays_of("ragged") == "rejected" and trays_of("wide") == "rejected"
    })

    expect log.contains(`"wide": rejected: it counts for 8 cells, and --max-cells is 7`)
  })
}

test "a scene that waits for room keeps its name, and its progress from an earlier run" {
  with_machine(() => {
    send("a", scene(1, ".... ...#", truth: "#... ...#"))
    process = start_command("{command} --helpers 1")
    wait(15s)
    kill(process)
    expect tile("0_0") == "aAAA"

    send("b", Scene { ..scene(2, ".."), x: 4 })
    log = drain_while(5s, "--max-cells 8", exit_code: 3, () => {
      expect Exec.calls.size == 3
      send("a", scene(3, ".. .."))
      wait(1s)
      expect trays_of("a") == "inbox working"
    })

    expect not log.contains(`"a" on tile 0_0`) and tile("1_0") == "AAAa" and has_day("done/a", 1)
  })
}

test "a file that changes as it waits for room is judged afresh" {
  with_machine(() => {
    change = each("removed", "damaged", "larger")
    send("a", scene(3, ".. .."))
    send("b", Scene { ..scene(2, ".. .."), x: 2 })
    send("c", Scene { ..scene(1, ".. .."), x: 6 })
    send("long", Scene { ..scene(4, ".. ..", seconds: 60), y: 2 })
    _ = drain_while(5s, "--max-cells 8", exit_code: if change == "damaged" { 3 } else { 0 }, () => {
      match change {
        "removed" => remove_file("m/working/b.json")
        "damaged" => write_file("m/working/b.json", "torn")
        else => write_file("m/working/b.json", json.encode(Scene { ..scene(2, "...."), x: 2 }))
      }

      wait(30s)
      expect tile("1_0") == "----" and (trays_of("c") == "done") == (change != "larger")
    })

    expect trays_of("c") == "done" and (tile("2_0") == "BB--") == (change == "larger")
  })
}

test "the work goes on while a batch is taken in, and then the batch's newest goes first" {
  // A fake's usual delay would outlast the poll of the helpers, which doesn't wait.
  sim.set_max_delay(0ms)
  with_machine(() => {
    send("wide", scene(1, ".".repeat(10), seconds: 1))
    log = drain_while(0.75s, "--helpers 1 --max-cells 20", () => {
      set_disk_fault(:slow(100ms))
      for i in 0..50 { send("empty{i}", scene(1, "-".repeat(10))) }
      send("last", scene(2, "-".repeat(10)))
      expect becomes_true(1m, () => trays_of("wide") == "done") and trays_of("last") == "inbox"
    })

    expect log.lines().filter(line => line.ends_with(": done"))[1] == `"last": done`
  })
}

// A clear rectangle. Each is put on tiles of its own.
data Patch {
  x: Column,
  y: Column,
  width: Few,
  height: Few,
  day: Day,
  revision: Revision?,
  is_left_in_working: Bool,
}

fn Patch.cells(self) -> Int {
  var touched = Set<(Int, Int)>()
  for x in @x..@x + @width {
    for y in @y..@y + @height { touched.add((x / 2, y / 2)) }
  }

  touched.size * 4
}

type Room = Int where 1 <= it <= 60

// Every helper takes a minute, so the scenes are done in rounds. Each round has to be the longest
// run from the front of the line that fits.
test "scenes are taken up newest first, as many at a time as --max-cells has room for" (
  room: Room,
  patches: [Patch; 5],
) {
  set_time_limit(120s)
  with_machine(() => {
    var line = List<Int>()
    for i, patch in patches {
      rough = (".".repeat(patch.width) + " ").repeat(patch.height)
      sent = Scene {
        ..scene(patch.day, rough, seconds: 60),
        revision: patch.revision,
        x: patch.x,
        y: patch.y + i * 10,
      }

      tray = if patch.is_left_in_working { "working" } else { "inbox" }
      write_file("m/{tray}/{i}.json", json.encode(sent))
      if patch.cells() <= room { line.push(i) }
    }

    line.sort_by(i => (-patches[i].day, -(patches[i].revision else 0), i))
    process = start_command("{command} --once --helpers 99 --max-cells {room}")
    wait(30s)
    var next = 0
    while next < line.size {
      var used = 0
      while next < line.size and used + patches[line[next]].cells() <= room {
        used += patches[line[next]].cells()
        next += 1
      }

      wait(1m)
      for at, i in line {
        expect trays_of("{i}") == if at < next { "done" } else { "working" }
      }
    }

    expect process.wait_for_exit(1s) == if line.size == patches.size { 0 } else { 3 }
    for i, _ in patches { expect line.has(i) or trays_of("{i}") == "rejected" }
  })
}
