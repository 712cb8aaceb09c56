// Requests to withdraw a scene. What refills its cells is in runners_up.tests.
import exec
import io
import json
import sim
import server/scenarios {
  becomes_true, read_file, remove_file, set_disk_fault, start_command, wait, write_file,
}
import ../cells { Sky }
import ../main {
  Column, Day, Few, Revision, Scene, command, drain, drain_while, is_withdrawn, kill, scene, send,
  terminate, tile, trays_of, with_machine, withdraw,
}
import ../masks
import ../tile_files

with scenarios

test "a withdrawn scene's cells are emptied, wherever its file is, and its tiles stay" {
  with_machine(() => {
    send("a", Scene { ..scene(1, "-."), x: 2 })
    send("b", scene(2, "..#- ..--"))
    _ = drain()
    tray = each("done", "failed", "cleared")
    contents = read_file("m/done/b.json") else panic("it's done")
    remove_file("m/done/b.json")
    write_file("m/{tray}/b.json", contents)

    withdraw("b")
    expect drain().lines() == [`"b": withdrawn from 5 cells in 2 tiles`]
    expect read_file("m/tiles/0_0.json")
      == `{"size":2,"sources":[],"cells":[null,null,null,null]}` + "\n"
    expect tile("1_0") == "-A--"
      and trays_of("b") == if tray == "cleared" { "" } else { "withdrawn" }
    expect is_withdrawn("b") and read_file("m/withdrawn/b.txt") == "It's hazy."
  })
}

test "a withdrawn name is barred until its request is removed, and a second request is no error" {
  with_machine(() => {
    send("b", scene(2, ".. .."))
    _ = drain()
    withdraw("b")
    if each(true, false) { _ = drain() }
    send("b", scene(2, ".. .."))
    expect drain(exit_code: 3).contains(`"b": rejected: a scene of this name was withdrawn`)
    expect tile() == "----" and trays_of("b") == "rejected withdrawn"

    write_file("m/withdraw/b.txt", "Again.")
    _ = drain()
    expect is_withdrawn("b") and read_file("m/withdrawn/b.txt") == "It's hazy."

    remove_file("m/withdrawn/b.txt")
    send("b", scene(2, ".. .."))
    _ = drain()
    expect tile() == "BBBB"
  })
}

test "a request for an unknown scene bars its name, and exits with 3" {
  with_machine(() => {
    name = each(copy "typo", "a".repeat(251))
    send("a", scene(1, ".. .."))
    withdraw(name)
    for other in [".a.txt", "a.json", "a.txt/note.txt"] { write_file("m/withdraw/{other}", "") }
    expect drain(exit_code: 3).contains("unknown scene") and is_withdrawn(name) and tile() == "AAAA"
  })
}

test "a request is seen before any helper is run, or a scene in working/ is judged" {
  with_machine(() => {
    write_file(
      "m/working/b.json",
      if each(true, false) { json.encode(scene(2, "..")) } else { "torn" },
    )
    withdraw("b")
    expect drain().lines() == [`"b": withdrawn from 0 cells in 0 tiles`]
      and trays_of("b") == "withdrawn"
  })
}

// The helper ignores SIGTERM, and answers after this long.
fn answer_late(name: Str, time: Duration) {
  steps: List<exec.ScriptStep> = [:read_to_end, :sleep(time), :stdout("..\n..\n")]
  Exec.register_once("correct", exec.Script { ignores_signals: true, steps }, [
    "./m/working/{name}.json",
  ])
}

test "a withdrawn scene's helper counts until it exits, but its late answer is ignored" {
  with_machine(() => {
    answer_late("b", 8s)
    send("a", scene(1, ".. .."))
    send("b", scene(2, ".... ...#"))
    log = drain_while(5.25s, "--helpers 1", () => {
      withdraw("b")
      wait(2s)
      expect is_withdrawn("b") and Exec.signals.has(:term) and Exec.calls.size == 1
    })

    expect tile() == "AAAA" and tile("1_0") == "----" and log.count("started") == 2
  })
}

test "a withdrawal can be undone while the scene's helper is still stopping" {
  with_machine(() => {
    answer_late("b", 1h)
    send("b", scene(2, ".. ..", truth: "#. .."))
    _ = drain_while(5.25s, "", () => {
      withdraw("b")
      expect becomes_true(1s, () => is_withdrawn("b"))
      remove_file("m/withdrawn/b.txt")
      send("b", scene(2, ".. ..", truth: "#. .."))
    })

    expect tile() == "bBBB"
  })
}

test "a withdrawn scene gives up its room, or its place in line" {
  with_machine(() => {
    send("stuck", Scene { ..scene(3, ".. .."), exit_code: 75 })
    send("b", Scene { ..scene(2, ".. .."), x: 2 })
    send("a", Scene { ..scene(1, ".. .."), x: 2 })
    log = drain_while(1m, "--max-cells 4", () => {
      withdraw("b")
      wait(1s)
      withdraw("stuck")
    })

    expect tile("1_0") == "AAAA" and not log.contains(`"b" on tile`)
    expect trays_of("stuck") == "withdrawn" and trays_of("b") == "withdrawn"
  })
}

test "a request that withdrawn/ has a note for cancels a helper, and ignores its late answer" {
  with_machine(() => {
    answer_late("b", 8s)
    send("b", scene(2, ".. .."))
    _ = drain_while(5.25s, "", () => {
      write_file("m/withdrawn/b.txt", "Earlier.")
      withdraw("b")
    })

    expect tile() == "----" and is_withdrawn("b") and trays_of("b") == "withdrawn"
  })
}

test "whatever the folder holds, a request only leaves withdraw/ once no tile names its scene" {
  with_machine(() => {
    has_cells = each(true, false)
    tray = each("working", "done", "failed", "withdrawn", "cleared")
    has_note = each(true, false)
    send("a", scene(1, ".. .."))
    if has_cells { send("b", scene(2, ".. ..")) }
    _ = drain()
    if has_cells { remove_file("m/done/b.json") }
    write_file("m/{tray}/b.json", json.encode(scene(2, ".. ..")))
    if has_note { write_file("m/withdrawn/b.txt", "Earlier.") }
    if each(true, false) { io.make_folders("m/withdrawing/b") }
    withdraw("b")

    has_work = has_cells or tray is "working" | "done" | "failed"
    is_unknown = not has_cells and tray == "cleared" and not has_note
    log = drain(exit_code: if is_unknown { 3 } else { 0 })
    expect is_withdrawn("b") and tile() == "AAAA" and io.list_names("m/withdrawing").is_empty()
    expect trays_of("b") == if tray == "cleared" { "" } else { "withdrawn" }
    expect read_file("m/withdrawn/b.txt") == if has_note { "Earlier." } else { "It's hazy." }
    expect log.contains(`"b": already withdrawn`) == (has_note and not has_work)
  })
}

test "during a long search, scenes are corrected, requests are taken and a signal is obeyed" {
  set_time_limit(120s)
  sim.set_max_delay(0ms)
  with_machine(() => {
    // Only writes are slow on this disk, so it's the many runners-up that take the time.
    for i in 0..80 { write_file("m/done/old{i}.json", json.encode(scene(1, "."))) }
    write_file("m/done/a.json", json.encode(scene(1, ".... ....")))
    send("b", scene(2, ".. .."))
    send("c", Scene { ..scene(2, ".. .."), x: 2 })
    process = start_command(command)
    wait(30s)
    set_disk_fault(:slow(100ms))
    withdraw("b")

    // This runner-up is withdrawn before it has joined the line.
    expect becomes_true(1m, () => trays_of("a") == "working") and tile() == "----"
    withdraw("a")
    withdraw("c")
    send("n", Scene { ..scene(3, ".", seconds: 1), x: 4 })
    expect becomes_true(20s, () => tile("1_0") == "----" and trays_of("n") == "done")
    expect not is_withdrawn("b") and Exec.calls.size == 3

    if each(true, false) {
      expect becomes_true(5m, () => ["a", "b", "c"].all(name => is_withdrawn(name)))
    }

    terminate(process, 2s)
    set_disk_fault(:ok)
    _ = drain()
    expect ["a", "b", "c"].all(name => is_withdrawn(name)) and tile("1_0") == "----"
    expect tile().starts_with("OLD") and tile().ends_with("---")
  })
}

type Second = Int where 0 <= it < 12

// A row of three cells. It's sent in one second, and may be withdrawn in another.
data Delivery {
  x: Column,
  day: Day,
  revision: Revision?,
  skies: [Sky?; 3],
  sent_at: Second,
  withdrawn_at: Second?,
}

fn Delivery.rank(self) -> (Int, Int) { (@day, @revision else 0) }

fn Delivery.sky_at(self, x: Int) -> Sky? { try @skies.get(x - @x) }

test "whenever scenes arrive and are withdrawn, each cell ends with the best view that's left" (
  deliveries: [Delivery; 5],
  helpers: Few,
  has_little_room: Bool,
  killed_at: Second?,
) {
  set_time_limit(120s)
  with_machine(() => {
    options = "{command} --helpers {helpers} --max-cells {if has_little_room { 8 } else { 99 }}"
    var process = start_command(options)
    for second in 0..12 {
      for i, delivery in deliveries {
        rough = delivery.skies[..].map(sky => masks.mark_of(sky)).utf8_lossy()
        sent = Scene {
          ..scene(delivery.day, rough, seconds: 2),
          revision: delivery.revision,
          x: delivery.x,
        }

        if delivery.sent_at == second { send("{i}", sent) }
        if delivery.withdrawn_at == second { withdraw("{i}") }
      }

      wait(1s)
      if killed_at == second {
        kill(process)
        process = start_command(options)
      }
    }

    wait(30s)
    terminate(process)
    left = deliveries[..].filter(delivery => delivery.withdrawn_at is none)
    for x in 0..6 {
      contents = read_file("m/tiles/{x / 2}_0.json")
      shown = contents.map(text => {
        (tile_files.decode(text, 2) catch e { panic("{e.reason}") }).cells[x % 2]
      })

      newest_clear =
        left.filter(other => other.sky_at(x) == :clear).map(other => other.rank()).max()
      if shown is some(:filled(view)) {
        source = deliveries[view.source.scene.to_int() else panic("it's a number")]
        expect source.withdrawn_at is none and source.sky_at(x) == view.sky
        expect newest_clear == if view.sky is :clear { some(source.rank()) } else { none }
      } else {
        expect left.all(other => other.sky_at(x) is none)
      }
    }

    for i, delivery in deliveries {
      expect if delivery.withdrawn_at is none {
        trays_of("{i}") == "done"
      } else {
        is_withdrawn("{i}")
      }
    }
  })
}
