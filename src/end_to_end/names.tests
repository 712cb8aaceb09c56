// Scenes whose names are taken, and copies of ones that are done.
import json
import server/scenarios { remove_file, set_disk_fault, start_command, wait, write_file }
import ../main {
  command, drain, drain_while, has_day, kill, scene, send, tile, trays_of, with_machine,
}

with scenarios

test "a file that someone puts in working/ is kept for the next start, and takes its name" {
  with_machine(() => {
    send("b", scene(1, ".. .."))
    _ = drain_while(5s, "", exit_code: 3, () => {
      write_file("m/working/a.json", json.encode(scene(2, ".. ..")))
      send("a", scene(3, ".. .."))
    })

    _ = drain()
    expect tile() == "AAAA" and has_day("done/a", 2) and has_day("rejected/a", 3)
  })
}

test "a name in failed/ is taken, even for an exact copy" {
  with_machine(() => {
    write_file("m/failed/a.json", json.encode(scene(1, ".. ..")))
    send("a", scene(1, ".. .."))
    _ = drain(exit_code: 3)
    expect trays_of("a") == "failed rejected" and tile() == "----"
  })
}

test "a name that's free again gets no receipt from the scene that had it" {
  with_machine(() => {
    send("a", scene(1, "## ##"))
    _ = drain()
    remove_file("m/done/a.json")
    send("a", scene(2, ".. .."))
    process = start_command(command)
    wait(5s)
    kill(process)
    expect tile() == "aaaa"
    _ = drain()
    expect tile() == "AAAA"
  })
}

test "a second scene of the same name is rejected, even while the first is being corrected" {
  with_machine(() => {
    send("a", scene(1, ".. ##"))
    _ = drain_while(5s, "", exit_code: 3, () => send("a", scene(2, ".. ..")))
    expect tile() == "AAaa" and trays_of("a") == "done rejected"
  })
}

test "a rejected scene is kept when another of its name is rejected" {
  with_machine(() => {
    for day in 1..=4 {
      send("a", scene(day, ".. .."))
      _ = drain(exit_code: if day == 1 { 0 } else { 3 })
    }

    expect has_day("done/a", 1) and has_day("rejected/a", 2)
    expect has_day("rejected/a", 3, suffix: ".2") and has_day("rejected/a", 4, suffix: ".3")
  })
}

test "a scene that's sent twice is only corrected once" {
  with_machine(() => {
    send("a", scene(1, ".. ..", truth: "## .."))
    log = drain_while(5s, "", () => send("a", scene(1, ".. ..", truth: "## ..")))
    expect log.count("started") == 1 and trays_of("a") == "done"
  })
}

test "a copy of a scene counts as done, even if it's seen just as the scene is settled" {
  with_machine(() => {
    // On a slow disk, the inbox is due to be read again by the time that the tile is published.
    set_disk_fault(:slow(1s))
    send("a", scene(1, ".. ..", seconds: 60))
    log = drain_while(50s, "", () => send("a", scene(1, ".. ..", seconds: 60)))
    expect log.count("started") == 1 and trays_of("a") == "done"
  })
}

test "a scene with no pieces counts as done, if a power cut left it under both its names" {
  with_machine(() => {
    send("a", scene(1, "-- --"))
    write_file("m/working/a.json", json.encode(scene(1, "-- --")))
    expect drain().lines() == [`"a": done`, `"a": already done`] and trays_of("a") == "done"
  })
}
