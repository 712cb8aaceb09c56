// The command line, signals, and what makes the worker give up.
import server/scenarios {
  becomes_true, read_file, run_command, set_disk_fault, start_command, wait, write_file,
}
import ../main {
  Scene, command, drain, drain_while, scene, send, terminate, tile, trays_of, with_machine,
}

with scenarios

test "a bad command line exits with 2" {
  set_time_limit(120s)
  with_machine(() => {
    expect run_command(
      each(
        "m",
        "m --helper h --helpers 0",
        "m --helper h --tile-size 0",
        "m --helper h --retry-after 0s",
        "m --helper h --max-cells 0",
      )
    ).exit_code == 2
  })
}

test "the worker waits for scenes until it's stopped, and keeps a second worker out" {
  with_machine(() => {
    process = start_command(command)
    wait(1m)
    send("a", scene(1, ".. .."))
    wait(15s)
    expect tile() == "AAAA"
    expect run_command(command).stderr == "mosaic: another worker is using this folder\n"

    send("b", scene(2, ".. .."))
    wait(5s)
    terminate(process)
    expect Exec.signals.has(:term)
    expect tile() == "AAAA" and trays_of("b") == "working"
  })
}

test "SIGTERM stops the worker partway through moving a batch of scenes" {
  with_machine(() => {
    process = start_command(command)
    send("a", scene(1, ".. ..", seconds: 1000))
    wait(5s)
    set_disk_fault(:slow(100ms))
    for i in 0..50 { send("empty{i}", scene(1, "-- --")) }
    tray = each("working", "done")
    expect becomes_true(1m, () => trays_of("empty0") == tray)
    terminate(process, 2s)
    expect Exec.signals.has(:term)
  })
}

test "a helper that can't be run stops the worker, and fails no scene" {
  with_machine(() => {
    Exec.only_scripts = true
    send("a", scene(1, ".. .."))
    ran = run_command(command)
    expect ran.exit_code == 1 and ran.stderr.contains("mosaic: the helper can't be run")
    expect trays_of("a") == "working"
  })
}

test "a tile that can't be published stops the worker before it drops a fallback" {
  with_machine(() => {
    send("m", scene(5, ".. .#"))
    _ = drain()
    send("a", scene(1, ".. .."))
    send("z", scene(9, ".. .."))
    _ = drain_while(5s, "", exit_code: 1, () => set_disk_fault(each(:full, :error)))
    set_disk_fault(:ok)
    expect tile() == "MMMm" and trays_of("a") == "working" and trays_of("z") == "working"
    _ = drain()
    expect tile() == "ZZZZ"
  })
}

test "a damaged tile stops the worker, and is left as it is" {
  with_machine(() => {
    write_file("m/tiles/0_0.json", "torn")
    send("a", scene(1, ".. .."))
    ran = run_command(command)
    expect ran.exit_code == 1 and ran.stderr.contains("is damaged")
    expect read_file("m/tiles/0_0.json") == "torn" and trays_of("a") == "working"
  })
}

test "a worker that can't go on gives its helpers their SIGTERM" {
  with_machine(() => {
    write_file("m/tiles/1_0.json", "torn")
    send("a", scene(1, ".. .."))
    _ = drain_while(5s, "", exit_code: 1, () => send("b", Scene { ..scene(1, ".. .."), x: 2 }))
    expect Exec.signals.has(:term) and trays_of("a") == "working"
  })
}
