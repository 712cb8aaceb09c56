// Helpers that are canceled, run out of time or print too much.
import exec
import server/scenarios { becomes_true, set_disk_fault, start_command, wait }
import ../main {
  Scene, command, drain, drain_while, exit_with, ignore_sigterm, kill, scene, send, tile, trays_of,
  with_machine,
}

with scenarios

test "a canceled helper that ignores SIGTERM keeps its place until it's killed, 3 seconds later" {
  with_machine(() => {
    ignore_sigterm("a")
    send("a", scene(1, ".. .."))
    _ = drain_while(5s, "--helpers 1", () => {
      send("b", scene(2, ".. .."))
      for _ in 0..100 {
        if not Exec.signals.has(:term) { wait(10ms) }
      }

      expect Exec.signals.has(:term)
      wait(2.8s)
      expect Exec.calls.size == 1
      wait(0.4s)
      expect Exec.calls.size == 2
    })

    expect tile() == "BBBB" and trays_of("a") == "done"
  })
}

test "a canceled helper causes no wait, and what it prints doesn't put off its SIGKILL" {
  with_machine(() => {
    steps: List<exec.ScriptStep> = [
      :read_to_end,
      :sleep(8s),
      :stdout("cleaning up\n"),
      :sleep(each(0s, 1h)),
    ]
    script = exec.Script { code: each(1, 75), ignores_signals: true, steps }
    Exec.register_once("correct", script, ["./m/working/a.json"])
    send("a", scene(1, ".. .."))
    began = Clock.monotonic()
    log = drain_while(5.25s, "--helpers 1", () => {
      send("b", scene(2, ".. ..", truth: "#. .."))
      wait(3.6s)
      expect Exec.calls.size == 2
    })

    expect not log.contains("waits") and Clock.monotonic() - began < 1m and tile() == "ABBB"
  })
}

test "a fallback is kept however often it's canceled, even if its helper prints as it stops" {
  with_machine(() => {
    steps: List<exec.ScriptStep> = [:read_to_end, :sleep(7s), :stdout("cleaning up\n"), :sleep(1h)]
    script = exec.Script { ignores_signals: true, steps }
    for _ in 0..3 {
      Exec.register_once("correct", script, ["./m/working/a.json"])
    }

    send("a", scene(1, ".. .."))
    process = start_command("{command} --once")
    for rival in 0..3 {
      expect becomes_true(1m, () => Exec.calls.size == rival * 2 + 1)
      wait(5s)
      send("b{rival}", scene(2 + rival, ".. ..", truth: "## ##"))
      wait(1s)
    }

    expect process.wait_for_exit(1m) == 0 and tile() == "AAAA" and trays_of("a") == "done"
  })
}

test "a helper that prints too much is stopped a second later, or at its time limit" {
  with_machine(() => {
    (timeout, stopped_at) = each((10m, 3s), (2.4s, 2.4s))
    exit_with("a", [75], [:read_to_end, :sleep(2s), :stdout("the storage is down\n"), :sleep(1h)])
    send("a", scene(1, ".. ..", seconds: 1))
    log = drain_while(0s, "--timeout {timeout} --retry-after 1s", () => {
      while Exec.calls.is_empty() { wait(10ms) }
      wait(stopped_at - 200ms)
      expect not Exec.signals.has(:term)
      wait(400ms)
      expect Exec.signals.has(:term)
    })

    expect log.count("it printed too much") == 1
  })
}

test "a helper that ignores its time limit is killed, and gives way to its fallback" {
  with_machine(() => {
    ignore_sigterm("b")
    send("a", scene(1, ".. .."))
    send("b", scene(2, ".. .."))
    began = Clock.monotonic()
    expect drain("--timeout 30s --retry-after 1s", exit_code: 3).count("it took too long") == 3
    expect Clock.monotonic() - began < 2m and tile() == "AAAA"
  })
}

test "a helper's time limit holds while a batch of scenes is taken in" {
  with_machine(() => {
    send("a", scene(1, ".. ..", seconds: 1000))
    process = start_command("{command} --timeout 5s")
    wait(1s)
    set_disk_fault(:slow(100ms))
    for i in 0..50 { send("empty{i}", scene(1, "-- --")) }
    wait(5s)
    expect Exec.signals.has(:term) and trays_of("empty9") == "inbox"
    kill(process)
  })
}

// For some seconds each, the worker takes in scenes, rejects some, files others as done, and
// publishes tiles. The time limit runs out at each second of that in turn.
test "whatever the worker is busy with, a helper is stopped and killed within a second of its time" {
  set_time_limit(120s)
  with_machine(() => {
    limit = each(3..=30)
    ignore_sigterm("a")
    send("a", scene(1, ".. .."))
    process = start_command("{command} --helpers 30 --timeout {limit}s")
    expect becomes_true(1s, () => Exec.calls.size == 1)
    set_disk_fault(:slow(100ms))
    for i in 0..12 { send("empty{i}", scene(1, "-- --")) }
    for i in 0..8 {
      send("future{i}", Scene { ..scene(1, "."), captured: "2207-01-01T00:00:00Z" })
    }

    send("wide", Scene { ..scene(1, ".".repeat(50), seconds: 0), x: 2 })

    wait(1s * limit + 1s)
    expect Exec.signals.has(:term)
    expect becomes_true(4s, () => Exec.signals.has(:kill))
    expect becomes_true(1m, () => trays_of("wide") == "done")
    expect tile("25_0") == "WIDEWIDE--"
    kill(process)
  })
}
