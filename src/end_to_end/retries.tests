// Helpers that fail or say to try later, and the waits that follow.
import unix
import server/scenarios { start_command, wait }
import ../main {
  Column, Day, Few, Scene, call_times, command, drain, exit_with, scene, send, tile, trays_of,
  with_machine,
}

with scenarios

test "a piece whose helper keeps failing gives way to its fallback" {
  with_machine(() => {
    (broken, reason) = each(
      (Scene { ..scene(2, ".. .."), exit_code: 3 }, "it exited with 3"),
      (scene(2, ".. ..", seconds: 100), "it took too long"),
      (scene(2, ".. ..", truth: ".."), "it didn't print a mask of the window"),
    )
    send("a", scene(1, ".. .."))
    send("b", broken)
    expect drain("--timeout 30s", exit_code: 3).count(reason) == 3
    expect tile() == "AAAA" and trays_of("b") == "failed"
  })
}

test "a backlog outlasts an outage of two seconds" {
  set_time_limit(120s)
  with_machine(() => {
    sent = Scene { ..scene(1, ".. .."), outage_seconds: 2 }
    for i in 0..100 { send("s{i}", Scene { ..sent, x: i * 2 }) }
    _ = drain()
    for i in 0..100 { expect trays_of("s{i}") == "done" }
  })
}

test "a piece is tried again as soon as its wait is over, and the log says how long that is" {
  with_machine(() => {
    (option, delay) = each(("", 5m), ("--retry-after 700ms", 700ms))
    send("a", Scene { ..scene(1, ".. .."), outage_seconds: 3600 })
    log = drain(option, exit_code: 3)
    expect log.count("\"a\" on tile 0_0: waits {delay} for its next try") == 2
    times = call_times()
    expect times.size == 3
    for i in 0..2 {
      expect delay.ms() <= times[i + 1] - times[i] < delay.ms() + 100
    }
  })
}

test "exiting with 75 costs a wait but no try, even if the helper prints why" {
  with_machine(() => {
    message = each("", "the storage is down\n")
    exit_with("a", [1, 75, 75, 1, 75, 75], [:read_to_end, :stdout(message), :sleep(500ms)])
    send("a", scene(1, ".. .."))
    began = Clock.monotonic()
    expect drain("--retry-after 1m").count("waits 60s") == 6 and tile() == "AAAA"
    expect 6m < Clock.monotonic() - began < 7m
  })
}

test "a signal stops a worker that's sitting out a wait, and a restart forgets the wait" {
  with_machine(() => {
    send("a", scene(1, ".. .."))
    send("b", Scene { ..scene(2, ".. ..", truth: "#. .."), outage_seconds: 1 })
    process = start_command("{command} --once --retry-after 1000000h")
    wait(1m)
    (signal, exit_code) = each((unix.SignalKind.term, 143), (unix.SignalKind.kill, 137))
    process.signal(signal)
    expect process.wait_for_exit(100ms) == exit_code and Exec.calls.size == 1

    began = Clock.monotonic()
    _ = drain()
    expect Clock.monotonic() - began < 30s and tile() == "ABBB"
  })
}

type UnderTenMinutes = Int where 1 <= it < 600

data Strip { x: Column, width: Few, day: Day }

test "no outage of under ten minutes fails a scene, or leaves a cell stale" (
  outage_seconds: UnderTenMinutes,
  helpers: Few,
  strips: [Strip; 3],
) {
  set_time_limit(120s)
  with_machine(() => {
    for i, strip in strips {
      send("{i}", Scene { ..scene(strip.day, ".".repeat(strip.width)), x: strip.x, outage_seconds })
    }

    _ = drain("--helpers {helpers}")
    row = [0, 1, 2, 3].map(column => copy tile("{column}_0")[..2]).join("")
    for i, strip in strips {
      expect trays_of("{i}") == "done"
      for x in strip.x..strip.x + strip.width {
        expect row[x].to_digit(10) is some(shown) and strips[shown].day >= strip.day
      }
    }
  })
}
