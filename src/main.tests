// Runs the real main on a simulated machine, with a fake helper as its child processes. The tests
// that do so are in end_to_end/, with a file for each subject. This has what they share.
import exec
import file_details
import json { Json }
import sim
import tasks
import server/scenarios {
  HostProcess, becomes_true, power_loss, read_file, remove_file, run_command, set_disk_fault,
  start_command, wait, write_file,
}
import ./cells { Sky }
import ./layout { Tray }
import ./masks
import ./samples { picture }
import ./tile_files

with scenarios

// ---- The scenes, and the fake helper that corrects them ----

// A scene's file. The fake helper takes its orders from the fields after `mask`.
pub data Scene is Json {
  captured: Text,
  revision: Int? = none,
  x: Int = 0,
  y: Int = 0,
  mask: List<Text>,
  truth: List<Text>,
  seconds: Int = 10,
  exit_code: u8 = 0,
  outage_seconds: Int = 0,  // How long helpers fail for, from the first one's start.
}

// A scene from a day of January 2027. Spaces separate the rows.
pub fn scene(day: Int, rough: Str, truth: Str? = none, seconds: Int = 10) -> Scene {
  Scene {
    captured: "2027-01-{day.zero_pad(2)}T00:00:00Z",
    mask: rough.words().map(row => copy row),
    truth: (truth else rough).words().map(row => copy row),
    seconds,
  }
}

pub fn revised(revision: Int, sent: Scene) -> Scene { Scene { ..sent, revision } }

fn is_storage_down(asked: Scene) -> Bool {
  if asked.outage_seconds == 0 { return false }
  io.append_lines("calls", "{Clock.now().ms()}\n")
  first = io.read_text("calls").lines()[0].to_int() else panic("it's a time")
  Clock.now() - Moment.from_ms(first) < 1s * asked.outage_seconds
}

// Works for a while, and then prints the window's part of the scene's truth.
fn correct_piece() -> u8 {
  args = Env.args()
  asked = json.decode<Scene>(io.read("{args[0]}"))
  [x, y, width, height] = args[1..].filter_map(arg => arg.to_int()) else panic("it takes a window")
  if is_storage_down(asked) { return 1 }
  _ = tasks.sleep(1s * asked.seconds)
  for row in asked.truth[y - asked.y..].first_items(height) {
    Console.print(row[x - asked.x..][..width])
  }

  asked.exit_code
}

// Has the next helpers for a scene run these steps, and exit with these codes.
pub fn exit_with(name: Str, codes: [Int], steps: [exec.ScriptStep] = []) {
  for code in codes {
    script = exec.Script { code, steps: copy steps }
    Exec.register_once("correct", script, ["./m/working/{name}.json"])
  }
}

pub fn ignore_sigterm(name: Str) {
  script = exec.Script { ignores_signals: true, steps: [:read_to_end, :sleep(1h)] }
  Exec.register("correct", script, ["./m/working/{name}.json"])
}

// ---- Running the worker ----

pub fn with_machine(story: fn()) {
  scenarios.run(main, autostart: false, other_programs: _ => correct_piece() catch _ { 99 }, story)
}

pub const command = "m --helper correct --tile-size 2"

// Runs the worker until it has nothing left to do, and returns its log.
pub fn drain(more: Str = "", exit_code: Int = 0) -> Text {
  ran = run_command("{command} --once {more}")
  expect ran.exit_code == exit_code
  ran.stderr
}

// Runs the worker to its end, and does `meanwhile` after it has run for `delay`.
pub fn drain_while(
  delay: Duration,
  more: Str,
  exit_code: Int = 0,
  meanwhile: concurrent fn(),
) -> Text {
  (log, _) = tasks.all(
    () => drain(more, exit_code),
    () => {
      wait(delay)
      meanwhile()
    },
  )
  log
}

pub fn kill(process: HostProcess) {
  process.signal(:kill)
  expect process.wait_for_exit(5s) == 137
}

// Sends SIGTERM, which the worker has to obey in this time.
pub fn terminate(process: HostProcess, time: Duration = 5s) {
  process.signal(:term)
  expect process.wait_for_exit(time) == 143
}

// ---- What its users do to the folder ----

pub fn send(name: Str, sent: Scene) { write_file("m/inbox/{name}.json", json.encode(sent)) }

// A helper may have been killed on every try. The operator then sends its scene again.
pub fn resend_failed(names: [Str]) {
  for name in names {
    if read_file("m/failed/{name}.json") is some(contents) {
      remove_file("m/failed/{name}.json")
      write_file("m/inbox/{name}.json", contents)
    }
  }
}

pub fn withdraw(name: Str) { write_file("m/withdraw/{name}.txt", "It's hazy.") }

// The bad scene b holds cells of two tiles. d is in done/. w is still in working/, with a receipt
// for the first tile, and only d covers the second. k holds the one cell that b doesn't.
pub fn prepare_withdrawal() {
  send("d", Scene { ..scene(1, ".. ..", seconds: 1), x: 2 })
  send("k", Scene { ..scene(9, ".", seconds: 1), x: 3 })
  send("b", scene(5, ".... ....", seconds: 1))
  _ = drain()
  write_file("m/working/w.json", json.encode(scene(2, ".. ..", seconds: 1)))
  write_file("m/receipts/w/0_0", "")
  withdraw("b")
}

// ---- What came of it ----

pub fn tile(name: Str = "0_0") -> Text {
  contents = read_file("m/tiles/{name}.json") else return "----"
  picture((tile_files.decode(contents, 2) catch e { panic("{e.reason}") }).cells)
}

// The subfolders that have this scene.
pub fn trays_of(name: Str) -> Text {
  Tray.all
    .filter(tray => read_file("m/{tray.name}/{name}.json") is not none)
    .map(tray => tray.name)
    .join(" ")
}

pub fn has_day(file: Str, day: Int, suffix: Str = "") -> Bool {
  read_file("m/{file}.json{suffix}") is some(text) and text.contains("2027-01-{day.zero_pad(2)}T")
}

pub fn is_withdrawn(name: Str) -> Bool {
  read_file("m/withdrawn/{name}.txt") is not none and read_file("m/withdraw/{name}.txt") is none
}

pub fn starts(log: Str) -> List<Text> {
  log.lines().filter_map(line => copy try line.strip_suffix(": started"))
}

// When each helper started, in milliseconds since the first did, for scenes that have an outage.
pub fn call_times() -> List<Int> {
  times = (read_file("calls") else "").lines().filter_map(line => line.to_int())
  times.map(time => time - times[0])
}

// Small ranges, so that generated scenes often overlap.
pub type Column = Int where 0 <= it <= 3
pub type Day = Int where 1 <= it <= 4
pub type Few = Int where 1 <= it <= 4
pub type Revision = Int where 0 <= it <= 2

test "a withdrawn scene's cells are emptied, wherever its file is, and its tiles stay" {
  with_machine(() => {
    send("a", Scene { ..scene(1, "-."), x: 2 })
    send("b", scene(2, "..#- ..--"))
    _ = drain()
    tray = each("done", "failed", "cleared")
    contents = read_file("m/done/b.json") else panic("it's done")
    remove_file("m/done/b.json")
    write_file("m/{tray}/b.json", contents)

    withdraw("b")
    expect drain().lines() == [`"b": withdrawn from 5 cells in 2 tiles`]
    expect read_file("m/tiles/0_0.json")
      == `{"size":2,"sources":[],"cells":[null,null,null,null]}` + "\n"
    expect tile("1_0") == "-A--"
      and trays_of("b") == if tray == "cleared" { "" } else { "withdrawn" }
    expect is_withdrawn("b") and read_file("m/withdrawn/b.txt") == "It's hazy."
  })
}

test "a withdrawn name is barred until its request is removed, and a second request is no error" {
  with_machine(() => {
    send("b", scene(2, ".. .."))
    _ = drain()
    withdraw("b")
    if each(true, false) { _ = drain() }
    send("b", scene(2, ".. .."))
    expect drain(exit_code: 3).contains(`"b": rejected: a scene of this name was withdrawn`)
    expect tile() == "----" and trays_of("b") == "rejected withdrawn"

    write_file("m/withdraw/b.txt", "Again.")
    _ = drain()
    expect is_withdrawn("b") and read_file("m/withdrawn/b.txt") == "It's hazy."

    remove_file("m/withdrawn/b.txt")
    send("b", scene(2, ".. .."))
    _ = drain()
    expect tile() == "BBBB"
  })
}

test "a request for an unknown scene bars its name, and exits with 3" {
  with_machine(() => {
    name = each(copy "typo", "a".repeat(251))
    send("a", scene(1, ".. .."))
    withdraw(name)
    for other in [".a.txt", "a.json", "a.txt/note.txt"] { write_file("m/withdraw/{other}", "") }
    expect drain(exit_code: 3).contains("unknown scene") and is_withdrawn(name) and tile() == "AAAA"
  })
}

test "a request is seen before any helper is run, or a scene in working/ is judged" {
  with_machine(() => {
    write_file(
      "m/working/b.json",
      if each(true, false) { json.encode(scene(2, "..")) } else { "torn" },
    )
    withdraw("b")
    expect drain().lines() == [`"b": withdrawn from 0 cells in 0 tiles`]
      and trays_of("b") == "withdrawn"
  })
}

// The helper ignores SIGTERM, and answers after this long.
fn answer_late(name: Str, time: Duration) {
  steps: List<exec.ScriptStep> = [:read_to_end, :sleep(time), :stdout("..\n..\n")]
  Exec.register_once("correct", exec.Script { ignores_signals: true, steps }, [
    "./m/working/{name}.json",
  ])
}

test "a withdrawn scene's helper counts until it exits, but its late answer is ignored" {
  with_machine(() => {
    answer_late("b", 8s)
    send("a", scene(1, ".. .."))
    send("b", scene(2, ".... ...#"))
    log = drain_while(5.25s, "--helpers 1", () => {
      withdraw("b")
      wait(2s)
      expect is_withdrawn("b") and Exec.signals.has(:term) and Exec.calls.size == 1
    })

    expect tile() == "AAAA" and tile("1_0") == "----" and log.count("started") == 2
  })
}

test "a withdrawal can be undone while the scene's helper is still stopping" {
  with_machine(() => {
    answer_late("b", 1h)
    send("b", scene(2, ".. ..", truth: "#. .."))
    _ = drain_while(5.25s, "", () => {
      withdraw("b")
      expect becomes_true(1s, () => is_withdrawn("b"))
      remove_file("m/withdrawn/b.txt")
      send("b", scene(2, ".. ..", truth: "#. .."))
    })

    expect tile() == "bBBB"
  })
}

test "a withdrawn scene gives up its room, or its place in line" {
  with_machine(() => {
    send("stuck", Scene { ..scene(3, ".. .."), exit_code: 75 })
    send("b", Scene { ..scene(2, ".. .."), x: 2 })
    send("a", Scene { ..scene(1, ".. .."), x: 2 })
    log = drain_while(1m, "--max-cells 4", () => {
      withdraw("b")
      wait(1s)
      withdraw("stuck")
    })

    expect tile("1_0") == "AAAA" and not log.contains(`"b" on tile`)
    expect trays_of("stuck") == "withdrawn" and trays_of("b") == "withdrawn"
  })
}

test "runners-up come back from done/ best first, whether they were corrected or beaten" {
  with_machine(() => {
    send("t", scene(3, ".# .."))
    _ = drain()
    send("b", scene(4, ".. #."))
    _ = drain()
    for (name, day) in [("a", 1), ("m", 2)] { send(name, scene(day, ".. ..")) }
    _ = drain()
    expect tile() == "BBTB"

    withdraw("b")
    log = drain("--helpers 1")
    expect log.contains(`"b": withdrawn from 3 cells in 1 tile`) and tile() == "TMTT"
    expect log.contains(`"t": called back for 1 tile`)
    expect starts(log).sorted() == [`"m" on tile 0_0`, `"t" on tile 0_0`]
    expect ["a", "m", "t"].all(name => trays_of(name) == "done")
  })
}

test "a corrected delivery with the same capture time takes the cells, whenever it's sent" {
  with_machine(() => {
    send("b", scene(2, ".. #."))
    _ = drain()
    send("r", scene(2, ".. #."))
    if each(true, false) { _ = drain() }
    withdraw("b")
    expect drain().contains(`"r" on tile 0_0: replaced 4 cells`) and tile() == "RRrR"
  })
}

test "a runner-up gets no helper where its footprint covers no emptied cell, even after a restart" {
  with_machine(() => {
    // Its rough mask would earn it a helper on each of its three tiles.
    send("h", scene(1, "#.-...", truth: "#.-###"))
    send("b", scene(2, ".-. .-."))
    _ = drain()
    withdraw("b")
    if each(true, false) {
      process = start_command(command)
      wait(5s)
      kill(process)
      expect is_withdrawn("b")
      power_loss()
    }

    expect starts(drain()) == [`"h" on tile 0_0`]
    expect tile("0_0") == "hH--" and tile("1_0") == "-h--" and tile("2_0") == "hh--"
  })
}

test "failed scenes aren't called back, nor are files in done/ that are damaged or too large" {
  with_machine(() => {
    send("b", scene(2, ".. .."))
    _ = drain()
    write_file("m/failed/f.json", json.encode(scene(1, ".. ..")))
    write_file("m/done/torn.json", "torn")
    write_file("m/done/wide.json", json.encode(scene(1, "... ...")))
    withdraw("b")
    log = drain("--max-cells 7")
    expect log.contains(`"torn": stays in done/`) and log.contains(`"wide": stays in done/`)
    expect log.contains("8 cells, and --max-cells is 7") and tile() == "----"
    expect trays_of("f") == "failed" and trays_of("torn") == "done" and trays_of("wide") == "done"
  })
}

test "a scene that's still taken up competes again, whether its piece was corrected or beaten" {
  with_machine(() => {
    send("a", scene(1, ".... ...#", seconds: 60))
    process = start_command("{command} --once --helpers 1")

    // Its first piece is either overtaken or corrected, and its second has to wait.
    wait(1s)
    exit_with("a", [75])
    (delay, shown) = each((30s, "----"), (90s, "AAAA"))
    wait(delay)
    expect tile() == shown
    send("b", scene(2, ".. ..", seconds: 1))
    expect becomes_true(2m, () => tile() == "BBBB") and trays_of("a") == "working"
    withdraw("b")
    expect process.wait_for_exit(10m) == 0 and tile() == "AAAA" and tile("1_0") == "AAAa"
  })
}

fn expect_no_harm_from_withdrawal() {
  expect tile("0_0") is "BBBB" | "----" | "WWWW"
  expect tile("1_0") is "BKBB" | "-K--" | "DKDD"
  expect ["d", "k", "w"].all(name => not trays_of(name).is_empty())
  if read_file("m/withdrawn/b.txt") is none {
    expect read_file("m/withdraw/b.txt") is not none
  } else {
    expect not tile("0_0").contains("B") and not tile("1_0").contains("B")
  }
}

test "whatever fails, a withdrawal harms no other cell, and the next start finishes it" {
  set_time_limit(120s)
  with_machine(() => {
    prepare_withdrawal()

    // Only the tiles know its name, and the next start mustn't take it for a typo.
    remove_file("m/done/b.json")
    _ = simulate(() => run_command("{command} --once"))
    expect_no_harm_from_withdrawal()
    if each(false, true) { power_loss() }
    expect_no_harm_from_withdrawal()

    resend_failed(["d", "w"])
    _ = drain()
    power_loss()
    expect tile("0_0") == "WWWW" and tile("1_0") == "DKDD" and is_withdrawn("b")
    expect ["d", "k", "w"].all(name => trays_of(name) == "done")
  })
}

// A withdrawal in `prepare_withdrawal`'s folder has fewer file operations than this.
const last_withdrawal_operation = 600

test "a kill at any file operation of a withdrawal loses neither the request nor a runner-up" {
  set_time_limit(120s)
  with_machine(() => {
    prepare_withdrawal()
    operation = each(1..=last_withdrawal_operation)
    (_, killed) = sim.pause_at_file_operation(
      operation,
      1m,
      () => run_command("{command} --once"),
      caller => sim.kill(caller),
    )

    if operation == last_withdrawal_operation { expect killed is none }
    expect_no_harm_from_withdrawal()
    _ = drain()
    expect tile("0_0") == "WWWW" and tile("1_0") == "DKDD" and is_withdrawn("b")
    expect trays_of("b") == "withdrawn" and trays_of("d") == "done"
  })
}

test "whatever the folder holds, a request only leaves withdraw/ once no tile names its scene" {
  with_machine(() => {
    has_cells = each(true, false)
    tray = each("working", "done", "failed", "withdrawn", "cleared")
    has_note = each(true, false)
    send("a", scene(1, ".. .."))
    if has_cells { send("b", scene(2, ".. ..")) }
    _ = drain()
    if has_cells { remove_file("m/done/b.json") }
    write_file("m/{tray}/b.json", json.encode(scene(2, ".. ..")))
    if has_note { write_file("m/withdrawn/b.txt", "Earlier.") }
    if each(true, false) { io.make_folders("m/withdrawing/b") }
    withdraw("b")

    has_work = has_cells or tray is "working" | "done" | "failed"
    is_unknown = not has_cells and tray == "cleared" and not has_note
    log = drain(exit_code: if is_unknown { 3 } else { 0 })
    expect is_withdrawn("b") and tile() == "AAAA" and io.list_names("m/withdrawing").is_empty()
    expect trays_of("b") == if tray == "cleared" { "" } else { "withdrawn" }
    expect read_file("m/withdrawn/b.txt") == if has_note { "Earlier." } else { "It's hazy." }
    expect log.contains(`"b": already withdrawn`) == (has_note and not has_work)
  })
}

test "whatever fails, a request that withdrawn/ has a note for stays until it's carried out" {
  set_time_limit(120s)
  with_machine(() => {
    prepare_withdrawal()
    write_file("m/withdrawn/b.txt", "Earlier.")
    _ = simulate(() => run_command("{command} --once"))
    if each(false, true) { power_loss() }
    if is_withdrawn("b") { expect not (tile("0_0") + tile("1_0")).contains("B") }

    resend_failed(["d", "w"])
    _ = drain()
    expect tile("0_0") == "WWWW" and tile("1_0") == "DKDD" and is_withdrawn("b")
    expect read_file("m/withdrawn/b.txt") == "Earlier." and trays_of("b") == "withdrawn"
  })
}

test "a request that withdrawn/ has a note for cancels a helper, and ignores its late answer" {
  with_machine(() => {
    answer_late("b", 8s)
    send("b", scene(2, ".. .."))
    _ = drain_while(5.25s, "", () => {
      write_file("m/withdrawn/b.txt", "Earlier.")
      withdraw("b")
    })

    expect tile() == "----" and is_withdrawn("b") and trays_of("b") == "withdrawn"
  })
}

test "a withdrawal that has begun is finished, even if its request is taken away" {
  with_machine(() => {
    prepare_withdrawal()
    write_file("m/tiles/2_0.json", "torn")
    expect drain(exit_code: 1).contains("is damaged") and not is_withdrawn("b")
    remove_file("m/tiles/2_0.json")
    remove_file("m/withdraw/b.txt")
    expect drain().contains(`"b": withdrawn from 0 cells in 0 tiles`)
    expect tile("0_0") == "WWWW" and tile("1_0") == "DKDD" and is_withdrawn("b")
  })
}

// The next two write out what a crash leaves, since a later build has to open that too.
test "a scene that a crash left called back is only corrected on its recalled, unfinished tiles" {
  with_machine(() => {
    write_file("m/working/a.json", json.encode(scene(1, "...... ......")))
    write_file("m/receipts/a/recalled-for", "0_0\n1_0")
    write_file("m/receipts/a/0_0", "")
    expect drain().lines()
      == [`"a" on tile 1_0: started`, `"a" on tile 1_0: replaced 4 cells`, `"a": done`]
    expect io.list_names("m/tiles") == ["1_0.json"] and tile("1_0") == "AAAA"
    expect io.list_names("m/receipts").is_empty()
  })
}

test "a withdrawal that a crash left half done is finished from its record alone" {
  with_machine(() => {
    send("k", Scene { ..scene(3, ".."), y: 1 })
    send("b", Scene { ..scene(2, ".. .."), x: 2 })
    _ = drain()
    io.rename("m/done/b.json", "m/withdrawn/b.json")
    write_file("m/done/a.json", json.encode(scene(1, ".... ....")))
    write_file("m/withdrawing/b/0_0", "1100")

    expect drain().lines().first_items(2)
      == [`"a": called back for 2 tiles`, `"b": withdrawn from 4 cells in 1 tile`]
    expect tile("0_0") == "AAKK" and tile("1_0") == "AAAA"
    expect read_file("m/withdrawn/b.txt") == "" and io.list_names("m/withdrawing").is_empty()
  })
}

test "scenes that are withdrawn together get no helper as each other's runners-up" {
  with_machine(() => {
    for (name, day) in [("a", 1), ("b", 2), ("c", 3)] { send(name, scene(day, ".. ..")) }
    if each(true, false) { _ = drain() }
    log = drain_while(5.25s, "", () => {
      for name in ["b", "c"] { withdraw(name) }
    }) + drain()

    expect not starts(log).has(`"b" on tile 0_0`) and tile() == "AAAA"
  })
}

test "a runner-up that was dropped during its wait comes back from done/ no sooner for it" {
  with_machine(() => {
    send("a", Scene { ..scene(1, ".. .."), outage_seconds: 1 })
    process = start_command(command)
    wait(5s)
    send("b", scene(2, ".. .."))
    expect becomes_true(1m, () => trays_of("a") == "done")
    withdraw("b")
    expect becomes_true(6m, () => tile() == "AAAA") and call_times()[1] >= 5m.ms()
    terminate(process)
  })
}

test "during a long search, scenes are corrected, requests are taken and a signal is obeyed" {
  set_time_limit(120s)
  sim.set_max_delay(0ms)
  with_machine(() => {
    // Only writes are slow on this disk, so it's the many runners-up that take the time.
    for i in 0..80 { write_file("m/done/old{i}.json", json.encode(scene(1, "."))) }
    write_file("m/done/a.json", json.encode(scene(1, ".... ....")))
    send("b", scene(2, ".. .."))
    send("c", Scene { ..scene(2, ".. .."), x: 2 })
    process = start_command(command)
    wait(30s)
    set_disk_fault(:slow(100ms))
    withdraw("b")

    // This runner-up is withdrawn before it has joined the line.
    expect becomes_true(1m, () => trays_of("a") == "working") and tile() == "----"
    withdraw("a")
    withdraw("c")
    send("n", Scene { ..scene(3, ".", seconds: 1), x: 4 })
    expect becomes_true(20s, () => tile("1_0") == "----" and trays_of("n") == "done")
    expect not is_withdrawn("b") and Exec.calls.size == 3

    if each(true, false) {
      expect becomes_true(5m, () => ["a", "b", "c"].all(name => is_withdrawn(name)))
    }

    terminate(process, 2s)
    set_disk_fault(:ok)
    _ = drain()
    expect ["a", "b", "c"].all(name => is_withdrawn(name)) and tile("1_0") == "----"
    expect tile().starts_with("OLD") and tile().ends_with("---")
  })
}

type Second = Int where 0 <= it < 12

// A row of three cells. It's sent in one second, and may be withdrawn in another.
data Delivery {
  x: Column,
  day: Day,
  revision: Revision?,
  skies: [Sky?; 3],
  sent_at: Second,
  withdrawn_at: Second?,
}

fn Delivery.rank(self) -> (Int, Int) { (@day, @revision else 0) }

fn Delivery.sky_at(self, x: Int) -> Sky? { try @skies.get(x - @x) }

test "whenever scenes arrive and are withdrawn, each cell ends with the best view that's left" (
  deliveries: [Delivery; 5],
  helpers: Few,
  has_little_room: Bool,
  killed_at: Second?,
) {
  set_time_limit(120s)
  with_machine(() => {
    options = "{command} --helpers {helpers} --max-cells {if has_little_room { 8 } else { 99 }}"
    var process = start_command(options)
    for second in 0..12 {
      for i, delivery in deliveries {
        rough = delivery.skies[..].map(sky => masks.mark_of(sky)).utf8_lossy()
        sent = Scene {
          ..scene(delivery.day, rough, seconds: 2),
          revision: delivery.revision,
          x: delivery.x,
        }

        if delivery.sent_at == second { send("{i}", sent) }
        if delivery.withdrawn_at == second { withdraw("{i}") }
      }

      wait(1s)
      if killed_at == second {
        kill(process)
        process = start_command(options)
      }
    }

    wait(30s)
    terminate(process)
    left = deliveries[..].filter(delivery => delivery.withdrawn_at is none)
    for x in 0..6 {
      contents = read_file("m/tiles/{x / 2}_0.json")
      shown = contents.map(text => {
        (tile_files.decode(text, 2) catch e { panic("{e.reason}") }).cells[x % 2]
      })

      newest_clear =
        left.filter(other => other.sky_at(x) == :clear).map(other => other.rank()).max()
      if shown is some(:filled(view)) {
        source = deliveries[view.source.scene.to_int() else panic("it's a number")]
        expect source.withdrawn_at is none and source.sky_at(x) == view.sky
        expect newest_clear == if view.sky is :clear { some(source.rank()) } else { none }
      } else {
        expect left.all(other => other.sky_at(x) is none)
      }
    }

    for i, delivery in deliveries {
      expect if delivery.withdrawn_at is none {
        trays_of("{i}") == "done"
      } else {
        is_withdrawn("{i}")
      }
    }
  })
}

// Everything below a folder, with each file's contents.
fn contents_below(top: Path) -> List<(Text, List<u8>?)> {
  io.walk(top, _ => true).map(entry => {
    (copy entry.name, if entry.stat.kind is :file { some(io.read(entry.path)) } else { none })
  })
}

fn copy_folder(from: Path, to: Path) {
  io.make_folders(to)
  opened = io.Folder.open_to_edit(to)
  for (name, contents) in contents_below(from) {
    match contents {
      some(bytes) => opened.save(name, bytes, durable: false)
      none => opened.make_folders(name, durable: false)
    }
  }
}

type Replacement = by_a_copy | by_a_switched_link | by_nothing

// The run in the next test has fewer file operations than this.
const last_busy_operation = 850

type BusyOperation = Int where 1 <= it <= last_busy_operation

// The run has an arrival, a repeat, a rejection and a withdrawal with two runners-up.
fn replace_folder_at(operation: BusyOperation, replacement: Replacement) {
  prepare_withdrawal()
  send("n", Scene { ..scene(3, ".", seconds: 1), x: 4 })
  send("k", Scene { ..scene(9, ".", seconds: 1), x: 3 })
  send("future", Scene { ..scene(1, "."), captured: "2207-01-01T00:00:00Z" })
  if replacement is :by_a_switched_link {
    io.rename("m", "old")
    file_details.make_symlink("old", "m")
  }

  // The worker has started on the folder once it has made this again.
  io.remove("m/failed")
  (ran, replaced) = sim.pause_at_file_operation(
    operation,
    1m,
    () => run_command("{command} --once"),
    _ => {
      if not io.exists("m/failed") { return none }
      copy_folder("m", "new")
      if replacement is :by_a_switched_link { io.remove("m") } else { io.rename("m", "old") }
      match replacement {
        :by_a_copy => io.rename("new", "m")
        :by_a_switched_link => file_details.make_symlink("new", "m")
        :by_nothing => return some(List<(Text, List<u8>?)>())
      }

      some(contents_below("m"))
    },
  )

  if operation == last_busy_operation { expect replaced is none }
  some(some(as_replaced)) = replaced else return
  if replacement is :by_nothing {
    expect not io.exists("m")
    io.rename("old", "m")
  } else {
    expect contents_below("m") == as_replaced
  }

  // `read_file` follows no link.
  if replacement is :by_a_switched_link {
    io.remove("m")
    io.rename("new", "m")
  }

  // It can only miss the replacement if it had nothing left to do.
  if ran.exit_code == 3 {
    expect is_withdrawn("b") and io.list_names("m/working").is_empty()
  } else {
    expect ran.exit_code == 1 and ran.stderr.ends_with("mosaic: the folder was replaced\n")
  }

  _ = run_command("{command} --once")
  expect tile("0_0") == "WWWW" and tile("1_0") == "DKDD" and tile("2_0") == "N---"
}

test "whenever the folder is replaced by a copy, the worker changes nothing in that" {
  set_time_limit(240s)
  with_machine(() => replace_folder_at(each(1..=last_busy_operation), :by_a_copy))
}

test "whenever a link is switched or the folder is moved away, the worker changes nothing there" (
  operation: BusyOperation,
) {
  set_time_limit(120s)
  with_machine(() => replace_folder_at(operation, each(:by_a_switched_link, :by_nothing)))
}

test "a worker whose folder is replaced stops its helpers, while a second one carries on" {
  with_machine(() => {
    ignore_sigterm("a")
    send("a", scene(1, ".. .."))
    first = start_command(command)
    wait(5s)
    copy_folder("m", "new")
    io.rename("m", "old")
    io.rename("new", "m")
    send("b", scene(2, ".. ..", seconds: 1))
    second = start_command("{command} --once")
    expect first.wait_for_exit(4s) == 1 and Exec.signals.has(:kill)
    expect second.wait_for_exit(10s) == 0 and tile() == "BBBB" and trays_of("a") == "done"
  })
}

type Oddity = unreadable | folder | pipe | link_in | link_out | broken_link | looping_link

// Puts something that isn't a readable regular file at a.json. Any scene behind it is a good one.
fn put_oddity(oddity: Oddity, tray: Tray) {
  contents = json.encode(scene(1, ".. .."))
  io.make_folders("m/{tray.name}")
  path: Path = "m/{tray.name}/a.json"
  match oddity {
    :unreadable => {
      io.save(path, contents)
      file_details.chmod(path, 0)
    }
    :folder => write_file("m/{tray.name}/a.json/scene.json", contents)
    :pipe => file_details.make_pipe(path, 0o600)
    :link_in => {
      write_file("m/{tray.name}/.hidden", contents)
      file_details.make_symlink(".hidden", path)
    }
    :link_out => {
      write_file("archive/scene.json", contents)
      file_details.make_symlink("../../archive/scene.json", path)
    }
    :broken_link => file_details.make_symlink("nowhere", path)
    :looping_link => file_details.make_symlink("a.json", path)
  }
}

test "whatever has a name in done/ or failed/ holds it, and holds up no other scene" {
  with_machine(() => {
    put_oddity(each(Oddity.all), each(:done, :failed))
    if each(false, true) { put_oddity(each(Oddity.all), :rejected) }
    write_file("m/{each("inbox", "working")}/a.json", json.encode(scene(1, ".. ..")))
    send("b", Scene { ..scene(1, ".. .."), x: 2 })
    expect drain(exit_code: 3).contains(`"a": rejected: an earlier scene has this name`)
    expect tile() == "----" and tile("1_0") == "BBBB" and drain() == ""
  })
}

test "a withdrawal logs whatever it can't read in done/, and calls back the rest" {
  with_machine(() => {
    send("w", scene(3, ".. .."))
    send("z", scene(2, "."))
    _ = drain()
    put_oddity(each(Oddity.all), :done)
    withdraw("w")
    expect drain().count(`"a": stays in done/, and isn't called back: it can't be read`) == 1
    expect tile() == "Z---" and io.list_names("m/done").has("a.json")
  })
}

test "whatever has a scene's name in done/ moves when that scene is withdrawn" {
  with_machine(() => {
    send("a", scene(1, ".. .."))
    _ = drain()
    remove_file("m/done/a.json")
    put_oddity(each(Oddity.all), :done)
    withdraw("a")
    expect drain().lines() == [`"a": withdrawn from 4 cells in 1 tile`]
    expect io.list_names("m/withdrawn") == ["a.json", "a.txt"]
  })
}
