// Runs the real main on a simulated machine, with a fake helper as its child processes. The tests
// that do so are in end_to_end/, with a file for each subject. This has what they share.
import exec
import file_details
import json { Json }
import sim
import tasks
import server/scenarios {
  HostProcess, read_file, remove_file, run_command, start_command, wait, write_file,
}
import ./layout { Tray }
import ./samples { picture }
import ./tile_files

with scenarios

// ---- The scenes, and the fake helper that corrects them ----

// A scene's file. The fake helper takes its orders from the fields after `mask`.
pub data Scene is Json {
  captured: Text,
  revision: Int? = none,
  x: Int = 0,
  y: Int = 0,
  mask: List<Text>,
  truth: List<Text>,
  seconds: Int = 10,
  exit_code: u8 = 0,
  outage_seconds: Int = 0,  // How long helpers fail for, from the first one's start.
}

// A scene from a day of January 2027. Spaces separate the rows.
pub fn scene(day: Int, rough: Str, truth: Str? = none, seconds: Int = 10) -> Scene {
  Scene {
    captured: "2027-01-{day.zero_pad(2)}T00:00:00Z",
    mask: rough.words().map(row => copy row),
    truth: (truth else rough).words().map(row => copy row),
    seconds,
  }
}

pub fn revised(revision: Int, sent: Scene) -> Scene { Scene { ..sent, revision } }

fn is_storage_down(asked: Scene) -> Bool {
  if asked.outage_seconds == 0 { return false }
  io.append_lines("calls", "{Clock.now().ms()}\n")
  first = io.read_text("calls").lines()[0].to_int() else panic("it's a time")
  Clock.now() - Moment.from_ms(first) < 1s * asked.outage_seconds
}

// Works for a while, and then prints the window's part of the scene's truth.
fn correct_piece() -> u8 {
  args = Env.args()
  asked = json.decode<Scene>(io.read("{args[0]}"))
  [x, y, width, height] = args[1..].filter_map(arg => arg.to_int()) else panic("it takes a window")
  if is_storage_down(asked) { return 1 }
  _ = tasks.sleep(1s * asked.seconds)
  for row in asked.truth[y - asked.y..].first_items(height) {
    Console.print(row[x - asked.x..][..width])
  }

  asked.exit_code
}

// Has the next helpers for a scene run these steps, and exit with these codes.
pub fn exit_with(name: Str, codes: [Int], steps: [exec.ScriptStep] = []) {
  for code in codes {
    script = exec.Script { code, steps: copy steps }
    Exec.register_once("correct", script, ["./m/working/{name}.json"])
  }
}

pub fn ignore_sigterm(name: Str) {
  script = exec.Script { ignores_signals: true, steps: [:read_to_end, :sleep(1h)] }
  Exec.register("correct", script, ["./m/working/{name}.json"])
}

// ---- Running the worker ----

pub fn with_machine(story: fn()) {
  scenarios.run(main, autostart: false, other_programs: _ => correct_piece() catch _ { 99 }, story)
}

pub const command = "m --helper correct --tile-size 2"

// Runs the worker until it has nothing left to do, and returns its log.
pub fn drain(more: Str = "", exit_code: Int = 0) -> Text {
  ran = run_command("{command} --once {more}")
  expect ran.exit_code == exit_code
  ran.stderr
}

// Runs the worker to its end, and does `meanwhile` after it has run for `delay`.
pub fn drain_while(
  delay: Duration,
  more: Str,
  exit_code: Int = 0,
  meanwhile: concurrent fn(),
) -> Text {
  (log, _) = tasks.all(
    () => drain(more, exit_code),
    () => {
      wait(delay)
      meanwhile()
    },
  )
  log
}

pub fn kill(process: HostProcess) {
  process.signal(:kill)
  expect process.wait_for_exit(5s) == 137
}

// Sends SIGTERM, which the worker has to obey in this time.
pub fn terminate(process: HostProcess, time: Duration = 5s) {
  process.signal(:term)
  expect process.wait_for_exit(time) == 143
}

// ---- What its users do to the folder ----

pub fn send(name: Str, sent: Scene) { write_file("m/inbox/{name}.json", json.encode(sent)) }

// A helper may have been killed on every try. The operator then sends its scene again.
pub fn resend_failed(names: [Str]) {
  for name in names {
    if read_file("m/failed/{name}.json") is some(contents) {
      remove_file("m/failed/{name}.json")
      write_file("m/inbox/{name}.json", contents)
    }
  }
}

pub fn withdraw(name: Str) { write_file("m/withdraw/{name}.txt", "It's hazy.") }

// The bad scene b holds cells of two tiles. d is in done/. w is still in working/, with a receipt
// for the first tile, and only d covers the second. k holds the one cell that b doesn't.
pub fn prepare_withdrawal() {
  send("d", Scene { ..scene(1, ".. ..", seconds: 1), x: 2 })
  send("k", Scene { ..scene(9, ".", seconds: 1), x: 3 })
  send("b", scene(5, ".... ....", seconds: 1))
  _ = drain()
  write_file("m/working/w.json", json.encode(scene(2, ".. ..", seconds: 1)))
  write_file("m/receipts/w/0_0", "")
  withdraw("b")
}

// ---- What came of it ----

pub fn tile(name: Str = "0_0") -> Text {
  contents = read_file("m/tiles/{name}.json") else return "----"
  picture((tile_files.decode(contents, 2) catch e { panic("{e.reason}") }).cells)
}

// The subfolders that have this scene.
pub fn trays_of(name: Str) -> Text {
  Tray.all
    .filter(tray => read_file("m/{tray.name}/{name}.json") is not none)
    .map(tray => tray.name)
    .join(" ")
}

pub fn has_day(file: Str, day: Int, suffix: Str = "") -> Bool {
  read_file("m/{file}.json{suffix}") is some(text) and text.contains("2027-01-{day.zero_pad(2)}T")
}

pub fn is_withdrawn(name: Str) -> Bool {
  read_file("m/withdrawn/{name}.txt") is not none and read_file("m/withdraw/{name}.txt") is none
}

pub fn starts(log: Str) -> List<Text> {
  log.lines().filter_map(line => copy try line.strip_suffix(": started"))
}

// When each helper started, in milliseconds since the first did, for scenes that have an outage.
pub fn call_times() -> List<Int> {
  times = (read_file("calls") else "").lines().filter_map(line => line.to_int())
  times.map(time => time - times[0])
}

// Small ranges, so that generated scenes often overlap.
pub type Column = Int where 0 <= it <= 3
pub type Day = Int where 1 <= it <= 4
pub type Few = Int where 1 <= it <= 4
pub type Revision = Int where 0 <= it <= 2

// Everything below a folder, with each file's contents.
fn contents_below(top: Path) -> List<(Text, List<u8>?)> {
  io.walk(top, _ => true).map(entry => {
    (copy entry.name, if entry.stat.kind is :file { some(io.read(entry.path)) } else { none })
  })
}

fn copy_folder(from: Path, to: Path) {
  io.make_folders(to)
  opened = io.Folder.open_to_edit(to)
  for (name, contents) in contents_below(from) {
    match contents {
      some(bytes) => opened.save(name, bytes, durable: false)
      none => opened.make_folders(name, durable: false)
    }
  }
}

type Replacement = by_a_copy | by_a_switched_link | by_nothing

// The run in the next test has fewer file operations than this.
const last_busy_operation = 850

type BusyOperation = Int where 1 <= it <= last_busy_operation

// The run has an arrival, a repeat, a rejection and a withdrawal with two runners-up.
fn replace_folder_at(operation: BusyOperation, replacement: Replacement) {
  prepare_withdrawal()
  send("n", Scene { ..scene(3, ".", seconds: 1), x: 4 })
  send("k", Scene { ..scene(9, ".", seconds: 1), x: 3 })
  send("future", Scene { ..scene(1, "."), captured: "2207-01-01T00:00:00Z" })
  if replacement is :by_a_switched_link {
    io.rename("m", "old")
    file_details.make_symlink("old", "m")
  }

  // The worker has started on the folder once it has made this again.
  io.remove("m/failed")
  (ran, replaced) = sim.pause_at_file_operation(
    operation,
    1m,
    () => run_command("{command} --once"),
    _ => {
      if not io.exists("m/failed") { return none }
      copy_folder("m", "new")
      if replacement is :by_a_switched_link { io.remove("m") } else { io.rename("m", "old") }
      match replacement {
        :by_a_copy => io.rename("new", "m")
        :by_a_switched_link => file_details.make_symlink("new", "m")
        :by_nothing => return some(List<(Text, List<u8>?)>())
      }

      some(contents_below("m"))
    },
  )

  if operation == last_busy_operation { expect replaced is none }
  some(some(as_replaced)) = replaced else return
  if replacement is :by_nothing {
    expect not io.exists("m")
    io.rename("old", "m")
  } else {
    expect contents_below("m") == as_replaced
  }

  // `read_file` follows no link.
  if replacement is :by_a_switched_link {
    io.remove("m")
    io.rename("new", "m")
  }

  // It can only miss the replacement if it had nothing left to do.
  if ran.exit_code == 3 {
    expect is_withdrawn("b") and io.list_names("m/working").is_empty()
  } else {
    expect ran.exit_code == 1 and ran.stderr.ends_with("mosaic: the folder was replaced\n")
  }

  _ = run_command("{command} --once")
  expect tile("0_0") == "WWWW" and tile("1_0") == "DKDD" and tile("2_0") == "N---"
}

test "whenever the folder is replaced by a copy, the worker changes nothing in that" {
  set_time_limit(240s)
  with_machine(() => replace_folder_at(each(1..=last_busy_operation), :by_a_copy))
}

test "whenever a link is switched or the folder is moved away, the worker changes nothing there" (
  operation: BusyOperation,
) {
  set_time_limit(120s)
  with_machine(() => replace_folder_at(operation, each(:by_a_switched_link, :by_nothing)))
}

test "a worker whose folder is replaced stops its helpers, while a second one carries on" {
  with_machine(() => {
    ignore_sigterm("a")
    send("a", scene(1, ".. .."))
    first = start_command(command)
    wait(5s)
    copy_folder("m", "new")
    io.rename("m", "old")
    io.rename("new", "m")
    send("b", scene(2, ".. ..", seconds: 1))
    second = start_command("{command} --once")
    expect first.wait_for_exit(4s) == 1 and Exec.signals.has(:kill)
    expect second.wait_for_exit(10s) == 0 and tile() == "BBBB" and trays_of("a") == "done"
  })
}

type Oddity = unreadable | folder | pipe | link_in | link_out | broken_link | looping_link

// Puts something that isn't a readable regular file at a.json. Any scene behind it is a good one.
fn put_oddity(oddity: Oddity, tray: Tray) {
  contents = json.encode(scene(1, ".. .."))
  io.make_folders("m/{tray.name}")
  path: Path = "m/{tray.name}/a.json"
  match oddity {
    :unreadable => {
      io.save(path, contents)
      file_details.chmod(path, 0)
    }
    :folder => write_file("m/{tray.name}/a.json/scene.json", contents)
    :pipe => file_details.make_pipe(path, 0o600)
    :link_in => {
      write_file("m/{tray.name}/.hidden", contents)
      file_details.make_symlink(".hidden", path)
    }
    :link_out => {
      write_file("archive/scene.json", contents)
      file_details.make_symlink("../../archive/scene.json", path)
    }
    :broken_link => file_details.make_symlink("nowhere", path)
    :looping_link => file_details.make_symlink("a.json", path)
  }
}

test "whatever has a name in done/ or failed/ holds it, and holds up no other scene" {
  with_machine(() => {
    put_oddity(each(Oddity.all), each(:done, :failed))
    if each(false, true) { put_oddity(each(Oddity.all), :rejected) }
    write_file("m/{each("inbox", "working")}/a.json", json.encode(scene(1, ".. ..")))
    send("b", Scene { ..scene(1, ".. .."), x: 2 })
    expect drain(exit_code: 3).contains(`"a": rejected: an earlier scene has this name`)
    expect tile() == "----" and tile("1_0") == "BBBB" and drain() == ""
  })
}

test "a withdrawal logs whatever it can't read in done/, and calls back the rest" {
  with_machine(() => {
    send("w", scene(3, ".. .."))
    send("z", scene(2, "."))
    _ = drain()
    put_oddity(each(Oddity.all), :done)
    withdraw("w")
    expect drain().count(`"a": stays in done/, and isn't called back: it can't be read`) == 1
    expect tile() == "Z---" and io.list_names("m/done").has("a.json")
  })
}

test "whatever has a scene's name in done/ moves when that scene is withdrawn" {
  with_machine(() => {
    send("a", scene(1, ".. .."))
    _ = drain()
    remove_file("m/done/a.json")
    put_oddity(each(Oddity.all), :done)
    withdraw("a")
    expect drain().lines() == [`"a": withdrawn from 4 cells in 1 tile`]
    expect io.list_names("m/withdrawn") == ["a.json", "a.txt"]
  })
}
