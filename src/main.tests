// Runs the real main on a simulated machine, with a fake helper as its child processes. The tests
// that do so are in end_to_end/, with a file for each subject. This has what they share.
import exec
import json { Json }
import tasks
import server/scenarios { HostProcess, read_file, remove_file, run_command, wait, write_file }
import ./layout { Tray }
import ./samples { picture }
import ./tile_files

with scenarios

// ---- The scenes, and the fake helper that corrects them ----

// A scene's file. The fake helper takes its orders from the fields after `mask`.
pub data Scene is Json {
  captured: Text,
  revision: Int? = none,
  x: Int = 0,
  y: Int = 0,
  mask: List<Text>,
  truth: List<Text>,
  seconds: Int = 10,
  exit_code: u8 = 0,
  outage_seconds: Int = 0,  // How long helpers fail for, from the first one's start.
}

// A scene from a day of January 2027. Spaces separate the rows.
pub fn scene(day: Int, rough: Str, truth: Str? = none, seconds: Int = 10) -> Scene {
  Scene {
    captured: "2027-01-{day.zero_pad(2)}T00:00:00Z",
    mask: rough.words().map(row => copy row),
    truth: (truth else rough).words().map(row => copy row),
    seconds,
  }
}

pub fn revised(revision: Int, sent: Scene) -> Scene { Scene { ..sent, revision } }

fn is_storage_down(asked: Scene) -> Bool {
  if asked.outage_seconds == 0 { return false }
  io.append_lines("calls", "{Clock.now().ms()}\n")
  first = io.read_text("calls").lines()[0].to_int() else panic("it's a time")
  Clock.now() - Moment.from_ms(first) < 1s * asked.outage_seconds
}

// Works for a while, and then prints the window's part of the scene's truth.
fn correct_piece() -> u8 {
  args = Env.args()
  asked = json.decode<Scene>(io.read("{args[0]}"))
  [x, y, width, height] = args[1..].filter_map(arg => arg.to_int()) else panic("it takes a window")
  if is_storage_down(asked) { return 1 }
  _ = tasks.sleep(1s * asked.seconds)
  for row in asked.truth[y - asked.y..].first_items(height) {
    Console.print(row[x - asked.x..][..width])
  }

  asked.exit_code
}

// Has the next helpers for a scene run these steps, and exit with these codes.
pub fn exit_with(name: Str, codes: [Int], steps: [exec.ScriptStep] = []) {
  for code in codes {
    script = exec.Script { code, steps: copy steps }
    Exec.register_once("correct", script, ["./m/working/{name}.json"])
  }
}

pub fn ignore_sigterm(name: Str) {
  script = exec.Script { ignores_signals: true, steps: [:read_to_end, :sleep(1h)] }
  Exec.register("correct", script, ["./m/working/{name}.json"])
}

// ---- Running the worker ----

pub fn with_machine(story: fn()) {
  scenarios.run(main, autostart: false, other_programs: _ => correct_piece() catch _ { 99 }, story)
}

pub const command = "m --helper correct --tile-size 2"

// Runs the worker until it has nothing left to do, and returns its log.
pub fn drain(more: Str = "", exit_code: Int = 0) -> Text {
  ran = run_command("{command} --once {more}")
  expect ran.exit_code == exit_code
  ran.stderr
}

// Runs the worker to its end, and does `meanwhile` after it has run for `delay`.
pub fn drain_while(
  delay: Duration,
  more: Str,
  exit_code: Int = 0,
  meanwhile: concurrent fn(),
) -> Text {
  (log, _) = tasks.all(
    () => drain(more, exit_code),
    () => {
      wait(delay)
      meanwhile()
    },
  )
  log
}

pub fn kill(process: HostProcess) {
  process.signal(:kill)
  expect process.wait_for_exit(5s) == 137
}

// Sends SIGTERM, which the worker has to obey in this time.
pub fn terminate(process: HostProcess, time: Duration = 5s) {
  process.signal(:term)
  expect process.wait_for_exit(time) == 143
}

// ---- What its users do to the folder ----

pub fn send(name: Str, sent: Scene) { write_file("m/inbox/{name}.json", json.encode(sent)) }

// A helper may have been killed on every try. The operator then sends its scene again.
pub fn resend_failed(names: [Str]) {
  for name in names {
    if read_file("m/failed/{name}.json") is some(contents) {
      remove_file("m/failed/{name}.json")
      write_file("m/inbox/{name}.json", contents)
    }
  }
}

pub fn withdraw(name: Str) { write_file("m/withdraw/{name}.txt", "It's hazy.") }

// The bad scene b holds cells of two tiles. d is in done/. w is still in working/, with a receipt
// for the first tile, and only d covers the second. k holds the one cell that b doesn't.
pub fn prepare_withdrawal() {
  send("d", Scene { ..scene(1, ".. ..", seconds: 1), x: 2 })
  send("k", Scene { ..scene(9, ".", seconds: 1), x: 3 })
  send("b", scene(5, ".... ....", seconds: 1))
  _ = drain()
  write_file("m/working/w.json", json.encode(scene(2, ".. ..", seconds: 1)))
  write_file("m/receipts/w/0_0", "")
  withdraw("b")
}

// ---- What came of it ----

pub fn tile(name: Str = "0_0") -> Text {
  contents = read_file("m/tiles/{name}.json") else return "----"
  picture((tile_files.decode(contents, 2) catch e { panic("{e.reason}") }).cells)
}

// The subfolders that have this scene.
pub fn trays_of(name: Str) -> Text {
  Tray.all
    .filter(tray => read_file("m/{tray.name}/{name}.json") is not none)
    .map(tray => tray.name)
    .join(" ")
}

pub fn has_day(file: Str, day: Int, suffix: Str = "") -> Bool {
  read_file("m/{file}.json{suffix}") is some(text) and text.contains("2027-01-{day.zero_pad(2)}T")
}

pub fn is_withdrawn(name: Str) -> Bool {
  read_file("m/withdrawn/{name}.txt") is not none and read_file("m/withdraw/{name}.txt") is none
}

pub fn starts(log: Str) -> List<Text> {
  log.lines().filter_map(line => copy try line.strip_suffix(": started"))
}

// When each helper started, in milliseconds since the first did, for scenes that have an outage.
pub fn call_times() -> List<Int> {
  times = (read_file("calls") else "").lines().filter_map(line => line.to_int())
  times.map(time => time - times[0])
}

// Small ranges, so that generated scenes often overlap.
pub type Column = Int where 0 <= it <= 3
pub type Day = Int where 1 <= it <= 4
pub type Few = Int where 1 <= it <= 4
pub type Revision = Int where 0 <= it <= 2
