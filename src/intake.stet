// Decides what to do with a file in the inbox.
import io
import ./folder { Folder }
import ./scenes { Scene }

pub type Verdict = accept(Scene) | repeat | reject(Text) | not_yet

// A file that doesn't parse may still be being written. It's rejected once it has stayed the same
// for this long.
const settling_time = 10s

type Suspect { stat: io.Stat, since: MonotonicTime }

pub type Intake { suspects: Map<Text, Suspect> = Map() }

pub fn Intake.new() -> Intake { Intake {} }

pub fn Intake.examine(edit self, home: Folder, name: Str, stat: io.Stat) -> Verdict {
  earlier = @suspects.swap_remove(name)
  contents = io.read(home.scene_file(:inbox, name)) catch e {
    if e.reason is :missing | :changed { return :not_yet }
    if e.reason is :denied { return :reject("it can't be read") }
    fail e
  }

  scene = scenes.parse(contents) catch e {
    now = Clock.monotonic()
    since = if earlier is some(suspect) and suspect.stat == stat { suspect.since } else { now }
    if now - since >= settling_time { return :reject(e.reason) }
    @suspects[name] = Suspect { stat, since }
    return :not_yet
  }

  // A sender may send a scene twice, and a power failure during a move may leave both its names.
  if home.has_done(name, contents) { return :repeat }

  // Tiles name their sources, so a name mustn't stand for two scenes.
  if home.has_accepted(name) { return :reject("an earlier scene has this name") }
  if scene.is_from_future(Clock.now()) { return :reject("its capture time is in the future") }
  :accept(scene)
}
