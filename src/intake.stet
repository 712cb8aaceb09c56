// Decides when to take a file from the inbox, and then what to do with it. A withdrawal also loads
// the scenes in working/ and done/ through here, so that a bad file gets the same reason.
import io
import ./backlog { Arrival, CellLimit }
import ./cells { Edition }
import ./folder { Folder, Unreadable }
import ./layout { Tray }
import ./scenes { Invalid, Scene }
import ./tiles { TileSize }

pub type Verdict = accept(Scene, Arrival) | repeat | reject(Text)

// A file that doesn't parse may still be being written. It's left in the inbox until it has stayed
// the same for this long.
const settling_time = 10s

type Suspect { stat: io.Stat, since: MonotonicTime }

pub type Intake { suspects: Map<Text, Suspect> = Map() }

pub fn Intake.new() -> Intake { Intake {} }

// Whether to take a file from the inbox now, or wait for its sender to finish writing it.
pub fn Intake.is_ready(edit self, home: Folder, name: Str, stat: io.Stat) -> Bool {
  earlier = @suspects.swap_remove(name)
  contents = home.read_scene(:inbox, name) catch Unreadable(why) {
    // Waiting wouldn't mend these, so the file is taken in, to be rejected.
    return why is :denied | :too_large
  }

  _ = scenes.parse(contents) catch _ {
    now = Clock.monotonic()
    since = if earlier is some(suspect) and suspect.stat == stat { suspect.since } else { now }
    if now - since >= settling_time { return true }
    @suspects[name] = Suspect { stat, since }
    return false
  }

  true
}

// A file is only judged once it's in working/, since a sender may replace it until then.
pub fn judge(home: Folder, name: Str, max_cells: CellLimit) -> Verdict {
  claim if succeeds and result is :accept(scene, arrival) {
    arrival.name == name
      and arrival.edition.captured == scene.captured
      and arrival.edition.revision == scene.revision
      and arrival.cells == scene.cell_count(home.tile_size)
      and arrival.cells <= max_cells
  }

  if home.is_withdrawn(name) { return :reject("a scene of this name was withdrawn") }
  contents = contents_of(home, :working, name) catch Invalid { reason } { return :reject(reason) }
  scene = scenes.parse(contents) catch e { return :reject(e.reason) }

  // A sender may send a scene twice, and a power failure during a move may leave both its names.
  if home.has_done(name, contents) { return :repeat }

  // Tiles name their sources, so a name mustn't stand for two scenes.
  if home.has(:done, name) or home.has(:failed, name) { return :reject(name_is_taken) }
  if scene.is_from_future(Clock.now()) { return :reject("its capture time is in the future") }

  arrival = arrival_of(name, scene, home.tile_size)
  if arrival.cells > max_cells { return :reject(too_many_cells(arrival.cells, max_cells)) }
  :accept(scene, arrival)
}

pub fn arrival_of(name: Str, scene: Scene, size: TileSize) -> Arrival {
  edition = Edition { captured: scene.captured, revision: scene.revision }
  Arrival { name, edition, cells: scene.cell_count(size) }
}

// Fails with Invalid if the file is at fault, and not the disk.
pub fn load(home: Folder, tray: Tray, name: Str) -> Scene {
  scenes.parse(contents_of(home, tray, name))
}

fn contents_of(home: Folder, tray: Tray, name: Str) -> List<u8> {
  home.read_scene(tray, name) catch Unreadable(why) { fail Invalid { reason: why.reason } }
}

pub fn too_many_cells(cells: Size, max_cells: CellLimit) -> Text {
  "it counts for {cells} cells, and --max-cells is {max_cells}"
}

pub const name_is_taken = "an earlier scene has this name"
