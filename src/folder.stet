// The folder that holds all of a mosaic's state. A scene's file moves between its subfolders by
// renames, so it's in one of them whenever the worker stops.
import io
import json { Json }
import tasks
import ./pieces { Place }
import ./tile_files
import ./tiles { Tile, TileSize }

// Each of these is a subfolder's name. Only `call_back` moves a scene to an earlier one.
pub type Tray = inbox | working | done | failed | rejected | withdrawn

pub type Folder { top: Path, pub readonly tile_size: TileSize, lock: io.Lock }

pub type Unusable = in_use | other_tile_size(TileSize) | damaged(file: Text, reason: Text)

pub Unusable is Shown {
  fn text(self) -> LogLine {
    match self {
      :in_use => "another worker is using this folder"
      :other_tile_size(size) => "this folder's tile size is {size}, and can't be changed"
      :damaged(file, reason) => "{file} is damaged: {reason}"
    }
  }
}

data Grid { tile_size: TileSize }
Grid is Json { is_saved = true }

const default_tile_size = 64

// Makes whatever is missing, and keeps other workers out for as long as the result lives.
pub fn Folder.open(top: Path, tile_size: TileSize?) -> Folder {
  io.make_folders("{top}/tiles")
  lock = io.lock("{top}/", 0s) catch io.Error { reason: :busy, .. } { fail Unusable.in_use }
  for tray in Tray.all { io.make_folders("{top}/{tray.name}") }
  io.make_folders("{top}/withdraw")
  io.make_folders("{top}/withdrawing")
  io.make_folders("{top}/receipts")

  // A worker that was killed may have left a tile or a move that isn't durable yet, and this one is
  // about to build on it. A move's target has to be synced before its source.
  io.sync("{top}/tiles")
  was_calling_back = io.exists(calling_back_flag(top))
  if was_calling_back { io.sync("{top}/working") }
  for tray in Tray.all.reversed() { io.sync("{top}/{tray.name}") }
  if was_calling_back { io.remove(calling_back_flag(top)) }
  Folder { top, tile_size: settle_tile_size("{top}/grid.json", tile_size), lock }
}

// This file exists during a move from done/ to working/, to tell the next start which is the
// target.
fn calling_back_flag(top: Path) -> Path { "{top}/withdrawing/.calling-back" }

// The first run fixes the size, since the tiles' names and contents depend on it.
fn settle_tile_size(file: Path, asked: TileSize?) -> TileSize {
  saved = io.read(file) catch io.Error { reason: :missing, .. } {
    grid = Grid { tile_size: asked else default_tile_size }
    io.save(file, json.encode(grid) + "\n")
    return grid.tile_size
  }

  grid = json.decode_strict<Grid>(saved) catch e { fail Unusable.damaged("grid.json", "{e}") }
  if asked is some(size) and size != grid.tile_size {
    fail Unusable.other_tile_size(grid.tile_size)
  }

  grid.tile_size
}

pub fn Folder.scene_file(self, tray: Tray, scene: Str) -> Path { "{@top}/{tray.name}/{scene}.json" }

// The regular files that have this suffix, named without it. A hidden file may be one that's still
// being copied in.
fn visible_files(folder: Path, suffix: Str) -> List<(Text, io.Stat)> {
  io.list(folder).filter_map(entry => {
    if entry.stat.kind is not :file or entry.name.starts_with(".") { return none }
    (copy try entry.name.strip_suffix(suffix), entry.stat)
  })
}

// The scenes in a tray, by name.
pub fn Folder.scenes(self, tray: Tray) -> List<(Text, io.Stat)> {
  visible_files("{@top}/{tray.name}", ".json")
}

// The whole of done/ may have been cleared away.
pub fn Folder.done_scenes(self) -> List<Text> {
  found = @scenes(:done) catch io.Error { reason: :missing, .. } { return [] }
  found.map(((name, _)) => copy name)
}

pub fn Folder.has(self, tray: Tray, scene: Str) -> Bool {
  // A request's name may be too long for a scene's file.
  io.exists(@scene_file(tray, scene)) catch io.Error { reason: :invalid, .. } { false }
}

// A mask of this size would take some 20 GB of memory once it was cut.
const max_scene_bytes = 1 << 30

pub fn Folder.read_scene(self, tray: Tray, scene: Str) -> List<u8> {
  io.read(@scene_file(tray, scene), max_scene_bytes)
}

pub fn Folder.has_done(self, scene: Str, contents: [u8]) -> Bool {
  earlier = @read_scene(:done, scene) catch io.Error { reason: :missing | :too_large, .. } {
    return false
  }

  earlier == contents
}

// Returns false if someone has taken the file away. They may have cleared out the target too.
pub fn Folder.move(self, scene: Str, from: Tray, to: Tray) -> Bool {
  // It never replaces or removes a scene's file.
  claim never uses files except [files.read, io.make_folders, io.rename_new, Folder.drop_receipts]

  // `rename_new` would go ahead, and a batch of moves would outlast the time to stop the helpers.
  if tasks.is_canceled() { fail io.error(@scene_file(from, scene), :canceled) }
  if from is :inbox and to is :working { @drop_receipts(scene) }
  if not io.exists("{@top}/{to.name}") { io.make_folders("{@top}/{to.name}") }
  was_there = {
    io.rename_new(@scene_file(from, scene), @scene_file(to, @free_name(to, scene)))
    true
  } catch io.Error { reason: :missing, .. } {
    false
  }

  // If these went first, a crash could free a runner-up to compete on all of its tiles.
  if from is :working { @drop_receipts(scene) }
  was_there
}

// A file's name can have 255 bytes, so this leaves room for a number and ".json".
const max_stem_bytes = 230

// The scene's own name, or if the tray has that, NAME.2, NAME.3 and so on.
fn Folder.free_name(self, tray: Tray, scene: Str) -> Text {
  var name = copy scene, number = 1
  while @has(tray, name) {
    number += 1
    name = "{scene.first_bytes(max_stem_bytes)}.{number}"
  }

  name
}

// Removes a file from working/, which has to be a copy of one in done/.
pub fn Folder.remove_copy(self, scene: Str) { io.remove(@scene_file(:working, scene)) }

// A receipt is an empty file which says that a piece has been corrected and its tile published.
// Without it, a restart would believe the rough mask again. Losing one only repeats some work.
fn Folder.receipts(self, scene: Str) -> Path { "{@top}/receipts/{scene}" }

pub fn Folder.add_receipt(self, scene: Str, place: Place) {
  io.make_folders(@receipts(scene), durable: false)
  io.save("{@receipts(scene)}/{place.name()}", [], durable: false)
}

// Receipts only hold for one stay in working/.
fn Folder.drop_receipts(self, scene: Str) {
  if io.exists(@receipts(scene)) { io.remove_tree(@receipts(scene)) }
}

pub fn Folder.has_receipt(self, scene: Str, place: Place) -> Bool {
  io.exists("{@receipts(scene)}/{place.name()}")
}

fn Folder.recall_file(self, scene: Str) -> Path { "{@receipts(scene)}/recalled-for" }

// If a scene was called back from done/, these are the only tiles that it competes for.
pub fn Folder.recalled_for(self, scene: Str) -> Set<Place>? {
  saved = io.read_text(@recall_file(scene)) catch io.Error { reason: :missing, .. } { return none }
  Set.of(saved.lines().filter_map(name => Place.from_name(name)))
}

fn Folder.save_recall(self, scene: Str, places: Set<Place>) {
  io.save(@recall_file(scene), places.map(place => place.name()).join("\n"))
}

// Moves a scene from done/ to working/, to compete for just these tiles. Returns as `move` does.
pub fn Folder.call_back(self, scene: Str, places: Set<Place>) -> Bool {
  @drop_receipts(scene)
  io.make_folders(@receipts(scene))
  @save_recall(scene, places)
  io.save(calling_back_flag(@top), [], durable: false)
  was_there = @move(scene, :done, :working)
  io.remove(calling_back_flag(@top), durable: false)
  was_there
}

// Lets a scene in working/ compete for these tiles again, the next time that it's taken up.
pub fn Folder.reopen(self, scene: Str, places: Set<Place>) {
  if @recalled_for(scene) is some(earlier) { @save_recall(scene, earlier.union(places)) }
  for place in places {
    io.remove("{@receipts(scene)}/{place.name()}", durable: false)
  }

  io.sync(@receipts(scene))
}

fn Folder.tile_file(self, place: Place) -> Path { "{@top}/tiles/{place.name()}.json" }

pub fn Folder.tile_places(self) -> List<Place> {
  io.list_names("{@top}/tiles").filter_map(name => Place.from_name(try name.strip_suffix(".json")))
}

// A damaged tile is an error. If it were taken as empty, its clear cells would be replaced.
pub fn Folder.load_tile(self, place: Place) -> Tile {
  // The tile is what this place's own file decodes to, unless that file is missing.
  claim before io.read(file, _) {
    last Folder.tile_file(_, at) returned named and at == place and named == file
  }

  claim if succeeds {
    io.read failed io.Error { reason: :missing, .. }
      or (last io.read returned saved
        and last tile_files.decode(decoded, _) returned tile
        and decoded == saved
        and tile == result)
  }

  contents = io.read(@tile_file(place)) catch io.Error { reason: :missing, .. } {
    return Tile.empty(@tile_size)
  }

  tile_files.decode(contents, @tile_size) catch e {
    fail Unusable.damaged("tiles/{place.name()}.json", e.reason)
  }
}

pub fn Folder.publish(self, place: Place, tile: Tile) {
  // This place's own file is replaced in one step, and is on the disk when this returns.
  claim never uses files except [io.save]
  claim before io.save(file, saved, durable) {
    last Folder.tile_file(_, at) returned named
      and at == place
      and named == file
      and durable
      and saved == tile_files.encode(tile, @tile_size)
  }

  claim if succeeds { io.save returned _ }

  io.save(@tile_file(place), tile_files.encode(tile, @tile_size))
}

// The scenes that someone has asked to withdraw.
pub fn Folder.requests(self) -> List<Text> {
  found = visible_files("{@top}/withdraw", ".txt") catch io.Error { reason: :missing, .. } {
    return []
  }

  found.map(((name, _)) => copy name)
}

fn Folder.request_file(self, scene: Str) -> Path { "{@top}/withdraw/{scene}.txt" }
fn Folder.closed_request_file(self, scene: Str) -> Path { "{@top}/withdrawn/{scene}.txt" }

pub fn Folder.is_withdrawn(self, scene: Str) -> Bool { io.exists(@closed_request_file(scene)) }

// A withdrawal has a record for as long as it's under way. That holds a file for each tile where
// the scene has lost cells, since the tile itself no longer says which those were.
fn Folder.record(self, scene: Str) -> Path { "{@top}/withdrawing/{scene}" }

pub fn Folder.begin_withdrawal(self, scene: Str) { io.make_folders(@record(scene)) }

pub fn Folder.begun_withdrawals(self) -> List<Text> {
  io.list_names("{@top}/withdrawing").filter(name => not name.starts_with("."))
}

pub fn Folder.record_loss(self, scene: Str, place: Place, emptied: [Bool]) {
  marks = emptied.map(is_emptied => if is_emptied { u8('1') } else { u8('0') })
  io.save("{@record(scene)}/{place.name()}", marks)
}

pub fn Folder.read_loss(self, scene: Str, place: Place) -> List<Bool> {
  marks = io.read("{@record(scene)}/{place.name()}")
  if marks.size != @tile_size * @tile_size {
    fail Unusable.damaged("withdrawing/{scene}/{place.name()}", "it isn't the size of a tile")
  }

  marks.map(mark => mark == '1')
}

// The tiles where a scene has lost cells, in this run or an earlier one.
pub fn Folder.losses(self, scene: Str) -> List<Place> {
  io.list_names(@record(scene)).filter_map(name => Place.from_name(name))
}

// Moves the request to withdrawn/, or puts an empty one there if someone has taken it away.
pub fn Folder.close_withdrawal(self, scene: Str) {
  io.make_folders("{@top}/withdrawn")
  io.rename(@request_file(scene), @closed_request_file(scene)) catch e {
    if e.reason is not :missing { fail e }
    io.save(@closed_request_file(scene), [])
  }

  io.remove_tree(@record(scene))
}

// Removes a request for a scene that's withdrawn already, and any record that a crash has left.
pub fn Folder.remove_request(self, scene: Str) {
  io.remove(@request_file(scene))
  io.remove_tree(@record(scene))
}
