// The folder that holds all of a mosaic's state. A scene's file moves between its subfolders by
// renames, so it's in one of them whenever the worker stops.
import io
import json { Json }
import tasks
import ./anchor { Anchor }
import ./layout { Tray }
import ./pieces { Place }
import ./tile_files
import ./tiles { Tile, TileSize }

pub type Folder { anchor: Anchor, pub readonly tile_size: TileSize, lock: io.Lock }

pub type Unusable = in_use | other_tile_size(TileSize) | damaged(file: Text, reason: Text)

pub Unusable is Shown {
  fn text(self) -> LogLine {
    match self {
      :in_use => "another worker is using this folder"
      :other_tile_size(size) => "this folder's tile size is {size}, and can't be changed"
      :damaged(file, reason) => "{file} is damaged: {reason}"
    }
  }
}

data Grid { tile_size: TileSize }
Grid is Json { is_saved = true }

const default_tile_size = 64

// Makes whatever is missing, and keeps other workers out for as long as the result lives.
pub fn Folder.open(path: Path, tile_size: TileSize?) -> Folder {
  anchor = Anchor.open(path)
  lock = anchor.top().lock(0s) catch io.Error { reason: :busy, .. } { fail Unusable.in_use }
  make_subfolders(anchor)
  recover_from_crash(anchor)
  settled_size = settle_tile_size(anchor.top(), tile_size)
  Folder { anchor, tile_size: settled_size, lock }
}

fn make_subfolders(anchor: Anchor) {
  for tray in Tray.all { _ = anchor.make_subfolder(tray.name) }
  for name in [layout.tiles, layout.withdraw, layout.withdrawing, layout.receipts] {
    _ = anchor.make_subfolder(name)
  }
}

// A worker that was killed may have left a subfolder, a tile or a move that isn't durable yet, and
// this one is about to build on it.
fn recover_from_crash(anchor: Anchor) {
  anchor.top().sync()
  anchor.subfolder(layout.tiles).sync()

  // A move's target has to be synced before its source. That's the later tray, unless the flag says
  // that a scene was on its way back from done/ to working/.
  was_calling_back = anchor.has(layout.withdrawing, layout.calling_back_flag)
  if was_calling_back { anchor.subfolder(Tray.working.name).sync() }
  for tray in Tray.all.reversed() { anchor.subfolder(tray.name).sync() }
  if was_calling_back {
    anchor.subfolder(layout.withdrawing).remove(layout.calling_back_flag)
  }
}

// The first run fixes the size, since the tiles' names and contents depend on it.
fn settle_tile_size(top: io.Folder, asked: TileSize?) -> TileSize {
  saved = top.read(layout.grid_file) catch io.Error { reason: :missing, .. } {
    grid = Grid { tile_size: asked else default_tile_size }
    top.save(layout.grid_file, json.encode(grid) + "\n")
    return grid.tile_size
  }

  grid = json.decode_strict<Grid>(saved) catch e { fail Unusable.damaged(layout.grid_file, "{e}") }
  if asked is some(size) and size != grid.tile_size {
    fail Unusable.other_tile_size(grid.tile_size)
  }

  grid.tile_size
}

// The path to give a helper. It fails if that would lead into another folder.
pub fn Folder.scene_file(self, tray: Tray, scene: Str) -> Path {
  @anchor.check()
  "{@anchor.path}/{tray.name}/{layout.scene_file(scene)}"
}

// The regular files that `name_of` has a name for.
fn named_files(folder: io.Folder, name_of: fn(Str) -> Text?) -> List<(Text, io.Stat)> {
  folder.list().filter_map(entry => {
    if entry.stat.kind is not :file { return none }
    (try name_of(entry.name), entry.stat)
  })
}

// The scenes in a tray, by name.
pub fn Folder.scenes(self, tray: Tray) -> List<(Text, io.Stat)> {
  named_files(@anchor.subfolder(tray.name), layout.scene_of)
}

// Every name that done/ holds, even by a link or a folder. All of done/ may have been cleared away.
pub fn Folder.done_scenes(self) -> List<Text> {
  done = @anchor.find_subfolder(Tray.done.name) else return []
  done.list_names().filter_map(file => layout.scene_of(file))
}

pub fn Folder.has(self, tray: Tray, scene: Str) -> Bool {
  // A request's name may be too long for a scene's file.
  @anchor.has(tray.name, layout.scene_file(scene)) catch io.Error { reason: :invalid, .. } { false }
}

// A mask of this size would take some 20 GB of memory once it was cut.
const max_scene_bytes = 1 << 30

// Why a scene can't be read, when its file is at fault and not the disk. `no_file` covers one that
// has gone or is changing, and anything that isn't a regular file.
pub table Unreadable | reason: Str {
  no_file            | "it can't be read"
  denied             | "it can't be read"
  too_large          | "it has over 1 GiB"
}

// Fails with Unreadable if the file is at fault.
pub fn Folder.read_scene(self, tray: Tray, scene: Str) -> List<u8> {
  @anchor.subfolder(tray.name).read(layout.scene_file(scene), max_scene_bytes) catch io.Error(e) {
    match e.reason {
      :missing | :changed | :link | :is_folder | :not_file => fail Unreadable.no_file
      :denied => fail Unreadable.denied
      :too_large => fail Unreadable.too_large
      else => fail e
    }
  }
}

// Whether done/ has a readable file of this name, with just these contents.
pub fn Folder.has_done(self, scene: Str, contents: [u8]) -> Bool {
  earlier = @read_scene(:done, scene) catch Unreadable(_) { return false }
  earlier == contents
}

// Only moves the file. Returns false if someone has taken it away. They may have cleared out the
// target too.
fn Folder.move(self, scene: Str, from: Tray, to: Tray) -> Bool {
  // It never replaces or removes a scene's file.
  claim never uses files except [
    files.read,
    io.Folder.open_to_edit,
    io.Folder.make_folders,
    io.Folder.rename_new,
  ]

  // `rename_new` would go ahead, and a batch of moves would outlast the time to stop the helpers.
  if tasks.is_canceled() { fail io.error(@anchor.path, :canceled) }
  target = @anchor.make_subfolder(to.name)
  file = free_file(target, scene)
  source = @anchor.find_subfolder(from.name) else return false
  source.rename_new(layout.scene_file(scene), file, into: target) catch io.Error(e) {
    if e.reason is :missing { return false }
    fail e
  }

  true
}

// NAME.json, or if the tray has that, NAME.json.2, NAME.json.3 and so on, which are no scene's.
fn free_file(tray: io.Folder, scene: Str) -> Text {
  var file = layout.scene_file(scene), number = 1
  while tray.exists(file) {
    number += 1
    file = layout.numbered_file(scene, number)
  }

  file
}

// Removes a file from working/, which has to be a copy of one in done/.
pub fn Folder.remove_copy(self, scene: Str) {
  @anchor.subfolder(Tray.working.name).remove(layout.scene_file(scene))
}

// A receipt is an empty file which says that a piece has been corrected and its tile published.
// Without it, a restart would believe the rough mask again. Losing one only repeats some work.
pub fn Folder.add_receipt(self, scene: Str, place: Place) {
  receipts = @anchor.make_subfolder(layout.receipts)
  receipts.make_folders(scene, durable: false)
  receipts.save(layout.receipt_file(scene, place), [], durable: false)
}

// Receipts only hold for one stay in working/, so they're dropped as a scene comes there from the
// inbox, and as it leaves. Returns false if someone has taken the file away.
pub fn Folder.move_and_drop_receipts(self, scene: Str, from: Tray, to: Tray) -> Bool {
  claim never uses files except [Folder.move, Folder.drop_receipts]

  if from is :inbox and to is :working { @drop_receipts(scene) }
  was_there = @move(scene, from, to)

  // If these went first, a crash could free a runner-up to compete on all of its tiles.
  if from is :working { @drop_receipts(scene) }
  was_there
}

fn Folder.drop_receipts(self, scene: Str) {
  if @anchor.has(layout.receipts, scene) { @anchor.subfolder(layout.receipts).remove_tree(scene) }
}

pub fn Folder.has_receipt(self, scene: Str, place: Place) -> Bool {
  @anchor.has(layout.receipts, layout.receipt_file(scene, place))
}

// If a scene was called back from done/, these are the only tiles that it competes for.
pub fn Folder.recalled_for(self, scene: Str) -> Set<Place>? {
  receipts = try @anchor.find_subfolder(layout.receipts)
  saved = receipts.read_text(layout.recall_file(scene)) catch io.Error { reason: :missing, .. } {
    return none
  }

  Set.of(saved.lines().filter_map(name => Place.from_name(name)))
}

fn Folder.save_recall(self, scene: Str, places: Set<Place>) {
  names = places.map(place => place.name())
  @anchor.subfolder(layout.receipts).save(layout.recall_file(scene), names.join("\n"))
}

// Moves a scene from done/ to working/, to compete for just these tiles. Returns as `move` does.
pub fn Folder.call_back(self, scene: Str, places: Set<Place>) -> Bool {
  @drop_receipts(scene)
  @anchor.make_subfolder(layout.receipts).make_folders(scene)
  @save_recall(scene, places)
  @withdrawing().save(layout.calling_back_flag, [], durable: false)
  was_there = @move(scene, :done, :working)
  @withdrawing().remove(layout.calling_back_flag, durable: false)
  was_there
}

// Lets a scene in working/ compete for these tiles again, the next time that it's taken up.
pub fn Folder.reopen(self, scene: Str, places: Set<Place>) {
  if @recalled_for(scene) is some(earlier) { @save_recall(scene, earlier.union(places)) }
  receipts = @anchor.find_subfolder(layout.receipts) else return
  for place in places {
    receipts.remove(layout.receipt_file(scene, place), durable: false)
  }

  receipts.sync(scene)
}

fn Folder.tiles(self) -> io.Folder { @anchor.subfolder(layout.tiles) }

pub fn Folder.tile_places(self) -> List<Place> {
  @tiles().list_names().filter_map(file => layout.place_of_tile(file))
}

// A damaged tile is an error. If it were taken as empty, its clear cells would be replaced.
pub fn Folder.load_tile(self, place: Place) -> Tile {
  // The tile is what this place's own file decodes to, unless that file is missing.
  claim before io.Folder.read(within, file, _) {
    (any Folder.tiles(_) returned opened { identical(opened, within) })
      and last layout.tile_file(at) returned named
      and at == place
      and named == file
  }

  claim if succeeds {
    io.Folder.read failed io.Error { reason: :missing, .. }
      or (last io.Folder.read returned saved
        and last tile_files.decode(decoded, _) returned tile
        and decoded == saved
        and tile == result)
  }

  opened = @tiles()
  contents = opened.read(layout.tile_file(place)) catch io.Error { reason: :missing, .. } {
    return Tile.empty(@tile_size)
  }

  tile_files.decode(contents, @tile_size) catch e {
    fail Unusable.damaged("{layout.tiles}/{layout.tile_file(place)}", e.reason)
  }
}

pub fn Folder.publish(self, place: Place, tile: Tile) {
  // This place's own file is replaced in one step, and is on the disk when this returns.
  claim never uses files except [files.read, io.Folder.open_to_edit, io.Folder.save]
  claim before io.Folder.save(within, file, saved, _, durable) {
    (any Folder.tiles(_) returned opened { identical(opened, within) })
      and last layout.tile_file(at) returned named
      and at == place
      and named == file
      and durable
      and saved == tile_files.encode(tile, @tile_size)
  }

  claim if succeeds { io.Folder.save returned _ }

  @tiles().save(layout.tile_file(place), tile_files.encode(tile, @tile_size))
}

// The scenes that someone has asked to withdraw.
pub fn Folder.requests(self) -> List<Text> {
  asked = @anchor.find_subfolder(layout.withdraw) else return []
  named_files(asked, layout.requested_scene).map(((name, _)) => copy name)
}

pub fn Folder.is_withdrawn(self, scene: Str) -> Bool {
  @anchor.has(Tray.withdrawn.name, layout.request_file(scene))
}

// A withdrawal has a record here for as long as it's under way. That holds a file for each tile
// where the scene has lost cells, since the tile itself no longer says which those were.
fn Folder.withdrawing(self) -> io.Folder { @anchor.subfolder(layout.withdrawing) }

pub fn Folder.begin_withdrawal(self, scene: Str) {
  @anchor.make_subfolder(layout.withdrawing).make_folders(scene)
}

pub fn Folder.begun_withdrawals(self) -> List<Text> {
  @withdrawing().list_names().filter(name => not layout.is_hidden(name))
}

pub fn Folder.record_loss(self, scene: Str, place: Place, emptied: [Bool]) {
  marks = emptied.map(is_emptied => if is_emptied { u8('1') } else { u8('0') })
  @withdrawing().save(layout.loss_file(scene, place), marks)
}

pub fn Folder.read_loss(self, scene: Str, place: Place) -> List<Bool> {
  marks = @withdrawing().read(layout.loss_file(scene, place))
  if marks.size != @tile_size * @tile_size {
    fail Unusable.damaged(
      "{layout.withdrawing}/{layout.loss_file(scene, place)}",
      "it isn't the size of a tile",
    )
  }

  marks.map(mark => mark == '1')
}

// The tiles where a scene has lost cells, in this run or an earlier one.
pub fn Folder.losses(self, scene: Str) -> List<Place> {
  @withdrawing().list_names(scene).filter_map(name => Place.from_name(name))
}

// Moves the request to withdrawn/, or puts an empty one there if someone has taken it away. If an
// earlier one is there, that stays and this one is removed.
pub fn Folder.close_withdrawal(self, scene: Str) {
  closed = @anchor.make_subfolder(Tray.withdrawn.name)
  file = layout.request_file(scene)
  if closed.exists(file) {
    if @anchor.find_subfolder(layout.withdraw) is some(asked) { asked.remove(file) }
  } else {
    @anchor.subfolder(layout.withdraw)
        .rename_new(file, file, into: closed) catch io.Error { reason: :missing, .. } {
      closed.save(file, [])
    }
  }

  @withdrawing().remove_tree(scene)
}
