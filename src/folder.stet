// The folder that holds all of a mosaic's state. This file opens it, each part looks after one kind
// of thing in it, and layout.stet has their names.
part folder/trays, folder/receipts, folder/recalls, folder/published_tiles
part folder/withdrawal_records

import io
import json { Json }
import tasks
import ./anchor { Anchor }
import ./layout { Tray }
import ./pieces { Place }
import ./tile_files
import ./tiles { Tile, TileSize }

pub type Folder { anchor: Anchor, pub readonly tile_size: TileSize, lock: io.Lock }

pub type Unusable = in_use | other_tile_size(TileSize) | damaged(file: Text, reason: Text)

pub Unusable is Shown {
  fn text(self) -> LogLine {
    match self {
      :in_use => "another worker is using this folder"
      :other_tile_size(size) => "this folder's tile size is {size}, and can't be changed"
      :damaged(file, reason) => "{file} is damaged: {reason}"
    }
  }
}

data Grid { tile_size: TileSize }
Grid is Json { is_saved = true }

const default_tile_size = 64

// Makes whatever is missing, and keeps other workers out for as long as the result lives.
pub fn Folder.open(path: Path, tile_size: TileSize?) -> Folder {
  anchor = Anchor.open(path)
  lock = anchor.top().lock(0s) catch io.Error { reason: :busy, .. } { fail Unusable.in_use }
  make_subfolders(anchor)
  recover_from_crash(anchor)
  settled_size = settle_tile_size(anchor.top(), tile_size)
  Folder { anchor, tile_size: settled_size, lock }
}

fn make_subfolders(anchor: Anchor) {
  for tray in Tray.all { _ = anchor.make_subfolder(tray.name) }
  for name in [layout.tiles, layout.withdraw, layout.withdrawing, layout.receipts] {
    _ = anchor.make_subfolder(name)
  }
}

// A worker that was killed may have left a subfolder, a tile or a move that isn't durable yet, and
// this one is about to build on it.
fn recover_from_crash(anchor: Anchor) {
  anchor.top().sync()
  anchor.subfolder(layout.tiles).sync()

  // A move's target has to be synced before its source. That's the later tray, unless the flag says
  // that a scene was on its way back from done/ to working/.
  was_calling_back = anchor.has(layout.withdrawing, layout.calling_back_flag)
  if was_calling_back { anchor.subfolder(Tray.working.name).sync() }
  for tray in Tray.all.reversed() { anchor.subfolder(tray.name).sync() }
  if was_calling_back {
    anchor.subfolder(layout.withdrawing).remove(layout.calling_back_flag)
  }
}

// The first run fixes the size, since the tiles' names and contents depend on it.
fn settle_tile_size(top: io.Folder, asked: TileSize?) -> TileSize {
  saved = top.read(layout.grid_file) catch io.Error { reason: :missing, .. } {
    grid = Grid { tile_size: asked else default_tile_size }
    top.save(layout.grid_file, json.encode(grid) + "\n")
    return grid.tile_size
  }

  grid = json.decode_strict<Grid>(saved) catch e { fail Unusable.damaged(layout.grid_file, "{e}") }
  if asked is some(size) and size != grid.tile_size {
    fail Unusable.other_tile_size(grid.tile_size)
  }

  grid.tile_size
}

// The regular files that `name_of` has a name for.
fn named_files(folder: io.Folder, name_of: fn(Str) -> Text?) -> List<(Text, io.Stat)> {
  folder.list().filter_map(entry => {
    if entry.stat.kind is not :file { return none }
    (try name_of(entry.name), entry.stat)
  })
}
