// Reads a scene's file, and cuts the scene into pieces.
import json { Json }
import ./cells { Mask, Revision, Sky, Source }
import ./masks
import ./pieces { Piece, Place, Window }
import ./tiles { TileSize }

// x and y are the mask's top left cell on the grid.
pub type Scene {
  pub readonly captured: Moment,
  pub readonly revision: Revision = 0,
  x: u32,
  y: u32,
  mask: Rows,
}

Scene is Json { is_saved = true }

type Rows = List<Text>
  where is_rectangle(it), "must be rows of one length, made of . (clear), # (cloud) and - (outside)"

pub data Invalid { reason: Text }

// How far the satellite's clock may be ahead of ours.
const clock_leeway = 1h

fn is_rectangle(rows: [Text]) -> Bool {
  first = rows.first() else return false
  not first.is_empty() and rows.all(row => row.size == first.size and masks.is_row(row))
}

// Other fields are allowed, since helpers read this file too, and may need to find the imagery.
pub fn parse(contents: [u8]) -> Scene {
  json.decode_strict<Scene>(contents, ignores_unknown_names: true) catch e {
    fail Invalid { reason: "{e}" }
  }
}

// A scene with a wrong date in the future would hold its cells against every real one.
pub fn Scene.is_from_future(self, now: Moment) -> Bool { @captured > now + clock_leeway }

// The area of all the tiles that the mask's rectangle touches.
pub fn Scene.cell_count(self, size: TileSize) -> Size {
  tiles_touched(@x, @mask[0].size, size) * tiles_touched(@y, @mask.size, size) * size * size
}

fn tiles_touched(start: Int, length: Size, size: TileSize) -> Int {
  (start + length - 1) / size - start / size + 1
}

// Whether the mask's rectangle touches a tile.
pub fn Scene.touches(self, place: Place, size: TileSize) -> Bool {
  @x / size <= place.column <= (Int(@x) + @mask[0].size - 1) / size
    and @y / size <= place.row <= (Int(@y) + @mask.size - 1) / size
}

// Whether the footprint covers any of the chosen cells of a tile.
pub fn Scene.covers_any(self, chosen: [Bool], place: Place, size: TileSize) -> Bool {
  claim result == any i in 0..chosen.size {
    chosen[i] and @mark_at(place.column * size + i % size, place.row * size + i / size) != '-'
  }

  for i, is_chosen in chosen {
    if not is_chosen { continue }
    row = @mask.get(place.row * size + i / size - @y) else continue
    if row.get(place.column * size + i % size - @x) is some(mark) and mark != '-' { return true }
  }

  false
}

// The mark that the scene has for a cell of the grid. It's "-" beyond the scene's edges.
spec fn Scene.mark_at(self, x: Int, y: Int) -> u8 {
  if 0 <= y - @y < @mask.size and 0 <= x - @x < @mask[y - @y].size {
    @mask[y - @y][x - @x]
  } else {
    '-'
  }
}

// Wherever the mask of a tile shows something, the scene has that mark at that spot of the grid.
spec fn Scene.is_shown_by(self, rough: [Sky?], left: Int, top: Int, size: TileSize) -> Bool {
  rough.size == size * size and every i in 0..rough.size {
    rough[i] is none or @mark_at(left + i % size, top + i / size) == masks.mark_of(rough[i])
  }
}

// Returns a piece for each tile that the footprint touches.
pub fn Scene.cut(self, name: Str, size: TileSize) -> List<Piece> {
  // Each piece names this scene, and shows nothing that the scene doesn't have at that spot.
  claim every piece in result {
    piece.source.scene == name
      and piece.source.captured == @captured
      and piece.source.revision == @revision
      and @is_shown_by(piece.rough, piece.place.column * size, piece.place.row * size, size)
  }

  // The pieces' tiles have no more cells than the scene counts for.
  claim result.size * size * size <= @cell_count(size)

  source = Frozen.of(Source { scene: name, captured: @captured, revision: @revision })
  var found = List<Piece>()
  columns = spans(@x, @mask[0].size, size)
  for down, (y, height) in spans(@y, @mask.size, size) {
    invariant found.size <= down * columns.size

    for across, (x, width) in columns {
      invariant found.size <= down * columns.size + across

      window = Window { x, y, width, height }
      rough = @mask_of_tile(window, size)
      if rough.all(sky => sky is none) { continue }
      place = Place { column: x / size, row: y / size }
      found.push(Piece { source, place, tile_size: size, window, rough })
    }
  }

  found
}

// Splits a run of cells at the tiles' edges, and returns each part's start and length.
fn spans(start: Int, length: Size, size: TileSize) -> List<(Int, Size)> {
  require start >= 0
  claim every (first, count) in result { first >= 0 and first % size + count <= size }
  claim length == 0 or result.size == tiles_touched(start, length, size)

  end = start + length
  var parts = List<(Int, Size)>(), from = start
  while from < end {
    invariant length == 0
      or parts.size == (if from < end { from / size } else { (end - 1) / size + 1 }) - start / size

    to = min(end, (from / size + 1) * size)
    parts.push((from, to - from))
    from = to
  }

  parts
}

fn Scene.mask_of_tile(self, window: Window, size: TileSize) -> Mask {
  proved require window.x >= 0 and window.x % size + window.width <= size
  proved require window.y >= 0 and window.y % size + window.height <= size
  claim @is_shown_by(result, window.x / size * size, window.y / size * size, size)

  var rough: Mask = List.filled(size * size, none)
  for y in window.y..window.y + window.height {
    row = @mask[y - @y]
    first = pieces.cell_index(window.x, y, size)
    for i in 0..window.width { rough[first + i] = masks.sky_of(row[window.x - @x + i]) }
  }

  rough
}
