// A piece is the part of one scene that lies on one tile. It's what a helper corrects.
import ./cells { Grade, Mask, Sky, Source }
import ./tiles { TileSize }

// Which tile it is, counting from the grid's top left.
pub data Place { column: Int, row: Int }

// A rectangle of the grid, in cells.
pub data Window { x: Int, y: Int, width: Size, height: Size }

pub data Piece {
  source: Frozen<Source>,
  place: Place,
  tile_size: TileSize,
  window: Window,  // The part of the tile that the scene's rectangle covers.
  rough: Mask,     // The scene's own mask, for the whole tile.
}

pub fn Place.name(self) -> Text { "{@column}_{@row}" }

pub fn Place.from_name(name: Str) -> Place? {
  (column, some(row)) = name.cut('_') else return none
  place = Place { column: try column.parse_digits(10), row: try row.parse_digits(10) }
  if place.name() == name { place } else { none }
}

// Where a cell of the grid is in its tile's list of cells.
pub fn cell_index(x: Int, y: Int, size: TileSize) -> Int { y % size * size + x % size }

// The mask is of this piece's tile, and shows nothing outside the scene's footprint.
pub spec fn is_in_footprint(found: [Sky?], piece: Piece) -> Bool {
  found.size == piece.rough.size
    and every i in 0..found.size { piece.rough[i] is not none or found[i] is none }
}

// What the rough mask says that this piece would bring to a cell.
pub fn Piece.promise(self, index: Int) -> Grade { cells.grade_of(@rough[index], @source.edition()) }
