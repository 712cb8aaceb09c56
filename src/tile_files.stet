// A tile as it's published: a legend of sources, and each cell's position in that legend.
import json { Json }
import ./cells { Cell, Revision, Sky, Source, View }
import ./tiles { Tile, TileSize }

data TileFile { size: TileSize, sources: List<Entry>, cells: List<Size?> }
TileFile is Json { is_saved = true }

// A revision of 0 is left out.
data Entry { scene: Text, captured: Moment, revision: Revision?, sky: Sky }

pub data Damaged { reason: Text }

// Whether the file gives this cell the right scene, capture time, revision and sky, or null if it's
// empty.
spec fn names(sources: [Entry], position: Size?, cell: Cell) -> Bool {
  match cell {
    :empty => position is none
    :filled(View { sky, source }) => position is some(at)
      and at < sources.size
      and sources[at].sky == sky
      and sources[at].scene == source.scene
      and sources[at].captured == source.captured
      and (sources[at].revision else 0) == source.revision
  }
}

fn Entry.of(sky: Sky, source: Source) -> Entry {
  revision = if source.revision > 0 { some(source.revision) } else { none }
  Entry { scene: source.scene, captured: source.captured, revision, sky }
}

fn Entry.source(self) -> Source {
  Source { scene: @scene, captured: @captured, revision: @revision else 0 }
}

fn Entry.describes(self, sky: Sky, source: Source) -> Bool {
  @captured == source.captured
    and (@revision else 0) == source.revision
    and @sky == sky
    and @scene == source.scene
}

fn TileFile.of(tile: Tile, size: TileSize) -> TileFile {
  claim result.size == size and result.cells.size == tile.cells.size
  claim every i in 0..tile.cells.size { names(result.sources, result.cells[i], tile.cells[i]) }
  claim every entry in result.sources { entry.revision != 0 }

  var sources = List<Entry>(), positions = List<Size?>()
  for cell in tile.cells {
    match cell {
      :empty => positions.push(none)
      :filled(View { sky, source }) => {
        known = sources.find_where(entry => entry.describes(sky, source.value))
        positions.push(known else sources.size)
        if known is none { sources.push(Entry.of(sky, source.value)) }
      }
    }
  }

  TileFile { size, sources, cells: positions }
}

fn TileFile.tile(self) -> Tile {
  claim fails == any position in @cells { position is some(at) and at >= @sources.size }
  claim if succeeds {
    result.cells.size == @cells.size
      and every i in 0..@cells.size { names(@sources, @cells[i], result.cells[i]) }
  }

  legend = @sources.map(entry => Cell.of(entry.sky, Frozen.of(entry.source())))
  var shown = List<Cell>()
  for position in @cells {
    match position {
      none => shown.push(:empty)
      some(at) => shown.push(legend.get(at) else fail Damaged { reason: "it has no source {at}" })
    }
  }

  Tile.of(shown)
}

pub fn encode(tile: Tile, size: TileSize) -> Text { json.encode(TileFile.of(tile, size)) + "\n" }

// A restart gets back exactly the tile that was published.
pub proof fn reads_back(tile: Tile, size: TileSize) {
  require tile.cells.size == size * size
  claim decode(encode(tile, size), size).cells == tile.cells
}

pub fn decode(contents: [u8], size: TileSize) -> Tile {
  // The reader would skip the newline, but `reads_back` can only be proved of the bare JSON.
  bare = contents.strip_suffix("\n") else contents
  file = json.decode_strict<TileFile>(bare) catch e { fail Damaged { reason: "{e}" } }
  if file.size != size or file.cells.size != size * size {
    fail Damaged { reason: "it isn't {size} by {size} cells" }
  }

  file.tile()
}
