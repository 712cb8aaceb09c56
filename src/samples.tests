// Short ways to write scenes and tiles in tests.
import ./cells { Cell, Mask, Revision, Source }
import ./contests { Contest }
import ./pieces { Piece, Place, Window }
import ./tiles { Tile }

// A reading of the monotonic clock.
pub fn minute(count: Int) -> MonotonicTime { MonotonicTime.distant_past() + 1m * count }

pub fn source(scene: Str, day: Int, revision: Revision = 0) -> Frozen<Source> {
  Frozen.of(Source { scene, captured: Moment.epoch() + 24h * day, revision })
}

// Reads "." as clear and "#" as cloudy. Anything else is outside the footprint.
pub fn mask(marks: Str) -> Mask {
  marks.bytes.map(mark => match mark {
    '.' => some(cells.Sky.clear)
    '#' => some(cells.Sky.cloudy)
    else => none
  })
}

// A piece for a tile of 2 by 2 cells in the top row of the grid.
pub fn piece(scene: Str, day: Int, marks: Str, column: Int = 0, revision: Revision = 0) -> Piece {
  Piece {
    source: source(scene, day, revision),
    place: Place { column, row: 0 },
    tile_size: 2,
    window: Window { x: column * 2, y: 0, width: 2, height: 2 },
    rough: mask(marks),
  }
}

// Adds a piece that has no wait to sit out.
pub fn enter(edit contest: Contest, entry: Piece) {
  contest.add(entry, MonotonicTime.distant_past())
}

pub fn contest_of(entering: [Piece]) -> Contest {
  var contest = Contest.new(Tile.empty(2))
  for entry in entering { enter(edit contest, entry) }
  contest
}

// Runs a piece's helper, which finds `marks`.
pub fn correct(edit contest: Contest, scene: Str, marks: Str) {
  contest.start(scene)
  _ = contest.finish(scene, :corrected(mask(marks)))
}

// Gives each cell's scene, in capitals if it's clear, or "-" if it has none.
pub fn picture(shown: [Cell]) -> Text {
  shown
    .map(cell => match cell {
      :empty => copy "-"
      :filled(view) if view.sky is :clear => view.source.scene.upper_ascii()
      :filled(view) => copy view.source.scene
    })
    .join("")
}
