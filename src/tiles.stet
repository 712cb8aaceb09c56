// A tile is a square of the mosaic. Its cells only change by `merge` and `withdraw`.
import ./cells { Cell, Mask, Source, View }

// How many cells a tile has along each side.
pub type TileSize = Int where 1 <= it <= 1024

// The cells are row by row.
pub type Tile { pub readonly cells: List<Cell> }
  claim every method except [withdraw] { never_worse((old self).cells, @cells) }

// A filled cell stays filled, and a clear cell is never replaced by a cloudy one, an older one or a
// lower revision.
pub spec fn never_worse(was: [Cell], now: [Cell]) -> Bool {
  now.size == was.size and every i in 0..was.size {
    match was[i] {
      :empty => true
      :filled(View { sky: :cloudy, .. }) => now[i] is :filled(_)
      :filled(earlier) => now[i] is :filled(later)
        and later.sky is :clear
        and later.source.is_as_recent_as(earlier.source.value)
    }
  }
}

// The cells that named one of the scenes are empty, and all the others are as they were.
pub spec fn is_withdrawn_from(scenes: Set<Text>, was: [Cell], now: [Cell]) -> Bool {
  now.size == was.size and every i in 0..was.size {
    if was[i] is :filled(view) and scenes.has(view.source.scene) {
      now[i] is :empty
    } else {
      now[i] == was[i]
    }
  }
}

pub fn Tile.empty(size: TileSize) -> Tile { Tile { cells: List.filled(size * size, Cell.empty) } }

pub fn Tile.of(take shown: List<Cell>) -> Tile { Tile { cells: shown } }

// Takes each cell where a helper's answer beats the tile, and returns how many there were.
pub fn Tile.merge(edit self, source: Frozen<Source>, found: Mask) -> Size {
  require found.size == @cells.size

  claim every i in 0..found.size { @cells[i] == (old @cells)[i].merged(found[i], source) }

  // A cell that changes names this scene, with the sky that the helper found there.
  claim every i in 0..found.size {
    @cells[i] == (old @cells)[i] or (found[i] is some(sky) and @cells[i] == Cell.of(sky, source))
  }

  // The tile is only published if this count isn't 0.
  claim (result == 0) == (@cells == old @cells)

  // No clear view is wasted.
  claim every i in 0..found.size {
    if found[i] is some(:clear) {
      @cells[i] is :filled(View { sky: :clear, source: kept })
        and kept.is_as_recent_as(source.value)
    }
  }

  clear = Cell.of(:clear, source)
  cloudy = Cell.of(:cloudy, source)
  var replaced: Size = 0
  for i, sky in found {
    if cells.grade_of(sky, source.edition()).beats(@cells[i].grade()) {
      @cells[i] = if sky is some(:clear) { clear } else { cloudy }
      replaced += 1
    }
  }

  replaced
}

// Those of the scenes that a cell names.
pub fn Tile.scenes_among(self, scenes: Set<Text>) -> Set<Text> {
  claim every cell in @cells {
    if cell is :filled(view) and scenes.has(view.source.scene) { result.has(view.source.scene) }
  }

  var named = Set<Text>()
  for cell in @cells {
    if cell is :filled(view) and scenes.has(view.source.scene) { named.add(view.source.scene) }
  }

  named
}

// For each cell, whether it names the scene.
pub fn Tile.cells_of(self, scene: Str) -> List<Bool> {
  @cells.map(cell => cell is :filled(view) and view.source.scene == scene)
}

// Empties every cell that names one of the scenes.
pub fn Tile.withdraw(edit self, scenes: Set<Text>) {
  claim is_withdrawn_from(scenes, old @cells, @cells)

  for i in 0..@cells.size {
    if @cells[i] is :filled(view) and scenes.has(view.source.scene) { @cells[i] = :empty }
  }
}
