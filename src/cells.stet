// One cell of the ground, and how two views of it compare.
import json { Json }

pub type Sky = clear | cloudy
pub Sky is Json

// What a scene shows of each cell of a tile, row by row. It's none outside the scene's footprint.
pub type Mask = List<Sky?>

// Which delivery of a capture a scene is. A reprocessed one has a higher number.
pub type Revision = u32

// Names a scene.
pub data Source { scene: Text, captured: Moment, revision: Revision }

pub data View { sky: Sky, source: Frozen<Source> }

// Cells take most of the worker's memory. So each is a single pointer, and many share one View.
pub type Cell = empty | filled(Frozen<View>)

pub fn Cell.of(sky: Sky, source: Frozen<Source>) -> Cell {
  :filled(Frozen.of(View { sky, source }))
}

// How good a view of a cell is, whichever scene it comes from.
pub type Grade = empty | cloudy(Moment) | clear(Moment)

pub table grade_of(sky: Sky?, captured: Moment) -> Grade {
  none          | _ => :empty
  some(:cloudy) | _ => :cloudy(captured)
  some(:clear)  | _ => :clear(captured)
}

pub fn Cell.grade(self) -> Grade {
  match self {
    :empty => :empty
    :filled(view) => grade_of(view.sky, view.source.captured)
  }
}

// Clear beats cloudy, which beats nothing. Under the same sky the newer view wins, and a tie is no
// win.
pub fn Grade.beats(self, other: Grade) -> Bool {
  match (self, other) {
    (:clear(captured), :clear(rival)) | (:cloudy(captured), :cloudy(rival)) => captured > rival
    (:clear(_), _) | (:cloudy(_), :empty) => true
    (:cloudy(_), :clear(_)) | (:empty, _) => false
  }
}

// Whether it's worth a helper's time to replace `other`. Newer cloud in place of cloud isn't.
pub fn Grade.improves(self, other: Grade) -> Bool {
  @beats(other) and (self is :clear(_) or other is :empty)
}

// What the cell becomes when a helper reports that `source` saw it under `sky`.
pub spec fn Cell.merged(self, sky: Sky?, source: Frozen<Source>) -> Cell {
  if sky is some(seen) and grade_of(seen, source.captured).beats(@grade()) {
    return Cell.of(seen, source)
  }

  self
}

// Two helpers leave the same cell whichever finishes first, if their scenes' times differ.
pub proof fn order_is_ignored(
  cell: Cell,
  sky_a: Sky?,
  a: Frozen<Source>,
  sky_b: Sky?,
  b: Frozen<Source>,
) {
  require a.captured != b.captured
  claim cell.merged(sky_a, a).merged(sky_b, b) == cell.merged(sky_b, b).merged(sky_a, a)
}
