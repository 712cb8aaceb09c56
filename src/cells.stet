// One cell of the ground, and how two views of it compare.
import json { Json }

pub type Sky = clear | cloudy
pub Sky is Json

// What a scene shows of each cell of a tile, row by row. It's none outside the scene's footprint.
pub type Mask = List<Sky?>

// Which delivery of a capture a scene is. A reprocessed one has a higher number.
pub type Revision = u32

// Names a scene.
pub data Source { scene: Text, captured: Moment, revision: Revision }

// A greater edition is a newer capture, or a higher revision of the same one.
pub data Edition { captured: Moment, revision: Revision }
pub Edition is Ordered

pub fn Source.edition(self) -> Edition { Edition { captured: @captured, revision: @revision } }

// Claims use this and not the order of Editions, so that a slip in that can't change them too.
pub spec fn Source.is_as_recent_as(self, other: Source) -> Bool {
  if @captured == other.captured { @revision >= other.revision } else { @captured > other.captured }
}

pub data View { sky: Sky, source: Frozen<Source> }

// Cells take most of the worker's memory. So each is a single pointer, and many share one View.
pub type Cell = empty | filled(Frozen<View>)

pub fn Cell.of(sky: Sky, source: Frozen<Source>) -> Cell {
  :filled(Frozen.of(View { sky, source }))
}

// How good a view of a cell is, whichever scene it comes from.
pub type Grade = empty | cloudy(Edition) | clear(Edition)

pub table grade_of(sky: Sky?, edition: Edition) -> Grade {
  none          | _ => :empty
  some(:cloudy) | _ => :cloudy(edition)
  some(:clear)  | _ => :clear(edition)
}

pub fn Cell.grade(self) -> Grade {
  match self {
    :empty => :empty
    :filled(view) => grade_of(view.sky, view.source.edition())
  }
}

// Clear beats cloudy, which beats nothing. Under the same sky the greater edition wins, and a tie
// is no win.
pub fn Grade.beats(self, other: Grade) -> Bool {
  match (self, other) {
    (:clear(edition), :clear(rival)) | (:cloudy(edition), :cloudy(rival)) => edition > rival
    (:clear(_), _) | (:cloudy(_), :empty) => true
    (:cloudy(_), :clear(_)) | (:empty, _) => false
  }
}

// Whether it's worth a helper's time to replace `other`. Cloud in place of cloud isn't.
pub fn Grade.improves(self, other: Grade) -> Bool {
  @beats(other) and (self is :clear(_) or other is :empty)
}

// What the cell becomes when a helper reports that `source` saw it under `sky`.
pub spec fn Cell.merged(self, sky: Sky?, source: Frozen<Source>) -> Cell {
  if sky is some(seen) and grade_of(seen, source.edition()).beats(@grade()) {
    return Cell.of(seen, source)
  }

  self
}

// Under the same sky, the higher revision of one capture takes the cell, and an equal one doesn't.
pub proof fn higher_revision_wins(sky: Sky, holder: Frozen<Source>, rival: Frozen<Source>) {
  require holder.captured == rival.captured
  claim Cell.of(sky, holder).merged(sky, rival)
    == Cell.of(sky, if rival.revision > holder.revision { rival } else { holder })
}

// Between different capture times, revisions play no part.
pub proof fn newer_capture_wins(sky: Sky, holder: Frozen<Source>, rival: Frozen<Source>) {
  require holder.captured != rival.captured
  claim Cell.of(sky, holder).merged(sky, rival)
    == Cell.of(sky, if rival.captured > holder.captured { rival } else { holder })
}

// Two helpers leave the same cell whichever finishes first, if their times or revisions differ.
pub proof fn order_is_ignored(
  cell: Cell,
  sky_a: Sky?,
  a: Frozen<Source>,
  sky_b: Sky?,
  b: Frozen<Source>,
) {
  require a.captured != b.captured or a.revision != b.revision
  claim cell.merged(sky_a, a).merged(sky_b, b) == cell.merged(sky_b, b).merged(sky_a, a)
}
