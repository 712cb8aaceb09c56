// A contest is one tile, and the pieces that compete for its cells. A rough mask is only a promise,
// so a piece stays in the contest until the tile itself has beaten it.
import ./cells { Cell, Mask, View }
import ./pieces { Piece }
import ./tiles { Tile }

// A stopping piece has been canceled, but its helper hasn't exited yet.
pub type Stage = waiting | running | stopping

pub data Entrant {
  piece: Piece,
  stage: Stage = :waiting,
  failures: Size = 0,
  retry_at: MonotonicTime = MonotonicTime.distant_past(),  // It isn't started before this.
}

// How a helper ended.
pub type Outcome =
  | corrected(Mask)
  | stopped
  | failed(retry_at: MonotonicTime)
  | try_later(retry_at: MonotonicTime)

// What became of its piece. A delayed piece is kept too, but has to wait for its next try.
pub type Fate = merged(replaced: Size) | kept | delayed | given_up

pub fn Fate.is_final(self) -> Bool { self is :merged(_) | :given_up }

pub spec fn Fate.has_changed_tile(self) -> Bool { self is :merged(replaced) and replaced > 0 }

pub const max_tries = 3

// The entrants are keyed by their scenes' names.
pub type Contest {
  pub readonly tile: Tile,
  pub readonly entrants: Map<Text, Entrant> = Map(),
  pub readonly cancels_since_answer: Size = 0,
}
  claim every scene, entrant in @entrants {
    entrant.piece.source.scene == scene
      and entrant.piece.rough.size == @tile.cells.size
      and entrant.failures < 3
  }

  // Only an answer or a withdrawal changes the tile. Until then, a piece that may be needed is
  // kept.
  claim every method except [finish, drop_withdrawn, empty_cells] {
    @tile == (old self).tile and every scene, entrant in (old self).entrants {
      is_beaten(entrant.piece, @tile.cells) or is_kept(entrant, @entrants.get(scene))
    }
  }

// The piece is still there, has used up no more of its tries, and waits no longer or shorter.
pub spec fn is_kept(was: Entrant, now: Entrant?) -> Bool {
  now is some(entrant)
    and entrant.piece == was.piece
    and entrant.failures == was.failures
    and entrant.retry_at == was.retry_at
}

spec fn is_delayed(was: Entrant, now: Entrant?, failures: Int, retry_at: MonotonicTime) -> Bool {
  now is some(entrant)
    and entrant.piece == was.piece
    and entrant.stage is :waiting
    and entrant.failures == failures
    and entrant.retry_at == retry_at
}

// What the end of a helper does to its own piece. A cancel costs it no try and no delay, however
// the helper then ends. Its first and second failures delay it, and so does "try later", which
// costs it no try. The 3 is the README's, and is written out so that a slip in `max_tries` can't
// change the claim too.
pub spec fn is_due(was: Entrant, outcome: Outcome, fate: Fate, now: Entrant?) -> Bool {
  match outcome {
    :corrected(_) => fate is :merged(_) and now is none
    _ if outcome is :stopped or was.stage is :stopping =>
      fate is :kept and is_kept(was, now) and now?.stage == :waiting
    :try_later(retry_at) => fate is :delayed and is_delayed(was, now, was.failures, retry_at)
    :failed(retry_at) if was.failures + 1 < 3 =>
      fate is :delayed and is_delayed(was, now, was.failures + 1, retry_at)
    else => fate is :given_up and now is none
  }
}

// The tile is clear and at least as recent wherever the piece looks clear, and has no hole for it.
pub spec fn is_beaten(piece: Piece, shown: [Cell]) -> Bool {
  shown.size == piece.rough.size and every i in 0..shown.size {
    match piece.rough[i] {
      none => true
      some(:cloudy) => shown[i] is :filled(_)
      some(:clear) => shown[i] is :filled(View { sky: :clear, source: rival })
        and rival.is_as_recent_as(piece.source.value)
    }
  }
}

// Each cell that has changed names the piece's scene, and lies in that scene's footprint.
pub spec fn is_only_changed_by(piece: Piece, was: [Cell], now: [Cell]) -> Bool {
  now.size == was.size and every i in 0..was.size {
    now[i] == was[i]
      or (now[i] is :filled(view)
        and view.source == piece.source
        and piece.rough.get(i) is some(some(_)))
  }
}

pub fn would_improve(piece: Piece, shown: [Cell]) -> Bool {
  require shown.size == piece.rough.size
  claim result == not is_beaten(piece, shown)

  for i, cell in shown {
    if piece.promise(i).improves(cell.grade()) { return true }
  }

  false
}

pub fn Contest.new(take tile: Tile) -> Contest { Contest { tile } }

pub fn Contest.add(edit self, take piece: Piece, retry_at: MonotonicTime) {
  require not @entrants.has(piece.source.scene), piece.rough.size == @tile.cells.size

  claim @entrants.get((old piece).source.scene)
    == Entrant { piece: old piece, stage: :waiting, failures: 0, retry_at }

  scene = copy piece.source.scene
  @entrants[scene] = Entrant { piece, retry_at }
}

// The soonest that a delay which isn't over will end.
pub fn Contest.next_retry(self, now: MonotonicTime) -> MonotonicTime? {
  claim every _, entrant in @entrants {
    entrant.retry_at <= now or (result is some(soonest) and soonest <= entrant.retry_at)
  }

  @entrants
    .filter_map((_, entrant) => {
      if entrant.retry_at > now { some(entrant.retry_at) } else { none }
    })
    .min()
}

// Drops the waiting pieces that the tile has beaten, and returns their scenes.
pub fn Contest.drop_beaten(edit self) -> List<Text> {
  claim every scene: Text {
    result.has(scene)
      == ((old @entrants).get(scene) is some(entrant)
        and entrant.stage is :waiting
        and is_beaten(entrant.piece, @tile.cells))
  }

  claim every scene: Text {
    if result.has(scene) {
      not @entrants.has(scene)
    } else {
      @entrants.get(scene) == (old @entrants).get(scene)
    }
  }

  claim every i, scene in result { not result[i + 1..].has(scene) }

  beaten = @entrants.filter_map((scene, entrant) => {
    is_done = entrant.stage is :waiting and not would_improve(entrant.piece, @tile.cells)
    if is_done { some(copy scene) } else { none }
  })

  for scene in beaten { @entrants.swap_remove(scene) }
  beaten
}

// Drops a withdrawn scene's piece, whatever its stage.
pub fn Contest.drop_withdrawn(edit self, scene: Str) {
  claim @tile == old @tile and not @entrants.has(scene)
  claim every other: Text {
    other == scene or @entrants.get(other) == (old @entrants).get(other)
  }

  @entrants.swap_remove(scene)
}

pub fn Contest.empty_cells(edit self, withdrawn: Set<Text>) {
  claim tiles.is_withdrawn_from(withdrawn, (old @tile).cells, @tile.cells)
  claim identical(@entrants, old @entrants)

  @tile.withdraw(withdrawn)
}

pub fn Contest.start(edit self, scene: Str) {
  require @entrants.get(scene)?.stage == :waiting

  @entrants[scene].stage = :running
}

pub fn Contest.cancel(edit self, scene: Str) {
  require @entrants.get(scene)?.stage == :running

  @entrants[scene].stage = :stopping
  @cancels_since_answer += 1
}

// Records that a piece's helper has exited.
pub fn Contest.finish(edit self, scene: Str, outcome: Outcome) -> Fate {
  require @entrants.has(scene)

  // Every caller has to prove this, as the worker does by way of `protocol.read_answer`.
  proved require if outcome is :corrected(found) {
    pieces.is_in_footprint(found, @entrants[scene].piece)
  }

  claim tiles.never_worse((old @tile).cells, @tile.cells)
  claim is_only_changed_by((old @entrants)[scene].piece, (old @tile).cells, @tile.cells)
  claim outcome is :corrected(_) or @tile == old @tile
  claim result.has_changed_tile() == (@tile != old @tile)

  // An answer is credited to the scene that the helper was correcting.
  claim if outcome is :corrected(found) {
    every i in 0..found.size {
      @tile.cells[i] == (old @tile).cells[i].merged(found[i], (old @entrants)[scene].piece.source)
    }
  }

  // Its rivals all stay.
  claim every other: Text {
    other == scene or @entrants.get(other) == (old @entrants).get(other)
  }

  claim is_due((old @entrants)[scene], outcome, result, @entrants.get(scene))

  edit entrant = @entrants[scene]
  was_canceled = entrant.stage is :stopping
  entrant.stage = :waiting
  fate: Fate = match outcome {
    :corrected(found) => :merged(@tile.merge(entrant.piece.source, found))
    :stopped => :kept
    :failed(_) | :try_later(_) if was_canceled => :kept
    :try_later(retry_at) => {
      entrant.retry_at = retry_at
      :delayed
    }
    :failed(retry_at) => {
      entrant.failures += 1
      entrant.retry_at = retry_at
      if entrant.failures < max_tries { :delayed } else { :given_up }
    }
  }

  if fate is :merged(_) { @cancels_since_answer = 0 }
  if fate.is_final() { @entrants.swap_remove(scene) }
  fate
}
