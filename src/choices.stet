// Decides which of a tile's pieces deserve a helper, going by their rough masks. A wrong choice
// here wastes time, but can't harm the tile or lose a piece.
import ./cells { Cell, Edition, Grade }
import ./contests { Contest, Entrant }
import ./pieces { Piece }

// A piece that's ready for a helper, and what it would add to the picture.
pub data Offer { worth: Int, edition: Edition, scene: Text }

// The greater offer goes first. The fields after `worth` break ties.
pub Offer is Ordered

// A cloudy or empty cell counts as this stale, and no clear one counts as staler.
const max_staleness = 24h * 365

// If better scenes came faster than a helper works, canceling for each would never refresh a tile.
// So after this many cancels with no answer, a promise no longer overtakes a running piece.
const patience = 3

// How many seconds of staleness a view takes off a cell. Any improvement is worth at least one,
// which is all that a higher revision gets.
fn worth(view: Grade, shown: Grade) -> Int {
  claim result >= 0 and (result > 0) == view.improves(shown)
  claim if view is :clear(fresh) and shown is :clear(stale) and fresh.captured == stale.captured {
    result == if fresh.revision > stale.revision { 1 } else { 0 }
  }

  if not view.improves(shown) { return 0 }
  match (view, shown) {
    (:clear(fresh), :clear(stale)) =>
      max(1, min(fresh.captured - stale.captured, max_staleness).seconds())
    (:clear(_), _) => max_staleness.seconds()
    (:cloudy(_) | :empty, _) => 1
  }
}

spec fn is_no_worse(grades: [Grade], shown: [Cell]) -> Bool {
  grades.size == shown.size and every i in 0..shown.size { not shown[i].grade().beats(grades[i]) }
}

spec fn promises(piece: Piece, index: Int) -> Grade {
  cells.grade_of(piece.rough.get(index) else none, piece.source.edition())
}

// What the tile would show if the chosen entrants all kept their promises.
fn forecast(contest: Contest, is_chosen: fn(Entrant) -> Bool) -> List<Grade> {
  claim is_no_worse(result, contest.tile.cells)

  // Each grade is the tile's own or a chosen entrant's, and no chosen entrant promises more.
  claim every i in 0..result.size {
    result[i] == contest.tile.cells[i].grade() or any _, entrant in contest.entrants {
      is_chosen(entrant) and promises(entrant.piece, i) == result[i]
    }
  }

  claim every _, entrant in contest.entrants {
    not is_chosen(entrant)
      or every i in 0..result.size { not promises(entrant.piece, i).beats(result[i]) }
  }

  var grades = contest.tile.cells.map(cell => cell.grade())
  for _, entrant in contest.entrants {
    if not is_chosen(entrant) { continue }
    for i in 0..grades.size {
      promise = entrant.piece.promise(i)
      if promise.beats(grades[i]) { grades[i] = promise }
    }
  }

  grades
}

// There's a cell where the piece improves on `shown`, and no rival promises more.
spec fn is_leader(piece: Piece, shown: [Grade], best: [Grade]) -> Bool {
  any i in 0..shown.size {
    i < best.size and promises(piece, i) == best[i] and best[i].improves(shown[i])
  }
}

fn leads(piece: Piece, shown: [Grade], best: [Grade]) -> Bool {
  claim result == is_leader(piece, shown, best)

  for i, grade in shown {
    if piece.promise(i) == best[i] and best[i].improves(grade) { return true }
  }

  false
}

// The running pieces that better ones have overtaken in every cell that they'd improve.
pub fn overtaken(contest: Contest) -> List<Text> {
  if not contest.entrants.any((_, entrant) => entrant.stage is :running) { return [] }
  shown = forecast(contest, _ => false)
  best = forecast(contest, _ => true)
  contest.entrants.filter_map((scene, entrant) => {
    if entrant.stage is not :running { return none }
    may_finish = if contest.cancels_since_answer < patience {
      leads(entrant.piece, shown, best)
    } else {
      contests.would_improve(entrant.piece, contest.tile.cells)
    }

    if may_finish { none } else { some(copy scene) }
  })
}

pub spec fn is_worth_starting(contest: Contest, scene: Str, now: MonotonicTime) -> Bool {
  contest.entrants.get(scene) is some(entrant)
    and entrant.stage is :waiting
    and entrant.retry_at <= now
    and not contests.is_beaten(entrant.piece, contest.tile.cells)
}

pub spec fn has_helper(contest: Contest) -> Bool {
  any _, entrant in contest.entrants { entrant.stage is not :waiting }
}

pub spec fn has_delay(contest: Contest, now: MonotonicTime) -> Bool {
  any _, entrant in contest.entrants { entrant.retry_at > now }
}

// The waiting piece that would add most to what the running ones promise. A piece that leads in no
// cell is a fallback, and isn't offered until a rival falls short. A delayed piece isn't offered,
// but is still a rival.
pub fn best_offer(contest: Contest, now: MonotonicTime) -> Offer? {
  // No helper is spent on a piece that the tile has already beaten.
  claim if result is some(offer) { is_worth_starting(contest, offer.scene, now) }

  // If none of the tile's pieces has a helper or a delay, something is offered as long as any could
  // improve it.
  claim result is not none
    or has_helper(contest)
    or has_delay(contest, now)
    or every _, entrant in contest.entrants {
      contests.is_beaten(entrant.piece, contest.tile.cells)
    }

  expected = forecast(contest, entrant => entrant.stage is :running)
  best = forecast(contest, _ => true)
  prove has_helper(contest)
    or every i in 0..expected.size { expected[i] == contest.tile.cells[i].grade() }
  var chosen: Offer? = none
  for scene, entrant in contest.entrants {
    invariant chosen is not none or every name, seen in contest.entrants {
      _rest.has(name)
        or seen.stage is not :waiting
        or seen.retry_at > now
        or not is_leader(seen.piece, expected, best)
    }

    if entrant.stage is not :waiting or entrant.retry_at > now { continue }
    if not leads(entrant.piece, expected, best) { continue }
    var total = 0
    for i, grade in expected { total += worth(entrant.piece.promise(i), grade) }
    offer = Offer { worth: total, edition: entrant.piece.source.edition(), scene }
    if chosen is some(rival) and rival > offer { continue }
    chosen = offer
  }

  chosen
}
