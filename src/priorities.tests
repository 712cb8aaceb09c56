// Compares the choice of pieces with a plain model, which is written from NOTES.md and uses none of
// the program's comparisons.
import random
import ./cells { Sky, Source }
import ./choices { Offer }
import ./contests { Contest, Entrant }
import ./samples

const year = 365 * 24 * 60 * 60

// A greater view is a better one. `sky` is 2 for clear, 1 for cloud and 0 for nothing.
data View { sky: Int, seconds: Int, revision: Int }
View is Ordered

const nothing = View { sky: 0, seconds: 0, revision: 0 }

fn view_of(sky: Sky?, source: Source) -> View {
  seen = sky else return nothing
  View {
    sky: if seen is :clear { 2 } else { 1 },
    seconds: source.captured.seconds(),
    revision: source.revision,
  }
}

fn promise(entrant: Entrant, at: Int) -> View {
  view_of(entrant.piece.rough[at], entrant.piece.source.value)
}

// The best view of a cell, among the tile's own and those that the counted entrants promise.
fn best_view(contest: Contest, at: Int, counts: fn(Entrant) -> Bool) -> View {
  var best = nothing
  if contest.tile.cells[at] is :filled(shown) { best = view_of(shown.sky, shown.source.value) }
  for _, entrant in contest.entrants {
    if counts(entrant) and promise(entrant, at) > best { best = promise(entrant, at) }
  }

  best
}

fn gain(view: View, over: View) -> Int {
  match (view.sky, over.sky) {
    (2, 2) if view.seconds == over.seconds => if view.revision > over.revision { 1 } else { 0 }
    (2, 2) => (view.seconds - over.seconds).clamp(0, year)
    (2, _) => year
    (1, 0) => 1
    else => 0
  }
}

const all_cells = [0, 1, 2, 3]

fn is_unrivaled(contest: Contest, entrant: Entrant, at: Int) -> Bool {
  promise(entrant, at) == best_view(contest, at, _ => true)
}

fn model_offer(contest: Contest, delayed: Set<Text>) -> Offer? {
  offers = contest.entrants.filter_map((scene, entrant) => {
    gains = all_cells.map(at => {
      gain(promise(entrant, at), best_view(contest, at, rival => rival.stage is :running))
    })

    leads = all_cells.any(at => gains[at] > 0 and is_unrivaled(contest, entrant, at))
    if entrant.stage is not :waiting or delayed.has(scene) or not leads { return none }
    some(Offer { worth: gains.sum(), edition: entrant.piece.source.edition(), scene })
  })

  offers.max_by(offer => {
    (offer.worth, offer.edition.captured.seconds(), offer.edition.revision, offer.scene[..])
  })
}

fn model_overtaken(contest: Contest, cancels: Int) -> List<Text> {
  contest.entrants.filter_map((scene, entrant) => {
    is_needed = all_cells.any(at => {
      gain(promise(entrant, at), best_view(contest, at, _ => false)) > 0
        and (cancels >= 3 or is_unrivaled(contest, entrant, at))
    })

    if entrant.stage is :running and not is_needed { some(copy scene) } else { none }
  })
}

// Some are the same, some are a day apart, and some are just under or over a year apart.
const days = [0, 1, 2, 364, 366, 900]

test "the piece that's offered, and those that are overtaken, are the model's" (
  seed: u32,
  has_revisions: Bool,
) {
  var rng = random.new(seed), contest = samples.contest_of([]), cancels = 0
  var failed_at = Map<Text, Int>()
  for step in 0..40 {
    names = contest.entrants.keys()
    if names.is_empty() or rng.below(4) == 0 {
      marks = all_cells.map(_ => [".", "#", "-"][rng.below(3)]).join("")
      revision = if has_revisions { u32(rng.below(3)) } else { 0 }
      piece = samples.piece("{step}", days[rng.below(days.size)], marks, revision: revision)
      samples.enter(edit contest, piece)
    } else {
      scene = names[rng.below(names.size)]
      match contest.entrants[scene].stage {
        :waiting => contest.start(scene)
        :stopping => _ = contest.finish(scene, :stopped)
        :running if rng.below(4) == 0 => {
          _ = contest.finish(scene, :failed(samples.minute(step + 5)))
          failed_at[scene] = step
        }
        :running if rng.below(3) > 0 => {
          contest.cancel(scene)
          cancels += 1
        }
        :running => {
          _ = contest.finish(scene, :corrected(contest.entrants[scene].piece.rough))
          cancels = 0
        }
      }
    }

    delayed = Set.of(failed_at.keys().filter(scene => step - failed_at[scene] < 5))
    expect choices.best_offer(contest, samples.minute(step)) == model_offer(contest, delayed)
    expect choices.overtaken(contest) == model_overtaken(contest, cancels)
  }
}
