// Plays random nights against the schedule, with masks that lie, helpers that finish in any order,
// fail or say to try later, withdrawals and restarts. The checks are written from the spec, and use
// none of the program's comparisons.
import random
import ./cells { Cell, Mask, Sky, View }
import ./contests { Outcome }
import ./masks
import ./pieces { Piece }
import ./protocol
import ./samples
import ./schedule { Job, Schedule }
import ./tiles { Tile }

type Day = Int where 0 <= it <= 4
type Revision = Int where 0 <= it <= 2
type Helpers = Int where 1 <= it <= 3

// A scene covers two tiles of four cells each.
data Scene { day: Day, revision: Revision, rough: [Sky?; 8], truth: [Sky?; 8] }

// The number picks one of the running helpers, or a scene to withdraw. A power cut may lose the
// receipts.
type Step =
  | arrive(Scene)
  | answer(u8)
  | crash(u8)
  | put_off(u8)
  | withdraw(u8)
  | tick
  | restart(keeps_receipts: Bool)

// The worker may take several steps before it next reviews the schedule.
data Turn { step: Step, is_dispatch_put_off: Bool }

// In minutes, each of which is a tick.
const retry_after = 2

type Night {
  schedule: Schedule,
  helpers: Helpers,
  scenes: Map<Text, Scene> = Map(),
  published: List<Cell> = List.filled(8, Cell.empty),
  running: List<Job> = [],
  canceled: Set<Job> = Set(),
  receipts: Set<Job> = Set(),
  failures: Map<Job, Int> = Map(),  // Since the last restart.
  minute: Int = 0,
  delayed_at: Map<Job, Int> = Map(),    // Since the last restart.
  has_failed: Map<Text, Bool> = Map(),  // Has each scene that's settled or withdrawn.
  withdrawn: Set<Text> = Set(),
}

fn time_of(day: Day) -> Moment { Moment.epoch() + 24h * day }

fn is_clear_since(cell: Cell, scene: Scene) -> Bool {
  cell is :filled(View { sky: :clear, source })
    and (source.captured > time_of(scene.day)
      or (source.captured == time_of(scene.day) and source.revision >= scene.revision))
}

fn Night.arrive(edit self, scene: Scene) {
  name = "scene {@scenes.size}"
  @scenes[name] = scene
  @enter(name)
}

fn Night.cut(self, name: Str) -> List<Piece> {
  scene = @scenes[name]
  List.filled_by(2, column => Piece {
    ..samples.piece(name, scene.day, "", column, u32(scene.revision)),
    rough: copy scene.rough[column * 4..][..4],
  })
}

fn tile_at(published: [Cell], column: Int) -> Tile { Tile.of(copy published[column * 4..][..4]) }

fn Night.enter(edit self, name: Str) {
  left = @cut(name).filter(piece => not @receipts.has(Job { scene: name, place: piece.place }))
  @schedule.add(name, left, place => tile_at(@published, place.column))
}

fn Night.withdraw(edit self, pick: Int) {
  if @scenes.is_empty() { return }
  name = "scene {pick % @scenes.size}"
  if not @withdrawn.add(name) { return }
  out = @schedule.withdraw(name)
  expect Set.of(out) == Set.of(@running.filter(job => job.scene == name))
  @canceled.extend(out)
  @has_failed[name] = true
  @dispatch()

  emptied = @published.map(cell => cell is :filled(view) and view.source.scene == name)
  for at in 0..8 {
    if emptied[at] { @published[at] = :empty }
  }

  for piece in @cut(name) { @schedule.empty_cells(piece.place, Set.of([copy name])) }
  for other in @scenes.keys() {
    if @has_failed.get(other) != true { @call_back(other, emptied) }
  }
}

fn Night.call_back(edit self, name: Str, emptied: [Bool]) {
  again = @cut(name).filter(piece => {
    [0, 1, 2, 3].any(i => emptied[piece.place.column * 4 + i] and piece.rough[i] is not none)
  })

  for piece in again {
    job = Job { scene: name, place: piece.place }
    @receipts.swap_remove(job)
    if @schedule.may_revive(job) { @failures.swap_remove(job) }
  }

  if @has_failed.swap_remove(name) is none {
    for piece in again {
      @schedule.revive(piece, place => tile_at(@published, place.column))
    }
  } else {
    @schedule.add(name, again, place => tile_at(@published, place.column))
  }
}

// Only the published tiles, the scenes that aren't settled and their receipts outlive the worker.
fn Night.restart(edit self, keeps_receipts: Bool) {
  @schedule = Schedule.new(@helpers)
  @running.clear()
  @canceled.clear()
  @failures.clear()
  @delayed_at.clear()
  if not keeps_receipts { @receipts.clear() }
  for name in @scenes.keys() {
    if not @has_failed.has(name) { @enter(name) }
  }
}

// The helper prints the truth, even outside the footprint, and the worker's own reader reads it.
fn Night.answer(self, job: Job) -> Mask {
  truth = @scenes[job.scene].truth[job.place.column * 4..][..4]
  printed = truth.map(sky => masks.mark_of(sky))
  protocol.read_answer(@schedule.piece(job), concat([printed[..2], "\n", printed[2..]]))
    else panic("it's a mask of the window")
}

type End = answer | crash | put_off

// A canceled helper that's asked to answer does so, as if it had finished just in time. Otherwise
// it stops, or if `pick` is odd, exits with an error as it does so.
fn Night.end(edit self, pick: Int, end: End) {
  if @running.is_empty() { return }
  job = @running.remove(pick % @running.size)
  was_canceled = @canceled.swap_remove(job)
  expect @schedule.dismiss(job) == @withdrawn.has(job.scene)
  if @withdrawn.has(job.scene) { return }
  retry_at = samples.minute(@minute + retry_after)
  outcome: Outcome = match end {
    :answer => :corrected(@answer(job))
    _ if was_canceled and pick % 2 == 0 => :stopped
    :crash => :failed(retry_at)
    :put_off => :try_later(retry_at)
  }

  if end is :crash and not was_canceled { @failures.increment(job) }
  if end is not :answer and not was_canceled { @delayed_at[job] = @minute }
  fate = @schedule.finish(job, outcome)
  expect (fate is :given_up) == (@failures.get(job) == 3)
  if fate is :merged(replaced) {
    if replaced > 0 { @publish(job) }
    @receipts.add(job)
  }
}

fn Night.publish(edit self, job: Job) {
  first = job.place.column * 4
  for i, cell in @schedule.tile(job.place).cells {
    if @published[first + i] is :filled(View { sky: :clear, source: earlier }) {
      expect is_clear_since(cell, @scenes[earlier.scene])
    }

    if cell is :filled(View { sky, source }) {
      scene = @scenes[source.scene]
      expect not @withdrawn.has(source.scene)
      expect scene.rough[first + i] is not none and scene.truth[first + i] == sky
      expect source.captured == time_of(scene.day) and source.revision == scene.revision
    }

    @published[first + i] = cell
  }
}

fn Night.looks_useful(self, job: Job) -> Bool {
  scene = @scenes[job.scene]
  [0, 1, 2, 3].map(i => job.place.column * 4 + i).any(at => match scene.rough[at] {
    some(:clear) => not is_clear_since(@published[at], scene)
    some(:cloudy) => @published[at] is :empty
    none => false
  })
}

fn Night.is_delayed(self, job: Job) -> Bool {
  @delayed_at.get(job) is some(since) and @minute - since < retry_after
}

fn Night.dispatch(edit self) {
  @schedule.advance(samples.minute(@minute))
  review = @schedule.review()
  for job in review.canceled { expect @running.has(job) and @canceled.add(job) }
  for settled in review.settled {
    expect not @has_failed.has(settled.scene) and @running.all(job => job.scene != settled.scene)
    expect settled.has_failed
      == @failures.any((job, count) => job.scene == settled.scene and count == 3)
    @has_failed[settled.scene] = settled.has_failed
  }

  while @schedule.start_next() is some(job) {
    expect not @running.has(job) and not @is_delayed(job)
    @running.push(job)
  }

  expect @running.size <= @helpers
  expect @running.all(job => @canceled.has(job) or @looks_useful(job))
}

fn play(helpers: Helpers, turns: [Turn]) {
  var night = Night { schedule: Schedule.new(helpers), helpers }
  for turn in turns {
    match turn.step {
      :arrive(scene) => night.arrive(scene)
      :answer(pick) => night.end(pick, :answer)
      :crash(pick) => night.end(pick, :crash)
      :put_off(pick) => night.end(pick, :put_off)
      :withdraw(pick) => night.withdraw(pick)
      :tick => night.minute += 1
      :restart(keeps_receipts) => night.restart(keeps_receipts)
    }

    if not turn.is_dispatch_put_off { night.dispatch() }
  }

  night.dispatch()
  loop {
    if night.running.first() is some(job) {
      night.end(0, if night.canceled.has(job) { :crash } else { :answer })
    } else if night.delayed_at.any((job, _) => night.is_delayed(job)) {
      night.minute += 1
    } else {
      break
    }

    night.dispatch()
  }

  expect night.schedule.is_idle() and night.has_failed.size == night.scenes.size
  for at, cell in night.published {
    for name, scene in night.scenes {
      if night.has_failed[name] or scene.rough[at] is none or scene.truth[at] is none { continue }
      expect cell is not :empty
      if scene.rough[at] == :clear and scene.truth[at] == :clear {
        expect is_clear_since(cell, scene)
      }
    }
  }
}

test "every night ends with the freshest clear view of each cell" (
  helpers: Helpers,
  turns: List<Turn>,
) {
  play(helpers, turns)
}

// Short nights seldom get as far as a third failure, or a restart with many fallbacks waiting.
test "so does a long night, in which most rough masks are nearly right" (
  helpers: Helpers,
  seed: u32,
) {
  var rng = random.new(seed), turns = List<Turn>()
  skies: [Sky?] = [:clear, :clear, :clear, :cloudy, none]
  for _ in 0..90 {
    step: Step = match rng.below(30) {
      0..=4 => {
        var scene = Scene {
          day: rng.below(5),
          revision: rng.below(3),
          rough: [none; 8],
          truth: [none; 8],
        }

        for at in 0..8 {
          scene.rough[at] = skies[rng.below(skies.size)]
          scene.truth[at] = if rng.below(5) == 0 {
            skies[rng.below(skies.size)]
          } else {
            scene.rough[at]
          }
        }

        :arrive(scene)
      }
      5..=10 => :answer(u8(rng.below(6)))
      11..=18 => :crash(u8(rng.below(6)))
      19..=20 => :put_off(u8(rng.below(6)))
      21..=27 => :tick
      28 => :withdraw(u8(rng.below(256)))
      else => :restart(rng.below(2) == 0)
    }

    turns.push(Turn { step, is_dispatch_put_off: rng.below(4) == 0 })
  }

  play(helpers, turns)
}
