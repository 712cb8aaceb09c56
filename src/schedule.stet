// Shares the helpers among all the tiles. It knows nothing about processes or files.
//
// Add scenes, report finished jobs and advance the time, then call `review`, and then `start_next`
// until it returns none. A tile is only held here while it has pieces.
import ./cells { Cell }
import ./choices { Offer }
import ./contests { Contest, Entrant, Fate, Outcome }
import ./pieces { Piece, Place }
import ./tiles { Tile }

pub type HelperCount = Int where it >= 1

// Names a piece.
pub data Job { scene: Text, place: Place }

pub fn job_of(piece: Piece) -> Job { Job { scene: piece.source.scene, place: piece.place } }

// A scene that has no pieces left. `has_failed` is true if one of them was given up.
pub data Settled { scene: Text, has_failed: Bool }

pub data Review { canceled: List<Job>, settled: List<Settled> }

type Progress { pieces_left: Size, given_up: Set<Place> = Set() }

pub type Schedule {
  max_helpers: HelperCount,
  // The jobs whose helpers haven't exited, even if they've been canceled.
  busy: Set<Job> = Set(),
  // The same, for scenes that have been withdrawn. These have no pieces.
  abandoned: Set<Job> = Set(),
  contests: Map<Place, Contest> = Map(),
  // The best offer of each contest that has one. It's out of date for a place that's in `changed`.
  offers: Map<Place, Offer> = Map(),
  // When to review each contest that has a delayed piece.
  alarms: Map<Place, MonotonicTime> = Map(),
  // The delays of pieces that were dropped as beaten, in case a withdrawal brings them back.
  dropped_delays: Map<Job, MonotonicTime> = Map(),
  pub readonly now: MonotonicTime = MonotonicTime.distant_past(),
  changed: Set<Place> = Set(),
  scenes: Map<Text, Progress> = Map(),
  settled: List<Settled> = [],
}
  claim @busy.size + @abandoned.size <= @max_helpers
  claim is_out_if_busy(@busy, @contests)

  // A stored offer still holds, unless its tile is due for a review.
  claim every place, offer in @offers {
    @changed.has(place)
      or (@contests.has(place) and choices.is_worth_starting(@contests[place], offer.scene, @now))
  }

  // No tile is forgotten. Each is due for a review, has an offer, or waits for a helper to exit or
  // a delay to end.
  claim every place, contest in @contests {
    @changed.has(place)
      or @offers.has(place)
      or choices.has_helper(contest)
      or choices.has_delay(contest, @now)
  }

  // No delay is overslept.
  claim every place, contest in @contests {
    @changed.has(place) or every _, entrant in contest.entrants {
      entrant.retry_at <= @now or (@alarms.get(place) is some(alarm) and alarm <= entrant.retry_at)
    }
  }

  // A scene is only counted as settled once none of its pieces is held.
  claim every scene: Text { pieces_held(@contests, scene) <= pieces_left(@scenes, scene) }
  claim every settled in @settled { @scenes.get(settled.scene)?.pieces_left == 0 }

  // Only an answer or a withdrawal changes a tile. Until then, a piece that may be needed is kept.
  claim every method except [finish, withdraw, abandon, empty_cells] {
    loses_nothing((old self).contests, @contests)
  }

  // No delay is cut short, even if its piece is dropped and a withdrawal brings it back.
  claim every method except [finish, withdraw, abandon] { keeps_delays(old self, self) }

spec fn Schedule.waits_until(self, job: Job) -> MonotonicTime {
  @entrant(job)?.retry_at else delay_of(@dropped_delays, job)
}

spec fn keeps_delays(was: Schedule, now: Schedule) -> Bool {
  every job: Job { was.waits_until(job) <= max(now.now, now.waits_until(job)) }
}

spec fn pieces_held(held: Map<Place, Contest>, scene: Str) -> Int {
  held.values().count(contest => contest.entrants.has(scene))
}

spec fn pieces_left(scenes: Map<Text, Progress>, scene: Str) -> Int {
  scenes.get(scene)?.pieces_left else 0
}

// The busy jobs are exactly the pieces that aren't waiting.
spec fn is_out_if_busy(busy: Set<Job>, held: Map<Place, Contest>) -> Bool {
  every job: Job {
    busy.has(job)
      == (held.has(job.place)
        and held[job.place].entrants.get(job.scene) is some(entrant)
        and entrant.stage is not :waiting)
  }
}

// Each tile is as it was, with all the pieces that it hasn't beaten. It's only let go if there are
// none of those.
spec fn loses_nothing(was: Map<Place, Contest>, now: Map<Place, Contest>) -> Bool {
  every place, contest in was {
    (not now.has(place) or now[place].tile == contest.tile)
      and every scene, entrant in contest.entrants {
        contests.is_beaten(entrant.piece, contest.tile.cells)
          or (now.has(place) and contests.is_kept(entrant, now[place].entrants.get(scene)))
      }
  }
}

// The piece that a job names, with its stage, its count of failures and its delay.
pub spec fn Schedule.entrant(self, job: Job) -> Entrant? {
  (try @contests.get(job.place)).entrants.get(job.scene)
}

// The cells of a tile, or none at all if it isn't held.
pub spec fn Schedule.shown(self, place: Place) -> [Cell] {
  if @contests.get(place) is some(contest) { contest.tile.cells } else { [] }
}

pub fn Schedule.new(max_helpers: HelperCount) -> Schedule { Schedule { max_helpers } }

pub fn Schedule.is_idle(self) -> Bool { @contests.is_empty() and @abandoned.is_empty() }
pub fn Schedule.pieces_left(self, scene: Str) -> Size { @scenes.get(scene)?.pieces_left else 0 }
pub fn Schedule.tile(self, place: Place) -> read Tile { @contests[place].tile }

pub fn Schedule.piece(self, job: Job) -> read Piece {
  @contests[job.place].entrants[job.scene].piece
}

// Adds all the pieces of a new scene. `load` gives the published tile for a place.
pub fn Schedule.add<E>(
  edit self,
  scene: Str,
  take cut: List<Piece>,
  load: fn(Place) -> Tile fails E,
) {
  require not @scenes.has(scene), cut.all(piece => piece.source.scene == scene)

  // Every piece is taken in.
  claim if succeeds {
    every piece in old cut { @entrant(Job { scene, place: piece.place })?.piece == piece }
  }

  @scenes[scene] = Progress { pieces_left: cut.size }
  if cut.is_empty() { @settled.push(Settled { scene, has_failed: false }) }
  for at, piece in take cut {
    invariant every name: Text {
      pieces_held(@contests, name) <= if name == scene { at } else { pieces_left(@scenes, name) }
    }

    invariant every added in (old cut)[..at] {
      @entrant(Job { scene, place: added.place })?.piece == added
    }

    invariant every job: Job { @waits_until(job) == (old self).waits_until(job) }
    invariant every held, contest in old @contests {
      @contests.has(held)
        and @contests[held].tile == contest.tile
        and every name, entrant in contest.entrants {
          @contests[held].entrants.get(name) == entrant
        }
    }

    place = piece.place
    if not @contests.has(place) { @contests[place] = Contest.new(load(place)) }
    @contests[place].add(piece, delay_of(@dropped_delays, Job { scene, place }))
    @changed.add(place)
  }
}

// Lets a piece of a scene that isn't settled compete again, unless it still does or was given up.
pub fn Schedule.revive<E>(edit self, take piece: Piece, load: fn(Place) -> Tile fails E) {
  require @pieces_left(piece.source.scene) > 0

  claim if succeeds and (old self).may_revive(job_of(old piece)) {
    @entrant(job_of(old piece))?.piece == old piece
  }

  job = job_of(piece)
  if not @may_revive(job) { return }
  if not @contests.has(job.place) { @contests[job.place] = Contest.new(load(job.place)) }
  @contests[job.place].add(piece, delay_of(@dropped_delays, job))
  @scenes[job.scene].pieces_left += 1
  @changed.add(job.place)
}

// Whether the job's piece has left the schedule, and not because it was given up.
pub fn Schedule.may_revive(self, job: Job) -> Bool {
  is_held = @contests.get(job.place) is some(contest) and contest.entrants.has(job.scene)
  is_given_up = @scenes.get(job.scene) is some(progress) and progress.given_up.has(job.place)
  not is_held and not is_given_up
}

fn delay_of(delays: Map<Job, MonotonicTime>, job: Job) -> MonotonicTime {
  delays.get(job) else MonotonicTime.distant_past()
}

// Records that a job's helper has exited. If that changed the tile, publish it before the next
// review, which drops the fallbacks that it has beaten.
pub fn Schedule.finish(edit self, job: Job, outcome: Outcome) -> Fate {
  require @busy.has(job)
  proved require if outcome is :corrected(found) {
    @entrant(job) is some(entrant) and pieces.is_in_footprint(found, entrant.piece)
  }

  claim @contests.has(job.place)
    and tiles.never_worse((old self).shown(job.place), @shown(job.place))
  claim result.has_changed_tile() == (@shown(job.place) != (old self).shown(job.place))
  claim (old self).entrant(job) is some(entrant)
    and entrant.piece.source.scene == job.scene
    and contests.is_only_changed_by(entrant.piece, (old self).shown(job.place), @shown(job.place))
    and contests.is_due(entrant, outcome, result, @entrant(job))

  // Only a failure can mark a scene for failed/.
  claim outcome is :failed(_)
    or every scene, progress in @scenes { (old @scenes).get(scene)?.given_up == progress.given_up }

  // Only an answer changes the tile, and it's merged in just as it was given.
  claim outcome is :corrected(_) or @shown(job.place) == (old self).shown(job.place)
  claim if outcome is :corrected(found) and (old self).entrant(job) is some(entrant) {
    every i, cell in (old self).shown(job.place) {
      @shown(job.place)[i] == cell.merged(found[i], entrant.piece.source)
    }
  }

  // Every other piece and tile is left alone.
  claim every other: Job { other == job or @entrant(other) == (old self).entrant(other) }
  claim every place: Place {
    place == job.place or @contests.get(place)?.tile == (old @contests).get(place)?.tile
  }

  @busy.swap_remove(job)
  @changed.add(job.place)
  fate = @contests[job.place].finish(job.scene, outcome)
  if fate is :given_up { @scenes[job.scene].given_up.add(job.place) }
  if fate.is_final() { @count_off_piece(job.scene) }
  fate
}

// Drops all of a scene's pieces, so that it's never settled. Returns its jobs that are out, whose
// helpers have to be stopped, and then reported to `dismiss` and not to `finish`.
pub fn Schedule.withdraw(edit self, scene: Str) -> List<Job> {
  // With no piece and no busy job, it can't fill another cell, however late a helper answers.
  claim every place: Place {
    @entrant(Job { scene, place }) is none and not @busy.has(Job { scene, place })
  }

  // Every other piece, and every tile, is left alone.
  claim every job: Job {
    job.scene == scene or @entrant(job) == (old self).entrant(job)
  }

  claim every place: Place { @shown(place) == (old self).shown(place) }

  var out = List<Job>()
  if not @scenes.has(scene) { return out }
  places = @contests.keys()
  for at, place in places {
    invariant every done in places[..at] { @entrant(Job { scene, place: done }) is none }
    invariant every held: Place { @contests.get(held)?.tile == (old @contests).get(held)?.tile }
    invariant every job: Job {
      job.scene == scene or @entrant(job) == (old self).entrant(job)
    }

    job = Job { scene, place }
    if @abandon(job) { out.push(job) }
  }

  @settled.retain(settled => settled.scene != scene)
  @scenes.swap_remove(scene)
  out
}

// Drops a job's piece, if it has one, and returns whether its helper is out.
fn Schedule.abandon(edit self, job: Job) -> Bool {
  require @contests.has(job.place)
  claim @entrant(job) is none
  claim every other: Job { other == job or @entrant(other) == (old self).entrant(other) }
  claim every held: Place { @contests.get(held)?.tile == (old @contests).get(held)?.tile }

  if not @contests[job.place].entrants.has(job.scene) { return false }
  @contests[job.place].drop_withdrawn(job.scene)
  @changed.add(job.place)
  is_out = @busy.swap_remove(job)
  if is_out { @abandoned.add(job) }
  is_out
}

// Forgets a withdrawn scene's job, whose helper has exited. Returns false for any other job.
pub fn Schedule.dismiss(edit self, job: Job) -> Bool { @abandoned.swap_remove(job) }

// Whether a helper is still out for a scene that was withdrawn.
pub fn Schedule.has_abandoned(self, scene: Str) -> Bool {
  @abandoned.any(job => job.scene == scene)
}

// Empties the cells that name withdrawn scenes, if the tile is held here.
pub fn Schedule.empty_cells(edit self, place: Place, withdrawn: Set<Text>) {
  claim tiles.is_withdrawn_from(withdrawn, (old self).shown(place), @shown(place))

  // Every piece, and every other tile, is left alone.
  claim every job: Job { @entrant(job) == (old self).entrant(job) }
  claim every other: Place { other == place or @shown(other) == (old self).shown(other) }

  if not @contests.has(place) { return }
  @contests[place].empty_cells(withdrawn)
  @changed.add(place)
}

// When a delay will next end, as of the last review.
pub fn Schedule.next_alarm(self) -> MonotonicTime {
  var soonest = MonotonicTime.distant_future()
  for _, alarm in @alarms { soonest = min(soonest, alarm) }
  soonest
}

// Tells the schedule the time. The end of a delay is news for its tile.
pub fn Schedule.advance(edit self, now: MonotonicTime) {
  require now >= @now
  claim @now == now

  @changed.extend(@alarms.filter_map((place, alarm) => if alarm <= now {
    some(place)
  } else {
    none
  }))

  @dropped_delays.retain((_, retry_at) => retry_at > now)
  @now = now
}

// Looks again at each tile that has had news.
pub fn Schedule.review(edit self) -> Review {
  // A scene's file leaves working/ when it's reported here, so none of its pieces may be left.
  claim every settled in result.settled {
    every _, contest in @contests { not contest.entrants.has(settled.scene) }
  }

  var canceled = List<Job>()
  for place in @changed.keys() {
    invariant loses_nothing(old @contests, @contests) and keeps_delays(old self, self)
    invariant every held, _ in @contests { (old @contests).has(held) }

    for scene in @review_tile(place) { canceled.push(Job { scene, place }) }
  }

  for settled in @settled { @scenes.swap_remove(settled.scene) }
  Review { canceled, settled: replace(edit @settled, []) }
}

// Returns the scenes whose pieces it canceled.
fn Schedule.review_tile(edit self, place: Place) -> List<Text> {
  claim every held, _ in @contests { (old @contests).has(held) }

  edit contest = @contests[place]
  save_delays(edit @dropped_delays, place, contest, @now)
  beaten = contest.drop_beaten()
  overtaken = cancel_overtaken(edit contest)
  update_offer(edit @offers, place, contest, @now)
  update_alarm(edit @alarms, place, contest, @now)
  if contest.entrants.is_empty() { @contests.swap_remove(place) }
  @changed.swap_remove(place)
  @count_off_pieces(beaten)
  overtaken
}

// Remembers the delay of each piece that's about to be dropped.
fn save_delays(
  edit delays: Map<Job, MonotonicTime>,
  place: Place,
  contest: Contest,
  now: MonotonicTime,
) {
  claim every job: Job {
    delays.get(job) == (delay_if_dropped(job, place, contest, now) else (old delays).get(job))
  }

  for scene, entrant in contest.entrants {
    invariant every job: Job {
      delays.get(job)
        == if _rest.has(job.scene) {
          (old delays).get(job)
        } else {
          delay_if_dropped(job, place, contest, now) else (old delays).get(job)
        }
    }

    if entrant.retry_at > now and not contests.would_improve(entrant.piece, contest.tile.cells) {
      delays[Job { scene, place }] = entrant.retry_at
    }
  }
}

spec fn delay_if_dropped(
  job: Job,
  place: Place,
  contest: Contest,
  now: MonotonicTime,
) -> MonotonicTime? {
  entrant = try contest.entrants.get(job.scene)
  is_dropped = job.place == place and contests.is_beaten(entrant.piece, contest.tile.cells)
  if is_dropped and entrant.retry_at > now { entrant.retry_at } else { none }
}

fn cancel_overtaken(edit contest: Contest) -> List<Text> {
  claim only_cancels(old contest, contest)

  overtaken = choices.overtaken(contest)
  for scene in overtaken {
    invariant only_cancels(old contest, contest)

    contest.cancel(scene)
  }

  overtaken
}

spec fn only_cancels(was: Contest, now: Contest) -> Bool {
  now.tile == was.tile and every scene: Text {
    match was.entrants.get(scene) {
      none => not now.entrants.has(scene)
      some(entrant) => contests.is_kept(entrant, now.entrants.get(scene))
        and (now.entrants[scene].stage is :waiting) == (entrant.stage is :waiting)
    }
  }
}

// Returns the most valuable job on any tile, if a helper is free to take it.
pub fn Schedule.start_next(edit self) -> Job? {
  require @changed.is_empty()

  claim if result is some(job) {
    (old @busy).size + @abandoned.size < @max_helpers and @busy.has(job)
  }

  claim every job in old @busy { @busy.has(job) }

  // The job has no helper yet, has sat out any delay, and would improve its tile as that is now.
  claim if result is some(job) {
    not (old @busy).has(job)
      and @entrant(job) is some(entrant)
      and entrant.retry_at <= @now
      and not contests.is_beaten(entrant.piece, @shown(job.place))
  }

  // The work never stalls. Some helper is out, unless every tile that's left has a delay to sit
  // out.
  claim @busy.size + @abandoned.size > 0
    or every _, contest in @contests { choices.has_delay(contest, @now) }

  if @busy.size + @abandoned.size >= @max_helpers { return none }
  prove every place, contest in @contests {
    every scene, entrant in contest.entrants {
      entrant.stage is :waiting or @busy.has(Job { scene, place })
    }
  }

  job = try @best_job()
  @busy.add(job)
  @contests[job.place].start(job.scene)
  update_offer(edit @offers, job.place, @contests[job.place], @now)
  job
}

fn Schedule.best_job(self) -> Job? {
  claim if result is some(job) {
    @offers.get(job.place)?.scene == job.scene
  } else {
    @offers.is_empty()
  }

  var best: Place? = none, greatest: read Offer? = none
  for place, offer in @offers {
    if greatest is some(rival) and rival >= offer { continue }
    best = place
    greatest = offer
  }

  Job { scene: (try greatest).scene, place: try best }
}

fn update_offer(
  edit offers: Map<Place, Offer>,
  place: Place,
  contest: Contest,
  now: MonotonicTime,
) {
  match choices.best_offer(contest, now) {
    some(offer) => offers[place] = offer
    none => offers.swap_remove(place)
  }
}

fn update_alarm(
  edit alarms: Map<Place, MonotonicTime>,
  place: Place,
  contest: Contest,
  now: MonotonicTime,
) {
  match contest.next_retry(now) {
    some(alarm) => alarms[place] = alarm
    none => alarms.swap_remove(place)
  }
}

fn Schedule.count_off_pieces(edit self, scenes: [Text]) {
  proved require every i, scene in scenes { not scenes[i + 1..].has(scene) }
  proved require every scene in scenes {
    pieces_held(@contests, scene) < pieces_left(@scenes, scene)
  }

  for at, scene in scenes {
    invariant every name in scenes[at..] {
      pieces_held(@contests, name) < pieces_left(@scenes, name)
    }

    @count_off_piece(scene)
  }
}

fn Schedule.count_off_piece(edit self, scene: Str) {
  proved require pieces_held(@contests, scene) < pieces_left(@scenes, scene)

  edit progress = @scenes[scene]
  progress.pieces_left -= 1
  if progress.pieces_left == 0 {
    @settled.push(Settled { scene, has_failed: not progress.given_up.is_empty() })
  }
}
