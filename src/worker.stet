// The event loop. It takes in scenes, keeps the helpers busy, and publishes what they find.
part worker/withdrawing, worker/runners_up

import system
import tasks
import ./backlog { Arrival, Backlog, CellLimit }
import ./contests { Outcome }
import ./folder { Folder }
import ./helpers { Ending, Helpers }
import ./intake { Intake }
import ./layout { Tray }
import ./pieces { Piece, Place }
import ./protocol
import ./scenes { Scene }
import ./schedule { HelperCount, Job, Schedule, Settled }
import ./tiles { Tile }
import ./withdrawals { Withdrawals }

// The inbox is listed and not watched, so that the folder can be on a network disk.
const inbox_interval = 500ms

type Worker {
  home: Folder,
  intake: Intake,
  backlog: Backlog,
  helpers: Helpers,
  schedule: Schedule,
  retry_after: Duration,
  withdrawals: Withdrawals = Withdrawals.new(),
  trouble: Trouble = Trouble {},
}

// How many scenes failed or were rejected, and how many requests named no scene.
pub data Trouble { scenes_set_aside: Size = 0, unknown_scenes: Size = 0 }

pub type Until = canceled | idle

pub data Limits { max_helpers: HelperCount, retry_after: Duration, max_cells: CellLimit }

// However it ends, it stops the helpers first. Their scenes stay in working/ for the next run.
pub fn run(take home: Folder, take pool: Helpers, limits: Limits, until: Until) -> Trouble {
  // The claims on these methods only count if there's no way around them.
  claim never uses Schedule.finish except [Worker.finish]
  claim never uses Folder.publish except [Worker.finish, Worker.empty_tile]
  claim never uses Folder.add_receipt except [Worker.finish]
  claim never uses Schedule.add except [Worker.enter]
  claim never uses Schedule.revive except [Worker.put_back_in_schedule]
  claim never uses Schedule.withdraw except [Worker.stop_scene]
  claim never uses Tile.withdraw except [Worker.empty_tile]
  claim never uses Worker.enter except [Worker.take_up]
  claim never uses Backlog.release except [Worker.take_up, Worker.dispatch, Worker.stop_scene]
  claim never uses Folder.remove_copy except [Worker.line_up]
  claim never uses Helpers.start except [Worker.dispatch]
  claim never uses Schedule.advance except [Worker.dispatch]

  // A review drops fallbacks for good, so there's none after a tile has failed to be published.
  claim before Schedule.review(_) { Worker.finish never failed }

  var worker = Worker {
    home,
    intake: Intake.new(),
    backlog: Backlog.new(limits.max_cells),
    helpers: pool,
    schedule: Schedule.new(limits.max_helpers),
    retry_after: limits.retry_after,
  }

  worker.work(until) catch e {
    worker.helpers.stop_all()

    // Canceling the task also makes its file calls fail, which isn't worth reporting.
    if not tasks.is_canceled() { fail e }
  }

  worker.helpers.stop_all()
  worker.trouble
}

fn Worker.work(edit self, until: Until) {
  @take_requests(@home.begun_withdrawals() + @home.requests())
  for (name, _) in @home.scenes(:working) { @line_up(name) }
  var next_listing = Clock.monotonic()
  while not tasks.is_canceled() {
    // `run`'s claim on reviews rests on this, which the prover takes minutes to find by itself.
    invariant Worker.finish never failed

    var is_caught_up = false
    if Clock.monotonic() >= next_listing {
      @take_requests(@home.requests())
      is_caught_up = @take_arrivals() and @withdrawals.is_empty()
      next_listing = Clock.monotonic() + inbox_interval
    }

    @withdraw_until(next_listing)
    while @backlog.take_next() is some(arrival) {
      @take_up(arrival)
      @helpers.tend()
    }

    @dispatch()
    if until is :idle and is_caught_up and @backlog.is_empty() and @schedule.is_idle() { return }
    next_chore = min(next_listing, @schedule.next_alarm())
    @helpers.wait(if @backlog.has_next() { 0s } else { next_chore - Clock.monotonic() })
    @finish_ended()
  }
}

// Call this between the steps of a long chore. It takes up no scene.
fn Worker.keep_working(edit self) {
  claim if succeeds { Worker.finish never failed }

  @helpers.tend()
  @finish_ended()
  @dispatch()
}

fn Worker.finish_ended(edit self) {
  claim if succeeds { Worker.finish never failed }

  while @helpers.next_ending() is some((job, ending)) {
    if not @schedule.dismiss(job) { @finish(job, ending) }
    @helpers.tend()
  }
}

// Returns false if it left a scene in the inbox for later.
fn Worker.take_arrivals(edit self) -> Bool {
  claim if succeeds { Worker.finish never failed }

  var took_all = true
  for (name, stat) in @home.scenes(:inbox) {
    // A second file of the same name has to wait until the first is settled or withdrawn.
    if @backlog.has(name) or @withdrawals.has(name) or @schedule.has_abandoned(name) {
      took_all = false
      continue
    }

    // The work goes on during a batch. No scene is taken up, since a newer one may be yet to come.
    @keep_working()

    if not @intake.is_ready(@home, name, stat) {
      took_all = false
    } else if @home.has(:working, name) {
      // Someone else has put one there, which the next start will take up.
      @reject(name, :inbox, intake.name_is_taken)
    } else if @home.move_and_drop_receipts(name, :inbox, :working) {
      @line_up(name)
    }
  }

  took_all
}

// Deals with a file in working/, which has just arrived or was left by an earlier run.
fn Worker.line_up(edit self, name: Str) {
  // A scene's file is only removed once it has been found to be a copy of one in done/.
  claim before Folder.remove_copy(_, removed) {
    removed == name and last Folder.has_done(_, compared, _) returned true and compared == name
  }

  match intake.judge(@home, name, @backlog.max_cells) {
    :accept(_, arrival) => @backlog.add(arrival)
    :repeat => {
      @home.remove_copy(name)
      Log.line("{name}: already done")
    }
    :reject(reason) => @reject(name, :working, reason)
  }
}

// Reads a scene again, now that the backlog has given it room. If its file has changed or gone
// meanwhile, it has to line up afresh.
fn Worker.take_up(edit self, arrival: Arrival) {
  proved require @backlog.counts.get(arrival.name) == arrival.cells

  // A scene's pieces only enter the schedule if their tiles fit in the room that it was given.
  claim before Worker.enter(worker, entered, cut) {
    worker.backlog.counts.get(entered) is some(cells)
      and cut.size * worker.home.tile_size * worker.home.tile_size <= cells
  }

  // It keeps that room if they do, and no other scene's is freed.
  claim Worker.enter never called or Backlog.release never called
  claim before Backlog.release(_, released) { released == arrival.name }

  name = arrival.name
  if intake.judge(@home, name, @backlog.max_cells) is :accept(scene, found) and found == arrival {
    only_tiles = @home.read_recall(name)
    var cut = List<Piece>()
    for piece in scene.cut(name, @home.tile_size) {
      if only_tiles is some(places) and not places.has(piece.place) { continue }
      if not @home.has_receipt(name, piece.place) { cut.push(piece) }
    }

    @enter(name, cut)
  } else {
    @backlog.release(name)
    @line_up(name)
  }
}

fn Worker.enter(edit self, name: Str, take cut: List<Piece>) {
  // A tile that the schedule takes up is the one that was published for its place.
  claim every place: Place {
    @schedule.shown(place) == (old @schedule).shown(place)
      or any Folder.load_tile(_, loaded) returned tile {
        loaded == place and tile.cells == @schedule.shown(place)
      }
  }

  @schedule.add(name, cut, place => @home.load_tile(place))
}

fn Worker.reject(edit self, name: Str, from: Tray, reason: Str) {
  if @home.move_and_drop_receipts(name, from, :rejected) {
    @trouble.scenes_set_aside += 1
    Log.line("{name}: rejected: {system.unquoted_line(reason)}")
  }
}

fn Worker.dispatch(edit self) {
  // Each helper is started for a job of its own that the schedule has handed out.
  claim before Helpers.start(_, job, _, _) {
    last Schedule.start_next returned next
      and next == job
      and Helpers.start.calls.size < Schedule.start_next.calls.size
  }

  // The helper is given that job's own piece and file.
  claim before Helpers.start(_, job, given, file) {
    last Schedule.piece(_, asked) returned piece
      and asked == job
      and piece == given
      and last Folder.scene_file(_, tray, scene) returned named
      and named == file
      and tray is :working
      and scene == job.scene
  }

  // A scene is only moved to done/ or failed/ here once it's settled.
  claim before Folder.move(_, scene, _, to) {
    last Schedule.review returned found
      and found.settled.has(Settled { scene, has_failed: to is :failed })
  }

  // It keeps its room until then.
  claim before Backlog.release(_, scene) {
    last Folder.move(_, moved, _, _) returned _ and moved == scene
  }

  // The schedule's time is never ahead of the clock, which would cut a delay short.
  claim before Schedule.advance(_, now) { last Clock.monotonic returned time and time == now }

  @schedule.advance(Clock.monotonic())
  review = @schedule.review()
  for job in review.canceled {
    @helpers.stop(job)
    log(job, "overtaken")
  }

  while @schedule.start_next() is some(job) {
    @helpers.start(job, @schedule.piece(job), @home.scene_file(:working, job.scene))
    log(job, "started")
    @helpers.tend()
  }

  for settled in review.settled {
    if settled.has_failed { @trouble.scenes_set_aside += 1 }
    tray: Tray = if settled.has_failed { :failed } else { :done }
    if @home.move_and_drop_receipts(settled.scene, :working, tray) {
      Log.line("{settled.scene}: {tray.name}")
    }

    @backlog.release(settled.scene)
    @helpers.tend()
  }
}

fn Worker.finish(edit self, job: Job, ending: Ending) {
  // What's published is never worse than the tile that it replaces, and no change goes unpublished.
  claim before Folder.publish(_, place, tile) {
    place == job.place and tiles.never_worse((old @schedule).shown(place), tile.cells)
  }

  claim if succeeds and @schedule.shown(job.place) != (old @schedule).shown(job.place) {
    last Folder.publish(_, _, tile) returned _ and tile.cells == @schedule.shown(job.place)
  }

  // A restart skips a piece that has a receipt, so that has to come after the tile.
  claim before Folder.add_receipt(_, scene, place) {
    scene == job.scene
      and place == job.place
      and last Schedule.finish returned fate
      and fate is :merged(replaced)
      and (replaced == 0 or Folder.publish returned _)
  }

  // The schedule is told just how the helper ended, and so how long any delay is.
  claim before Schedule.finish(_, ended, told) {
    ended == job and last Worker.outcome_of returned found and found == told
  }

  outcome = @outcome_of(job, ending)
  match @schedule.finish(job, outcome) {
    :merged(replaced) => {
      if replaced > 0 { @home.publish(job.place, @schedule.tile(job.place)) }
      @home.add_receipt(job.scene, job.place)
      log(job, "replaced {replaced.with_noun("cell", "cells")}")
    }
    :delayed => log(job, "waits {@retry_after} for its next try")
    :given_up => log(job, "given up")
    :kept => {}
  }
}

fn Worker.outcome_of(self, job: Job, ending: Ending) -> Outcome {
  // An answer is only ever what a helper that succeeded has printed.
  claim if result is :corrected(found) {
    ending is :printed(output)
      and last protocol.read_answer(_, read_from) returned answer
      and read_from == output
      and answer == found
  }

  // A delay is the whole of --retry-after, counted from when the helper is known to have ended.
  claim if result is :failed(retry_at) | :try_later(retry_at) {
    last Clock.monotonic returned now and retry_at == now + @retry_after
  }

  claim (result is :try_later(_)) == (ending is :try_later)

  match ending {
    :printed(output) => {
      if protocol.read_answer(@schedule.piece(job), output) is some(found) {
        return :corrected(found)
      }

      log(job, "the helper failed: it didn't print a mask of the window")
    }
    :failed(reason) => log(job, "the helper failed: {reason}")
    :try_later => {
      log(job, "the helper said to try later")
      return :try_later(Clock.monotonic() + @retry_after)
    }
    :stopped => return :stopped
  }

  :failed(Clock.monotonic() + @retry_after)
}

fn log(job: Job, news: Str) {
  Log.line("{job.scene} on tile {job.place.name()}: {system.unquoted_line(news)}")
}
