// The event loop. It takes in scenes, keeps the helpers busy, and publishes what they find.
import io
import system
import tasks
import ./contests { Outcome }
import ./folder { Folder, Tray }
import ./helpers { Ending, Helpers }
import ./protocol
import ./scenes
import ./schedule { Job, Schedule }

type Worker { home: Folder, helpers: Helpers, schedule: Schedule }

// Works until every scene in the inbox is settled.
pub fn run(take home: Folder, take pool: Helpers, max_helpers: Size) {
  var worker = Worker { home, helpers: pool, schedule: Schedule.new(max_helpers) }
  worker.work() catch e {
    worker.helpers.stop_all()
    fail e
  }
}

fn Worker.work(edit self) {
  @take_arrivals()
  while not tasks.is_canceled() {
    @dispatch()
    if @schedule.is_idle() { return }
    @helpers.wait(forever)
    while @helpers.next_ending() is some((job, ending)) { @finish(job, ending) }
  }
}

fn Worker.take_arrivals(edit self) {
  for (name, _) in @home.scenes(:inbox) {
    scene = scenes.parse(io.read(@home.scene_file(:inbox, name)))
    @home.move(name, :inbox, :working)
    @schedule.add(name, scene.cut(name, @home.tile_size), place => @home.load_tile(place))
  }
}

fn Worker.dispatch(edit self) {
  review = @schedule.review()
  for job in review.canceled {
    @helpers.stop(job)
    log(job, "overtaken")
  }

  while @schedule.start_next() is some(job) {
    @helpers.start(job, @schedule.piece(job), @home.scene_file(:working, job.scene))
    log(job, "started")
  }

  for settled in review.settled {
    tray: Tray = if settled.has_failed { :failed } else { :done }
    @home.move(settled.scene, :working, tray)
    Log.line("{settled.scene}: {tray.name}")
  }
}

fn Worker.finish(edit self, job: Job, ending: Ending) {
  outcome = @outcome_of(job, ending)
  match @schedule.finish(job, outcome) {
    :merged(replaced) => {
      if replaced > 0 { @home.publish(job.place, @schedule.tile(job.place)) }
      log(job, "replaced {replaced.with_noun("cell", "cells")}")
    }
    :given_up => log(job, "given up")
    :kept => {}
  }
}

fn Worker.outcome_of(self, job: Job, ending: Ending) -> Outcome {
  match ending {
    :printed(output) => {
      if protocol.read_answer(@schedule.piece(job), output) is some(found) {
        return :corrected(found)
      }

      log(job, "the helper failed: it didn't print a mask of the window")
    }
    :failed(reason) => log(job, "the helper failed: {reason}")
    :stopped => return :stopped
  }

  :failed
}

fn log(job: Job, news: Str) {
  Log.line("{job.scene} on tile {job.place.name()}: {system.unquoted_line(news)}")
}
