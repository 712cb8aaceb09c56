// Carries out the requests in withdraw/, a file at a time, between the worker's other chores.
//
// The scene is stopped first, so that it can't fill another cell. Then a sweep of tiles/ empties
// its cells, a search of working/ and done/ brings back its runners-up (see runners_up.stet), and
// the request is closed. After a crash, each of those is simply done again.
part of worker

fn Worker.take_requests(edit self, names: [Text]) {
  claim if succeeds { Worker.finish never failed }

  var fresh = List<Text>()
  for name in names {
    if @withdrawals.has(name) { continue }
    @stop_scene(name)
    @withdrawals.open(name)
    fresh.push(name)
    @helpers.tend()
  }

  // The work only goes on once they're all stopped, or one could start as another's fallback.
  for name in fresh {
    @home.begin_withdrawal(name)
    for tray in [Tray.working, :done, :failed] {
      if @home.has(tray, name) and @home.move_and_drop_receipts(name, tray, :withdrawn) {
        @withdrawals.count_moved_file(name)
      }
    }

    @keep_working()
  }

  @withdrawals.queue_for_sweep(fresh)
}

fn Worker.stop_scene(edit self, name: Str) {
  // No other scene's room is freed, and this one's pieces go with its room.
  claim every other, cells in (old @backlog).counts {
    other == name or @backlog.counts.get(other) == cells
  }

  claim every place: Place { @schedule.entrant(Job { scene: name, place }) is none }

  for job in @schedule.withdraw(name) {
    @helpers.stop(job)
    log(job, "canceled")
  }

  @backlog.withdraw(name)
}

fn Worker.withdraw_until(edit self, deadline: MonotonicTime) {
  claim if succeeds { Worker.finish never failed }

  while not @withdrawals.is_empty() and Clock.monotonic() < deadline and not tasks.is_canceled() {
    @keep_working()
    match @withdrawals.next_step() {
      :begin_sweep => @withdrawals.begin_sweep(@home)
      :sweep_tile(place) => @empty_tile(place)
      :end_sweep => @withdrawals.end_sweep()
      :begin_search => @withdrawals.begin_search(@home, @backlog)
      :search_scene(name) => @bring_back_if_runner_up(name)
      :end_search => {
        // A runner-up may have been asked for along with the scene, but just too late for that
        // listing. It has to be stopped before it joins the line.
        @take_requests(@home.requests())
        @end_search()
      }
    }
  }
}

fn Worker.empty_tile(edit self, place: Place) {
  // What's published is the tile as it was, less just the cells of the withdrawn scenes.
  claim before Folder.publish(_, at, published) {
    at == place
      and last Folder.load_tile(_, loaded) returned was
      and loaded == place
      and tiles.is_withdrawn_from((old @withdrawals).sweep.scenes, was.cells, published.cells)
  }

  // A cell is only emptied once that's on record, or a crash could lose its runners-up.
  claim before Folder.publish(_, _, published) {
    last Folder.load_tile returned was and every i, cell in was.cells {
      published.cells.get(i) == cell
        or any Folder.record_loss(_, _, at, marks) returned _ {
          at == place and marks.get(i) == true
        }
    }
  }

  // It's only left as it is if it names none of them.
  claim if succeeds {
    Folder.publish returned _
      or (last Folder.load_tile(_, loaded) returned was
        and loaded == place
        and tiles.is_withdrawn_from(@withdrawals.sweep.scenes, was.cells, was.cells))
  }

  // Those cells are gone from the schedule's copy too, so a later answer can't publish them again.
  claim if succeeds and Folder.publish called {
    tiles.is_withdrawn_from(
      @withdrawals.sweep.scenes,
      (old @schedule).shown(place),
      @schedule.shown(place),
    )
  }

  var tile = @home.load_tile(place)
  named = tile.scenes_among(@withdrawals.sweep.scenes)
  if named.is_empty() { return }
  for name in named {
    invariant every i, cell in tile.cells {
      if cell is :filled(view)
          and named.has(view.source.scene)
          and not _rest.has(view.source.scene) {
        any Folder.record_loss(_, _, at, marks) returned _ { at == place and marks.get(i) == true }
      }
    }

    emptied = tile.cells_of(name)
    @home.record_loss(name, place, emptied)
    @withdrawals.count_tile(name, emptied.count(is_emptied => is_emptied))
    @helpers.tend()
  }

  tile.withdraw(@withdrawals.sweep.scenes)
  @home.publish(place, tile)
  @schedule.empty_cells(place, @withdrawals.sweep.scenes)
}

fn Worker.end_search(edit self) {
  claim if succeeds { Worker.finish never failed }

  @backlog.admit_held()
  for name in @withdrawals.end_search() { @close_request(name) }
}

fn Worker.close_request(edit self, name: Str) {
  tally = @withdrawals.close(name)

  // An earlier run may have emptied its cells, so this goes by the record and not by the tally.
  is_known = not @home.losses(name).is_empty() or Tray.all.any(tray => @home.has(tray, name))
  was_withdrawn = @home.is_withdrawn(name)
  @home.close_withdrawal(name)
  if was_withdrawn and tally.cells == 0 and not tally.has_moved_file {
    Log.line("{name}: already withdrawn")
  } else if is_known {
    emptied = "{tally.cells.with_noun("cell", "cells")} in {tally.tiles.with_noun("tile", "tiles")}"
    Log.line("{name}: withdrawn from {system.unquoted_line(emptied)}")
  } else {
    @trouble.unknown_scenes += 1
    Log.line("{name}: unknown scene, but its name is now barred")
  }

  @keep_working()
}
