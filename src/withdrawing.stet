// Carries out the requests in withdraw/, a file at a time, between the worker's other chores.
//
// The scene is stopped first, so that it can't fill another cell. Then a sweep of tiles/ empties
// its cells, and the request is closed. After a crash, each of those is simply done again.
part of worker

// What this run has emptied for one request.
data Tally { cells: Size = 0, tiles: Size = 0 }

fn Worker.take_requests(edit self, names: [Text]) {
  var fresh = List<Text>()
  for name in names {
    if @withdrawals.has(name) { continue }
    if @home.is_withdrawn(name) {
      @home.remove_request(name)
      Log.line("{name}: already withdrawn")
    } else {
      @stop_scene(name)
      @withdrawals[name] = Tally {}
      fresh.push(name)
    }

    @helpers.tend()
  }

  // The work only goes on once they're all stopped, or one could start as another's fallback.
  for name in fresh {
    @home.begin_withdrawal(name)
    for tray in [Tray.working, :done, :failed] {
      if @home.has(tray, name) { _ = @home.move(name, tray, :withdrawn) }
    }

    @keep_working()
  }

  @sweep.join(fresh)
}

fn Worker.stop_scene(edit self, name: Str) {
  for job in @schedule.withdraw(name) {
    @helpers.stop(job)
    log(job, "canceled")
  }

  @backlog.withdraw(name)
}

fn Worker.withdraw_until(edit self, deadline: MonotonicTime) {
  while not @withdrawals.is_empty() and Clock.monotonic() < deadline and not tasks.is_canceled() {
    @keep_working()
    @sweep_next()
  }
}

fn Worker.sweep_next(edit self) {
  if not @sweep.has_begun() { @sweep.begin(_ => @home.tile_places()) }
  match @sweep.next() {
    some(place) => @empty_tile(place)
    none => for name in @sweep.end() { @close_request(name) }
  }
}

fn Worker.empty_tile(edit self, place: Place) {
  var tile = @home.load_tile(place)
  named = tile.scenes_among(@sweep.scenes)
  if named.is_empty() { return }
  for name in named {
    emptied = tile.cells_of(name)
    @home.record_loss(name, place, emptied)
    edit tally = @withdrawals[name]
    tally.cells += emptied.count(is_emptied => is_emptied)
    tally.tiles += 1
    @helpers.tend()
  }

  tile.withdraw(@sweep.scenes)
  @home.publish(place, tile)
  @schedule.empty_cells(place, @sweep.scenes)
}

fn Worker.close_request(edit self, name: Str) {
  tally = @withdrawals.swap_remove(name) else panic("the request was taken")

  // An earlier run may have emptied its cells, so this goes by the record and not by the tally.
  is_known = not @home.losses(name).is_empty() or Tray.all.any(tray => @home.has(tray, name))
  @home.close_withdrawal(name)
  if is_known {
    emptied = "{tally.cells.with_noun("cell", "cells")} in {tally.tiles.with_noun("tile", "tiles")}"
    Log.line("{name}: withdrawn from {system.unquoted_line(emptied)}")
  } else {
    @trouble.unknown_scenes += 1
    Log.line("{name}: unknown scene, but its name is now barred")
  }

  @keep_working()
}
