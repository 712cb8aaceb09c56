// Lets a scene compete again for the tiles where it covers a cell that a withdrawal has emptied.
// What that takes depends on where the scene is.
//
// - In done/, it moves back to working/, recalled for just those tiles, and lines up for room.
// - In working/, it has those tiles marked as unfinished, for the next time that it's taken up.
// - If it's taken up already, its pieces for them are also put back in the schedule.
part of worker

fn Worker.bring_back_if_runner_up(edit self, name: Str) {
  // A scene that was in working/ may have settled since the search began.
  if @backlog.has(name) { @bring_back_within_working(name) } else { @bring_back_from_done(name) }
}

// Returns a scene and the tiles where it covers an emptied cell, if there are any.
fn Worker.load_if_runner_up(self, name: Str, tray: Tray) -> (Scene, Set<Place>)? {
  scene = intake.load(@home, tray, name) catch scenes.Invalid { reason } {
    if @home.has(tray, name) { log_left_out(name, tray, reason) }
    return none
  }

  places = @withdrawals.losses.covered_by(@home, scene)
  if places.is_empty() { none } else { (scene, places) }
}

fn Worker.bring_back_from_done(edit self, name: Str) {
  // Someone may have put a withdrawn scene's file back.
  if @withdrawals.has(name) or @home.is_withdrawn(name) { return }
  (scene, places) = @load_if_runner_up(name, :done) else return
  arrival = intake.arrival_of(name, scene, @home.tile_size)
  if arrival.cells > @backlog.max_cells {
    log_left_out(name, :done, intake.too_many_cells(arrival.cells, @backlog.max_cells))
  } else if @home.has(:working, name) {
    log_left_out(name, :done, "another file in working/ has its name")
  } else if @home.move_back_to_working(name, places) {
    @backlog.hold(arrival)
    Log.line(
      "{name}: called back for {system.unquoted_line(places.size.with_noun("tile", "tiles"))}"
    )
  }
}

fn Worker.bring_back_within_working(edit self, name: Str) {
  (scene, places) = @load_if_runner_up(name, :working) else return
  @home.mark_unfinished(name, places)
  room = @backlog.room_of(name) else return
  if scene.cell_count(@home.tile_size) != room {
    return log_left_out(name, :working, "its file has changed")
  }

  for piece in scene.cut(name, @home.tile_size) {
    if not places.has(piece.place) { continue }
    @put_back_in_schedule(piece)
    @helpers.tend()
  }
}

fn Worker.put_back_in_schedule(edit self, take piece: Piece) {
  // The scene's pieces still fit in the room that it was given.
  claim before Schedule.revive(plan, revived, _) {
    (old @backlog).counts.get(revived.source.scene) is some(cells)
      and (plan.pieces_left(revived.source.scene) + 1) * (old @home).tile_size
          * (old @home).tile_size
        <= cells
  }

  // A tile that the schedule takes up is the one that was published for its place.
  claim every place: Place {
    @schedule.shown(place) == (old @schedule).shown(place)
      or any Folder.load_tile(_, loaded) returned tile {
        loaded == place and tile.cells == @schedule.shown(place)
      }
  }

  job = schedule.job_of(piece)
  if not @schedule.may_revive(job) { return }

  // This can only happen if the file has been replaced by one that lies on other tiles.
  area = @home.tile_size * @home.tile_size
  room = @backlog.room_of(job.scene) else panic("the scene is taken up")
  if (@schedule.pieces_left(job.scene) + 1) * area > room {
    return log(job, "left out, since its file has changed")
  }

  @schedule.revive(piece, place => @home.load_tile(place))
}

fn log_left_out(name: Str, tray: Tray, reason: Str) {
  Log.line("{name}: stays in {tray.name}/, and isn't called back: {system.unquoted_line(reason)}")
}
