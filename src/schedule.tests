import ./samples { mask, minute, picture, piece }

fn Schedule.arrive(edit self, scene: Str, day: Int, marks: [Str]) {
  cut = List.filled_by(marks.size, column => piece(scene, day, marks[column], column))
  @add(scene, cut, _ => Tile.empty(2))
}

fn job(scene: Str, column: Int = 0) -> Job { Job { scene, place: Place { column, row: 0 } } }

test "the free helpers go to the most valuable pieces of any tile" {
  var schedule = Schedule.new(2)
  schedule.arrive("a", 1, [".###", "....", "..##"])
  _ = schedule.review()
  expect schedule.start_next() == job("a", 1) and schedule.start_next() == job("a", 2)
  expect schedule.start_next() is none
}

test "between pieces of equal worth, it's the newer capture first, and then the higher revision" {
  var schedule = Schedule.new(4)
  for column, (name, day, revision) in [("d", 1, 0), ("b", 1, 9), ("a", 2, 0), ("c", 1, 2)] {
    schedule.add(name, [piece(name, day, "....", column, u32(revision))], _ => Tile.empty(2))
  }

  _ = schedule.review()
  for name in ["a", "b", "c", "d"] { expect schedule.start_next()?.scene == name }
}

test "an overtaken piece is canceled, holds its helper until it exits, and is revived by cloud" {
  var schedule = Schedule.new(1)
  schedule.arrive("a", 1, ["...."])
  _ = schedule.review()
  expect schedule.start_next() == job("a")

  schedule.arrive("b", 2, ["...."])
  expect schedule.review().canceled == [job("a")] and schedule.start_next() is none
  _ = schedule.finish(job("a"), :stopped)
  expect schedule.review().settled.is_empty() and schedule.start_next() == job("b")

  _ = schedule.finish(job("b"), :corrected(mask("..#.")))
  expect schedule.review().settled == [Settled { scene: "b", has_failed: false }]
  expect schedule.start_next() == job("a")
}

test "a scene with a piece that was given up is settled as failed, after its other pieces" {
  var schedule = Schedule.new(1)
  schedule.arrive("a", 1, ["....", "...#"])
  for _ in 0..contests.max_tries {
    expect schedule.review().settled.is_empty() and schedule.start_next() == job("a")
    _ = schedule.finish(job("a"), :failed(minute(0)))
  }

  expect schedule.review().settled.is_empty() and schedule.start_next() == job("a", 1)
  _ = schedule.finish(job("a", 1), :corrected(mask("....")))
  expect schedule.review().settled == [Settled { scene: "a", has_failed: true }]
  expect schedule.is_idle()
}

test "a delayed piece frees its helper, and is dropped if the tile beats it meanwhile" {
  var schedule = Schedule.new(1)
  schedule.arrive("a", 1, ["....", "...#"])
  for column in 0..2 {
    expect schedule.review().settled.is_empty() and schedule.start_next() == job("a", column)
    _ = schedule.finish(job("a", column), :failed(minute(5 + column)))
  }

  schedule.arrive("b", 2, ["...."])
  _ = schedule.review()
  expect schedule.next_alarm() == minute(5) and schedule.start_next() == job("b")
  _ = schedule.finish(job("b"), :corrected(mask("....")))
  _ = schedule.review()
  expect schedule.next_alarm() == minute(6) and schedule.start_next() is none

  schedule.advance(minute(6))
  _ = schedule.review()
  expect schedule.start_next() == job("a", 1)
}

test "a stream of ever better scenes can't keep a tile from being refreshed" {
  var schedule = Schedule.new(1)
  for day in 0..4 {
    schedule.arrive("{day}", day, ["...."])
    for canceled in schedule.review().canceled { _ = schedule.finish(canceled, :stopped) }
    _ = schedule.review()
    expect schedule.start_next() == job("{day}")
  }

  schedule.arrive("4", 4, ["...."])
  expect schedule.review().canceled.is_empty()

  // Once the tile has had an answer, pieces are overtaken again.
  _ = schedule.finish(job("3"), :corrected(mask("....")))
  _ = schedule.review()
  expect schedule.start_next() == job("4")
  schedule.arrive("5", 5, ["...."])
  expect schedule.review().canceled == [job("4")]
}

test "a withdrawn scene holds back no fallback, but its helper counts until it has exited" {
  var schedule = Schedule.new(1)
  schedule.arrive("a", 1, ["...."])
  schedule.arrive("b", 2, ["....", "...#"])
  _ = schedule.review()
  expect schedule.start_next() == job("b")

  expect schedule.withdraw("b") == [job("b")] and schedule.has_abandoned("b")
  expect schedule.review() == Review { canceled: [], settled: [] } and schedule.start_next() is none
  expect schedule.dismiss(job("b")) and schedule.start_next() == job("a")
  expect not schedule.dismiss(job("a"))

  _ = schedule.finish(job("a"), :corrected(mask("....")))
  expect schedule.review().settled == [Settled { scene: "a", has_failed: false }]
  expect schedule.is_idle()
}

test "emptying a tile's cells gives its fallbacks more to do" {
  var schedule = Schedule.new(1)
  schedule.arrive("a", 1, ["...."])
  schedule.arrive("b", 2, ["...."])
  _ = schedule.review()
  expect schedule.start_next() == job("b")
  _ = schedule.finish(job("b"), :corrected(mask("....")))

  expect schedule.withdraw("b").is_empty()
  schedule.empty_cells(job("b").place, Set.of<Text>(["b"]))
  expect picture(schedule.tile(job("b").place).cells) == "----"
  expect schedule.review().settled.is_empty() and schedule.start_next() == job("a")
}

// The first scene's helper ends in this way on the first tile, which "b" then fills and loses.
fn schedule_after_withdrawal(outcomes: [Outcome]) -> Schedule {
  var schedule = Schedule.new(1)
  schedule.arrive("a", 1, ["....", "...#"])
  for outcome in outcomes {
    _ = schedule.review()
    expect schedule.start_next() == job("a")
    _ = schedule.finish(job("a"), outcome)
  }

  schedule.arrive("b", 2, ["...."])
  _ = schedule.review()
  expect schedule.start_next() == job("b")
  _ = schedule.finish(job("b"), :corrected(mask("....")))
  _ = schedule.review()
  expect schedule.pieces_left("a") == 1 and schedule.withdraw("b").is_empty()
  for column in 0..2 {
    schedule.revive(piece("a", 1, "....", column), _ => Tile.empty(2))
  }

  _ = schedule.review()
  schedule
}

test "a corrected or beaten piece competes again, and one that's still there is left alone" {
  var schedule =
    schedule_after_withdrawal(if each(true, false) { [:corrected(mask("####"))] } else { [] })
  expect schedule.pieces_left("a") == 2 and schedule.start_next() == job("a")
  expect schedule.piece(job("a", 1)).rough == mask("...#")
}

test "a piece that was dropped during its wait sits out the rest when it's revived" {
  var schedule = schedule_after_withdrawal([:try_later(minute(5))])
  expect schedule.next_alarm() == minute(5) and schedule.start_next() == job("a", 1)
}

test "a piece that was given up isn't revived" {
  var schedule = schedule_after_withdrawal(List.filled(3, Outcome.failed(minute(0))))
  expect schedule.pieces_left("a") == 1 and schedule.start_next() == job("a", 1)
}
