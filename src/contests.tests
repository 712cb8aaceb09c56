import ./samples { contest_of, correct, enter, mask, minute, picture, piece }

test "a fallback is kept while its rival runs, and dropped once the rival proves clear" {
  var contest = contest_of([piece("a", 1, "...."), piece("b", 2, "....")])
  contest.start("b")
  expect contest.drop_beaten().is_empty()
  expect contest.finish("b", :corrected(mask("...."))) == :merged(4)
  expect contest.drop_beaten() == ["a"] and contest.entrants.is_empty()
}

test "one cell of unexpected cloud keeps just the fallbacks that are clear there" {
  var contest = contest_of([piece("a", 1, "...."), piece("b", 2, "...#"), piece("c", 3, "....")])
  correct(edit contest, "c", "...#")
  expect contest.drop_beaten() == ["b"]
  correct(edit contest, "a", "....")
  expect picture(contest.tile.cells) == "CCCA"
}

test "newer cloud isn't worth a helper" {
  var contest = contest_of([piece("a", 1, "####"), piece("b", 2, "####")])
  correct(edit contest, "a", "####")
  expect contest.drop_beaten() == ["b"]
}

test "only a higher revision is worth a helper, and not for cloud over cloud" {
  var contest = contest_of([piece("a", 1, "..##", revision: 2)])
  correct(edit contest, "a", "..##")
  enter(edit contest, piece("lower", 1, "..##", revision: 1))
  enter(edit contest, piece("equal", 1, "..##", revision: 2))
  enter(edit contest, piece("cloud", 1, "####", revision: 3))
  enter(edit contest, piece("higher", 1, ".###", revision: 3))
  expect contest.drop_beaten() == ["lower", "equal", "cloud"]
}

test "a piece is given up at its third failure, and a cancel isn't one" {
  var contest = contest_of([piece("a", 1, "....")])
  for _ in 0..2 {
    contest.start("a")
    expect contest.finish("a", :failed(minute(5))) == :delayed
    contest.start("a")
    expect contest.finish("a", :stopped) == :kept
  }

  contest.start("a")
  expect contest.finish("a", :failed(minute(5))) == :given_up and contest.entrants.is_empty()
}
