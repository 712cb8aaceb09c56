import ./samples { mask, picture, piece }

fn contest_of(entering: [Piece]) -> Contest {
  var contest = Contest.new(Tile.empty(2))
  for entry in entering { contest.add(entry) }
  contest
}

fn Contest.correct(edit self, scene: Str, marks: Str) {
  @start(scene)
  _ = @finish(scene, :corrected(mask(marks)))
}

test "a fallback is kept while its rival runs, and dropped once the rival proves clear" {
  var contest = contest_of([piece("a", 1, "...."), piece("b", 2, "....")])
  contest.start("b")
  expect contest.drop_beaten().is_empty()
  expect contest.finish("b", :corrected(mask("...."))) == :merged(4)
  expect contest.drop_beaten() == ["a"] and contest.entrants.is_empty()
}

test "one cell of unexpected cloud keeps just the fallbacks that are clear there" {
  var contest = contest_of([piece("a", 1, "...."), piece("b", 2, "...#"), piece("c", 3, "....")])
  contest.correct("c", "...#")
  expect contest.drop_beaten() == ["b"]
  contest.correct("a", "....")
  expect picture(contest.tile.cells) == "CCCA"
}

test "newer cloud isn't worth a helper" {
  var contest = contest_of([piece("a", 1, "####"), piece("b", 2, "####")])
  contest.correct("a", "####")
  expect contest.drop_beaten() == ["b"]
}

test "a piece is given up at its third failure, and a cancel isn't one" {
  var contest = contest_of([piece("a", 1, "....")])
  for outcome in [Outcome.failed, :stopped, :failed, :stopped] {
    contest.start("a")
    expect contest.finish("a", outcome) == :kept
  }

  contest.start("a")
  expect contest.finish("a", :failed) == :given_up and contest.entrants.is_empty()
}
