import ./samples { contest_of, correct, enter, minute, piece }

fn next(contest: Contest, now: Int = 0) -> Text {
  copy best_offer(contest, minute(now))?.scene else "nothing"
}

test "the piece that clears most cells goes first" {
  expect next(contest_of([piece("a", 1, "...#"), piece("b", 2, "###.")])) == "a"
}

test "one cloudy or very stale cell outweighs two that are nearly fresh" {
  var contest = contest_of([piece("old", 0, ".#--"), piece("fresh", 99, "--..")])
  correct(edit contest, "old", ".#--")
  correct(edit contest, "fresh", "--..")
  enter(edit contest, piece("a", 100, "--.."))
  enter(edit contest, piece("b", 100, each(".---", "-.--")))
  expect next(contest) == "b"
}

test "a fallback isn't offered until its rival finds cloud" {
  var contest = contest_of([piece("a", 1, "...."), piece("b", 2, "....")])
  expect next(contest) == "b"
  contest.start("b")
  expect next(contest) == "nothing"
  _ = contest.finish("b", :corrected(samples.mask("..#.")))
  expect next(contest) == "a"
}

test "a delayed piece holds back its fallback, but not a piece that's as good in some cell" {
  var contest = contest_of([piece("a", 1, "...#"), piece("b", 2, "...#")])
  contest.start("b")
  _ = contest.finish("b", :failed(minute(5)))
  expect next(contest, now: 4) == "nothing" and next(contest, now: 5) == "b"
  enter(edit contest, each(piece("c", 1, "...."), piece("c", 2, "...#")))
  expect next(contest, now: 4) == "c"
}

test "two pieces that promise the same don't both get a helper, and neither is overtaken" {
  var contest = contest_of([piece("a", 1, "...."), piece("b", 1, "....")])
  contest.start(each("a", "b"))
  expect next(contest) == "nothing" and overtaken(contest).is_empty()
}

test "a running piece is overtaken once its rivals cover all its cells between them" {
  var contest = contest_of([piece("a", 1, "...#"), piece("b", 2, "..--")])
  contest.start("a")
  expect overtaken(contest).is_empty()
  enter(edit contest, piece("c", 3, "--.#"))
  expect overtaken(contest) == ["a"]
}

test "newer cloud doesn't overtake an older clear view" {
  var contest = contest_of([piece("a", 1, "...."), piece("b", 2, "...#")])
  contest.start("a")
  expect overtaken(contest).is_empty()
}

test "a higher revision overtakes a running piece, which comes back if it finds cloud" {
  var contest = contest_of([piece("a", 1, "....")])
  contest.start("a")
  enter(edit contest, piece("b", 1, "....", revision: 1))
  expect overtaken(contest) == ["a"]
  contest.cancel("a")
  _ = contest.finish("a", :stopped)
  expect next(contest) == "b"
  correct(edit contest, "b", "..#.")
  expect next(contest) == "a"
}

test "a cell that only gains a revision is worth one second, however many it gains" {
  var contest = contest_of([piece("a", 1, "....")])
  correct(edit contest, "a", "....")
  enter(edit contest, piece("b", 1, "...#", revision: each(1, 4294967295)))
  expect best_offer(contest, minute(0))?.worth == 3
}
