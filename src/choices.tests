import ./samples { contest_of, correct, piece }

fn next(contest: Contest) -> Text { copy best_offer(contest)?.scene else "nothing" }

test "the piece that clears most cells goes first" {
  expect next(contest_of([piece("a", 1, "...#"), piece("b", 2, "###.")])) == "a"
}

test "one cloudy or very stale cell outweighs two that are nearly fresh" {
  var contest = contest_of([piece("old", 0, ".#--"), piece("fresh", 99, "--..")])
  correct(edit contest, "old", ".#--")
  correct(edit contest, "fresh", "--..")
  contest.add(piece("a", 100, "--.."))
  contest.add(piece("b", 100, each(".---", "-.--")))
  expect next(contest) == "b"
}

test "a fallback isn't offered until its rival finds cloud" {
  var contest = contest_of([piece("a", 1, "...."), piece("b", 2, "....")])
  expect next(contest) == "b"
  contest.start("b")
  expect next(contest) == "nothing"
  _ = contest.finish("b", :corrected(samples.mask("..#.")))
  expect next(contest) == "a"
}

test "two pieces that promise the same don't both get a helper, and neither is overtaken" {
  var contest = contest_of([piece("a", 1, "...."), piece("b", 1, "....")])
  contest.start(each("a", "b"))
  expect next(contest) == "nothing" and overtaken(contest).is_empty()
}

test "a running piece is overtaken once its rivals cover all its cells between them" {
  var contest = contest_of([piece("a", 1, "...#"), piece("b", 2, "..--")])
  contest.start("a")
  expect overtaken(contest).is_empty()
  contest.add(piece("c", 3, "--.#"))
  expect overtaken(contest) == ["a"]
}

test "newer cloud doesn't overtake an older clear view" {
  var contest = contest_of([piece("a", 1, "...."), piece("b", 2, "...#")])
  contest.start("a")
  expect overtaken(contest).is_empty()
}
