import ./samples { mask }
import ./scenes

// Its window is the bottom right 2 by 2 cells of a tile that's 3 by 3.
fn corner() -> Piece {
  file = `{"captured":"2027-01-08T03:00:00Z","x":4,"y":7,"mask":[".#","-."]}`
  scenes.parse(file).cut("a", 3)[0]
}

test "a helper is sent the rough mask of its window, which is a valid answer too" {
  expect question(corner()) == ".#\n-.\n"
  expect read_answer(corner(), question(corner())) == corner().rough
}

test "the helper's word counts, but only inside the footprint" {
  answer = each("#.\n.-\n", "#.\n.-", "#.\r\n.-\r\n")
  expect read_answer(corner(), answer) == mask("----#.---")
  expect answer.size <= max_answer_bytes(corner())
}

test "an answer of another shape is refused" {
  answer = each("", "..\n", "..\n.\n", "..\n...\n", "..\n..\n..\n", "..\n.x\n", "..\né\n")
  expect read_answer(corner(), answer) is none
}
