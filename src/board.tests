import ./campaign
import ./parts { design_of, shorthand }

// This has five columns, three rows, three slides and a flap.
fn sample() -> Board { Board(campaign.puzzles[1]) }

const c1 = Cell { row: 0, column: 2 }
const a1 = Cell { row: 0, column: 0 }

test "a refused change leaves the wall alone" {
  var board = sample()
  board.fit(design_of("c1<"))
  expect board.fit(design_of("a1/ c2<")) fails :too_many(:flap)
  expect board.fit(design_of("a1U")) fails :too_many(:pocket)
  expect board.fit(design_of("a1/ f1/")) fails :off_the_wall(_)
  expect board.remove([c1, a1]) fails :empty_cell(_)
  expect shorthand(board.design) == "c1<"
}

test "the last flap can be turned around where it is" {
  var board = sample()
  board.fit(design_of("c1<"))
  board.fit(design_of("c1>"))
  expect shorthand(board.design) == "c1>"
}

test "undo takes back each real change" {
  var board = sample()
  board.fit(design_of("c1< b2/"))
  board.fit(design_of("c1<"))
  board.remove([c1])
  expect shorthand(board.design) == "b2/"
  board.undo()
  expect shorthand(board.design) == "c1< b2/"
  board.undo()
  expect board.design.is_empty()
  expect board.undo() fails :nothing_to_undo
}

test "every part counts, and the best design is kept" {
  var board = sample()
  expect board.submit() is none and board.best is none
  for (design, score, best) in [(`c1> d2\ a1/`, 3, 3), (`c1> d2\`, 2, 2), (`c1> d2\ a1/`, 3, 2)] {
    board.rebuild(design_of(design))
    expect board.submit() == score
    expect board.best?.size == best
  }
}

test "of two designs with the same score, the one that was run last is the best" {
  var board = sample()
  for design in [`c1> d2\`, `c1> d3\`] {
    board.rebuild(design_of(design))
    expect board.submit() == 2 and board.best == design_of(design)
  }
}
