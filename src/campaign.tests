import ./exhaustive { expect_par }
import ./solver

test "each par is the fewest parts that can sort its batch" {
  set_time_limit(120s)
  for puzzle in puzzles {
    expect solver.smallest_design(puzzle.batch)?.size == puzzle.par()
  }
}

test "a puzzle needs a solution that sorts, and that fits the wall and the supply" {
  first = puzzles[0]
  wrong = each("", "c1/", "c1/ b2/ z9/", "c1/ b2/ e1U")
  expect Puzzle.checked("", "", first.batch, design_of(wrong)) is none
}

test "no design at all beats a par" {
  set_time_limit(120s)
  puzzle = puzzles[each(0..puzzles.size)]
  expect_par(puzzle.batch, puzzle.par())
}
