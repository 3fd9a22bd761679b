// Leads the player toward a puzzle's own solution, one step at a time.
import ./board { Board }
import ./outcome
import ./parts { Cell, Part }

pub type Hint = run | fit(Cell, Part) | remove_extra(Cell)

pub fn choose(board: Board) -> Hint {
  design = board.design
  solution = board.puzzle.solution
  if design.size == solution.size and outcome.sorts(board.puzzle.batch, design) { return :run }

  for (cell, part) in parts.in_reading_order(solution) {
    if design.get(cell) != part { return :fit(cell, part) }
  }

  extra = design.keys().first_where(cell => not solution.has(cell))
    else panic("a design that has all of the solution, and no more, is at par")
  :remove_extra(extra)
}

pub fn Hint.advice(self) -> Text {
  match self {
    :run => "This can't be bettered. Try: run"
    :fit(cell, part) =>
      "One design at par has a {part.kind()} at {cell.name()}. Try: {cell.name()}{part.symbol()}"
    :remove_extra(cell) => "You have all that you need, and more. Try: remove {cell.name()}"
  }
}
