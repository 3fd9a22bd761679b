// Leads the player toward a puzzle's own solution, one step at a time.
import ./board { Board }
import ./outcome
import ./parts { Cell, Design, Part }

pub type Hint = run | fit(Cell, Part) | remove_extra(Cell)

// The wall of a player who has done what a hint says.
fn followed(take design: Design, hint: Hint) -> Design {
  match hint {
    :run => {}
    :fit(cell, part) => design[cell] = part
    :remove_extra(cell) => _ = design.swap_remove(cell)
  }

  design
}

// How many parts are in one of the two designs, and not in the other.
spec fn distance(design: Design, solution: Design) -> Int {
  claim result >= 0

  spec in_place = design.entry_list().filter(entry => solution.get(entry.key) == entry.value)
  proof pigeonhole(in_place, entry => entry.key, solution.keys())
  design.size + solution.size - 2 * design.count((cell, part) => solution.get(cell) == part)
}

pub fn choose(board: Board) -> Hint {
  // The wall and the supply allow what a hint says.
  claim board.puzzle.batch.allows(followed(board.design, result))

  // Each hint leads closer to the solution, until the batch is sorted at par.
  claim result is :run
    or distance(followed(board.design, result), board.puzzle.solution)
      < distance(board.design, board.puzzle.solution)
  claim (result is :run)
    == (board.design.size == board.puzzle.par() and outcome.sorts(board.puzzle.batch, board.design))

  design = board.design
  solution = board.puzzle.solution
  if design.size == solution.size and outcome.sorts(board.puzzle.batch, design) { return :run }

  for (cell, part) in parts.in_reading_order(solution) {
    if design.get(cell) != part { return :fit(cell, part) }
  }

  extra = design.keys().first_where(cell => not solution.has(cell))
    else panic("a design that has all of the solution, and no more, is at par")
  :remove_extra(extra)
}

pub fn Hint.advice(self) -> Text {
  match self {
    :run => "This can't be bettered. Try: run"
    :fit(cell, part) =>
      "One design at par has a {part.kind()} at {cell.name()}. Try: {cell.name()}{part.symbol()}"
    :remove_extra(cell) => "You have all that you need, and more. Try: remove {cell.name()}"
  }
}
