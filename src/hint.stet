// Leads the player toward a puzzle's own solution, one step at a time.
import ./batch { used }
import ./board { Board }
import ./outcome
import ./parts { Cell, Design, Kind, Part }

pub type Hint =
  | run
  | fit(Cell, Part)
  | free_up(Kind, needed_at: Cell, misplaced: Cell)
  | remove_extra(Cell)

// The wall of a player who has done what a hint says. Only the claims use this.
fn followed(take design: Design, hint: Hint) -> Design {
  match hint {
    :run => {}
    :fit(cell, part) => design[cell] = part
    :free_up(_, _, cell) | :remove_extra(cell) => _ = design.swap_remove(cell)
  }

  design
}

// How many parts are in one of the two designs, and not in the other.
spec fn distance(design: Design, solution: Design) -> Int {
  claim result >= 0

  spec in_place = design.entry_list().filter(entry => solution.get(entry.key) == entry.value)
  proof pigeonhole(in_place, entry => entry.key, solution.keys())
  design.size + solution.size - 2 * design.count((cell, part) => solution.get(cell) == part)
}

spec fn is_truthful(hint: Hint, board: Board) -> Bool {
  solution = board.puzzle.solution
  match hint {
    :run => outcome.sorts(board.puzzle.batch, board.design)
    :fit(cell, part) => solution.get(cell) == part
      and board.design.get(cell) != part
      and (board.design.get(cell)?.kind() == part.kind()
        or used(board.design, part.kind()) < board.puzzle.batch.supply.count(part.kind()))
    :free_up(kind, needed_at, misplaced) => solution.get(needed_at)?.kind() == kind
      and board.design.get(needed_at)?.kind() != kind
      and used(board.design, kind) == board.puzzle.batch.supply.count(kind)
      and board.design.get(misplaced)?.kind() == kind
      and solution.get(misplaced)?.kind() != kind
    :remove_extra(extra) => board.design.has(extra)
      and not solution.has(extra)
      and every cell, part in solution { board.design.get(cell) == part }
  }
}

// Whether a cell is in a higher row than another, or further left in the same row.
spec fn is_before(cell: Cell, other: Cell) -> Bool {
  cell.row < other.row or (cell.row == other.row and cell.column < other.column)
}

spec fn names_the_first(hint: Hint, design: Design, solution: Design) -> Bool {
  match hint {
    :run => true
    :fit(needed_at, _) => has_all_before(needed_at, design, solution)
    :free_up(kind, needed_at, misplaced) => has_all_before(needed_at, design, solution)
      and every cell, part in design {
        if is_before(cell, misplaced) and part.kind() == kind { solution.get(cell)?.kind() == kind }
      }
    :remove_extra(extra) => every cell, _ in design {
      if is_before(cell, extra) { solution.has(cell) }
    }
  }
}

spec fn has_all_before(end: Cell, design: Design, solution: Design) -> Bool {
  every cell, part in solution {
    if is_before(cell, end) { design.get(cell) == part }
  }
}

fn kind_at(design: Design, cell: Cell) -> Kind? { design.get(cell)?.kind() }

// Finds the first part of a kind that stands where the solution has none of that kind.
fn first_misplaced(design: Design, solution: Design, kind: Kind) -> Cell {
  // There is one, since the design has as many as the solution, and yet leaves one of its cells
  // out.
  proved require used(design, kind) >= used(solution, kind)
  proved require any cell, part in solution {
    part.kind() == kind and kind_at(design, cell) != kind
  }

  claim never panics
  claim kind_at(design, result) == kind and kind_at(solution, result) != kind
  claim every cell, part in design {
    if is_before(cell, result) and part.kind() == kind { kind_at(solution, cell) == kind }
  }

  spec fitted = design.entry_list().filter(entry => entry.value.kind() == kind)
  spec wanted = solution.entry_list().filter(entry => entry.value.kind() == kind)
  prove fitted.size == used(design, kind) and wanted.size == used(solution, kind)
  prove if every entry in fitted { kind_at(solution, entry.key) == kind } { false } by {
    pigeonhole(fitted, entry => entry.key, wanted.map(entry => entry.key))
  }

  (cell, _) = parts.in_reading_order(design)
      .first_where(((cell, part)) => part.kind() == kind and kind_at(solution, cell) != kind)
    else never
  cell
}

// Finds the first part in a cell that the solution leaves empty.
fn first_extra(design: Design, solution: Design) -> Cell {
  proved require any cell, _ in design { not solution.has(cell) }

  claim never panics
  claim design.has(result) and not solution.has(result)
  claim every cell, _ in design {
    if is_before(cell, result) { solution.has(cell) }
  }

  (cell, _) =
    parts.in_reading_order(design).first_where(((cell, _)) => not solution.has(cell)) else never
  cell
}

pub fn choose(board: Board) -> Hint {
  // There's always a next hint.
  claim never panics
  claim terminates

  // The wall and the supply allow what a hint says.
  claim board.puzzle.batch.allows(followed(board.design, result))

  // Each hint leads closer to the solution, until the batch is sorted at par.
  claim result is :run
    or distance(followed(board.design, result), board.puzzle.solution)
      < distance(board.design, board.puzzle.solution)
  claim (result is :run)
    == (board.design.size == board.puzzle.par() and outcome.sorts(board.puzzle.batch, board.design))

  // Other proofs can only use that claim where they know that its call of `sorts` returns.
  claim if board.design.size == board.puzzle.par() {
    outcome.sorts(board.puzzle.batch, board.design) returns _
  }

  // The reason that a hint gives is true.
  claim is_truthful(result, board)

  // Of the cells that it could name, it picks the highest, and then the leftmost.
  claim names_the_first(result, board.design, board.puzzle.solution)

  batch = board.puzzle.batch
  design = board.design
  solution = board.puzzle.solution
  if design.size == solution.size and outcome.sorts(batch, design) { return :run }

  for (cell, part) in parts.in_reading_order(solution) {
    if design.get(cell) == part { continue }

    // A part that's fitted over one of its own kind takes nothing more from the supply.
    kind = part.kind()
    if kind_at(design, cell) == kind or used(design, kind) < batch.supply.count(kind) {
      return :fit(cell, part)
    }

    return :free_up(kind, cell, first_misplaced(design, solution, kind))
  }

  // The design has all of the solution. With nothing more, it would have sorted the batch at par.
  prove if design == solution { false } by {
    outcome.order_of_fitting_is_ignored(batch, design, solution)
  }

  :remove_extra(first_extra(design, solution))
}

// Only one change is both truthful and the first.
proof fn first_change_is_unique(a: Board, b: Board, one: Hint, other: Hint) {
  require a.puzzle == b.puzzle, a.design == b.design
  require one is not :run, is_truthful(one, a), names_the_first(one, a.design, a.puzzle.solution)
  require other is not :run,
    is_truthful(other, b),
    names_the_first(other, b.design, b.puzzle.solution)

  claim one == other

  permutation_of_equal_maps(a.design, b.design)
  prove every cell: Cell { a.design.get(cell) == b.design.get(cell) }
  prove every cell: Cell { a.puzzle.solution.get(cell) == b.puzzle.solution.get(cell) }
  prove (one is :remove_extra(_)) == (other is :remove_extra(_))
  if one is :remove_extra(x) and other is :remove_extra(y) {
    prove not is_before(x, y) and not is_before(y, x)
  }

  if one is :fit(x, _) | :free_up(_, x, _) and other is :fit(y, _) | :free_up(_, y, _) {
    prove not is_before(x, y) and not is_before(y, x)
    prove x == y
  }

  if one is :free_up(_, _, x) and other is :free_up(_, _, y) {
    prove not is_before(x, y) and not is_before(y, x)
  }
}

// Two designs are equal if they have the same parts, however they came to be built.
pub proof fn same_wall_gets_same_hint(a: Board, b: Board) {
  require a.puzzle == b.puzzle, a.design == b.design

  claim choose(a) == choose(b)

  outcome.order_of_fitting_is_ignored(a.puzzle.batch, a.design, b.design)
  if choose(a) is not :run { first_change_is_unique(a, b, choose(a), choose(b)) }
}

pub fn Hint.advice(self) -> Text {
  match self {
    :run => "This can't be bettered. Try: run"
    :fit(cell, part) =>
      "One design at par has a {part.kind()} at {cell.name()}. Try: {cell.name()}{part.symbol()}"
    :free_up(kind, needed_at, misplaced) =>
      "One design at par has a {kind} at {needed_at.name()}, but you have none to spare. "
        + "Try: remove {misplaced.name()}"
    :remove_extra(cell) => "You have all that you need, and more. Try: remove {cell.name()}"
  }
}
