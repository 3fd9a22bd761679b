// The player's work on one puzzle.
import ./batch { Batch, used }
import ./outcome
import ./parts { Cell, Design, Kind }
import ./puzzle { Puzzle }

pub type Refusal = off_the_wall(Cell) | too_many(Kind) | empty_cell(Cell) | nothing_to_undo

pub fn Refusal.explain(self, batch: Batch) -> Text {
  match self {
    :off_the_wall(cell) => {
      corner = Cell { row: batch.wall.rows - 1, column: batch.wall.columns() - 1 }
      "There's no {cell.name()}. This wall goes from a1 to {corner.name()}."
    }
    :too_many(kind) => match batch.supply.count(kind) {
      0 => "This batch comes with no {kind}s."
      count => "This batch comes with only {count.with_noun(kind.name)}."
    }
    :empty_cell(cell) => "There's no part at {cell.name()}."
    :nothing_to_undo => "There's nothing to undo."
  }
}

pub type Board {
  pub readonly puzzle: Puzzle,
  pub readonly design: Design = Map(),
  pub readonly best: Design? = none,  // the smallest design that has been run, and sorted the batch
  pub readonly earlier: List<Design> = [],  // the walls that `undo` goes back to, oldest first
}
  // The parts are all on the wall, and all came from the supply.
  claim every cell, _ in @design { @puzzle.batch.wall.has(cell) }
  claim every kind: Kind { used(@design, kind) <= @puzzle.batch.supply.count(kind) }
  claim every design in @earlier { @puzzle.batch.allows(design) }
  claim if @best is some(best) {
    @puzzle.batch.allows(best) and outcome.sorts(@puzzle.batch, best)
  }
  // Only a run changes the best design, and nothing changes the puzzle.
  claim every method except [submit] { identical(@best, old @best) }
  claim every method { identical(@puzzle, old @puzzle) }

pub fn Board.new(take puzzle: Puzzle) -> Board {
  claim result.design.is_empty() and result.best is none and result.earlier.is_empty()

  Board { puzzle }
}

// The work that was done in an earlier sitting.
pub fn Board.resumed(
  take puzzle: Puzzle,
  take earlier: List<Design>,
  take design: Design,
  take best: Design?,
) -> Board {
  proved require every step in earlier { puzzle.batch.allows(step) }
  proved require puzzle.batch.allows(design)
  proved require if best is some(kept) {
    puzzle.batch.allows(kept) and outcome.sorts(puzzle.batch, kept)
  }

  Board { puzzle, design, best, earlier }
}

// A change to the wall is one step for `undo`, and there's no step if the wall is as it was.
spec fn Board.is_one_step_from(self, before: Board) -> Bool {
  if @design == before.design {
    identical(self, before)
  } else {
    identical(@earlier, before.earlier + [before.design])
  }
}

pub fn refusal(batch: Batch, design: Design) -> Refusal? {
  claim (result is none) == batch.allows(design)

  // The reason that's given is true.
  claim match result {
    some(:off_the_wall(cell)) => design.has(cell) and not batch.wall.has(cell)
    some(:too_many(kind)) => used(design, kind) > batch.supply.count(kind)
    else => result is none
  }

  for cell, _ in design {
    if not batch.wall.has(cell) { return :off_the_wall(cell) }
  }

  for kind in Kind.all {
    if used(design, kind) > batch.supply.count(kind) { return :too_many(kind) }
  }

  none
}

// Replaces the whole design, as one step that can be undone.
pub fn Board.rebuild(edit self, design: Design) {
  claim succeeds == @puzzle.batch.allows(design)
  claim if succeeds { @design == design } else { identical(self, old self) }
  claim @is_one_step_from(old self)

  if refusal(@puzzle.batch, design) is some(reason) { fail reason }
  if design != @design { @earlier.push(replace(edit @design, design)) }
}

fn overlaid(take design: Design, fittings: Design) -> Design {
  claim every cell: Cell {
    result.get(cell) == (fittings.get(cell) else (old design).get(cell))
  }

  for cell, part in fittings { design[cell] = part }
  design
}

pub spec fn Board.can_fit(self, fittings: Design) -> Bool {
  @puzzle.batch.allows(overlaid(@design, fittings))
}

// Fits all of the parts, or none of them. A part that's in the way goes back to the supply.
pub fn Board.fit(edit self, fittings: Design) {
  spec wanted = overlaid(old @design, fittings)
  claim succeeds == (old self).can_fit(fittings)
  claim if succeeds { @design == wanted } else { identical(self, old self) }
  claim @is_one_step_from(old self)

  @rebuild(overlaid(@design, fittings))
}

pub fn Board.remove(edit self, cells: [Cell]) {
  // It's only refused if a cell is empty. Otherwise just those parts come down.
  claim succeeds == every cell in cells { (old @design).has(cell) }
  claim if succeeds {
    every cell: Cell {
      @design.get(cell) == if cells.has(cell) { none } else { (old @design).get(cell) }
    }
  } else {
    identical(self, old self)
  }

  claim @is_one_step_from(old self)

  var design = copy @design
  for cell in cells {
    invariant @puzzle.batch.allows(design)

    if not @design.has(cell) { fail Refusal.empty_cell(cell) }
    _ = design.swap_remove(cell)
  }

  @rebuild(design)
}

pub spec fn Board.can_undo(self) -> Bool { not @earlier.is_empty() }

pub spec fn Board.is_one_step_back_from(self, before: Board) -> Bool {
  identical(@earlier + [@design], before.earlier)
}

pub fn Board.undo(edit self) {
  // It takes back the latest step, if there is one.
  claim succeeds == (old self).can_undo()
  claim if succeeds { @is_one_step_back_from(old self) } else { identical(self, old self) }

  @design = @earlier.pop() else fail Refusal.nothing_to_undo
}

// Runs the batch. If that sorts it, this returns the score, and keeps the design if it's the best.
pub fn Board.submit(edit self) -> Size? {
  claim result == if outcome.sorts(@puzzle.batch, @design) { some(@design.size) } else { none }
  claim if result is some(score) { @best is some(best) and best.size <= score }
  claim if old @best is some(before) { @best is some(best) and best.size <= before.size }

  // A new best is the very design that was run, which wins a tie. A run changes nothing else.
  claim identical(@best, old @best) or (result is not none and @best == @design)
  claim if result is some(score) and @best?.size == score { @best == @design }
  claim identical(@design, old @design) and identical(@earlier, old @earlier)

  if not outcome.sorts(@puzzle.batch, @design) { return none }
  is_beaten = @best is some(best) and best.size < @design.size
  if not is_beaten { @best = @design }
  @design.size
}
