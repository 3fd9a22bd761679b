// The player's work on one puzzle.
import ./batch { Batch, used }
import ./outcome
import ./parts { Cell, Design, Kind }
import ./puzzle { Puzzle }

pub type Refusal =
  | off_the_wall(Cell)
  | too_many(Kind)
  | empty_cell(Cell)
  | nothing_to_undo
  | no_such_envelope

pub type Board {
  pub readonly puzzle: Puzzle,
  pub readonly design: Design = Map(),
  pub readonly best: Design? = none,  // the smallest design that has been run, and sorted the batch
  earlier: List<Design> = [],
}
  // The parts are all on the wall, and all came from the supply.
  claim every cell, _ in @design { @puzzle.batch.wall.has(cell) }
  claim every kind: Kind { used(@design, kind) <= @puzzle.batch.supply.count(kind) }
  claim every design in @earlier { @puzzle.batch.allows(design) }
  claim if @best is some(best) { outcome.sorts(@puzzle.batch, best) }

pub fn Board.new(take puzzle: Puzzle) -> Board { Board { puzzle } }

fn refusal(batch: Batch, design: Design) -> Refusal? {
  claim (result is none) == batch.allows(design)

  for cell, _ in design {
    if not batch.wall.has(cell) { return :off_the_wall(cell) }
  }

  for kind in Kind.all {
    if used(design, kind) > batch.supply.count(kind) { return :too_many(kind) }
  }

  none
}

// Replaces the whole design, as one step that can be undone.
pub fn Board.rebuild(edit self, design: Design) {
  claim succeeds == @puzzle.batch.allows(design)
  claim if succeeds { @design == design } else { identical(self, old self) }

  if refusal(@puzzle.batch, design) is some(reason) { fail reason }
  if design != @design { @earlier.push(replace(edit @design, design)) }
}

// Fits all of the parts, or none of them. A part that's in the way goes back to the supply.
pub fn Board.fit(edit self, fittings: Design) {
  var design = copy @design
  for cell, part in fittings { design[cell] = part }
  @rebuild(design)
}

pub fn Board.remove(edit self, cells: [Cell]) {
  var design = copy @design
  for cell in cells {
    if not @design.has(cell) { fail Refusal.empty_cell(cell) }
    _ = design.swap_remove(cell)
  }

  @rebuild(design)
}

pub fn Board.undo(edit self) { @design = @earlier.pop() else fail Refusal.nothing_to_undo }

// Runs the batch. If that sorts it, this returns the score, and keeps the design if it's the best.
pub fn Board.submit(edit self) -> Size? {
  claim result == if outcome.sorts(@puzzle.batch, @design) { some(@design.size) } else { none }
  claim if result is some(score) { @best is some(best) and best.size <= score }
  claim if old @best is some(before) { @best is some(best) and best.size <= before.size }

  if not outcome.sorts(@puzzle.batch, @design) { return none }
  is_beaten = @best is some(best) and best.size < @design.size
  if not is_beaten { @best = @design }
  @design.size
}
