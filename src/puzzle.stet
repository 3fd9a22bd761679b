// The game only hands out a batch as part of a Puzzle, which can't exist without a solution.
import ./batch { Batch }
import ./outcome
import ./parts { Design }

pub type Puzzle {
  pub readonly title: Text,
  pub readonly story: Text,
  pub readonly batch: Batch,
  pub readonly solution: Design,
  pub readonly seed: Int?,  // what dealt it, if it's a surprise
}
  // Every batch can be sorted with the parts supplied.
  claim @batch.allows(@solution) and outcome.sorts(@batch, @solution)

// Returns none if the solution is no good.
pub fn Puzzle.checked(
  title: Str,
  story: Str,
  take batch: Batch,
  take solution: Design,
  seed: Int? = none,
) -> Puzzle? {
  if not (batch.allows(solution) and outcome.sorts(batch, solution)) { return none }
  Puzzle { title, story, batch, solution, seed }
}

pub fn Puzzle.par(self) -> Size { @solution.size }
