// The game only hands out a batch as part of a Puzzle, which can't exist without a solution.
import ./batch { Batch }
import ./outcome
import ./parts { Design }
import ./surprise_request { Request }

pub type Puzzle {
  pub readonly title: Text,
  pub readonly story: Text,
  pub readonly batch: Batch,
  pub readonly solution: Design,
  pub readonly request: Request?,  // which surprise it is, or none for a numbered batch
}
  // Every batch can be sorted with the parts supplied.
  claim @batch.allows(@solution) and outcome.sorts(@batch, @solution)
  // A surprise's title and length follow from its request, and no other puzzle passes for one.
  claim if @request is some(named) { @title == named.title() and @batch.size == named.count }
  claim if @request is none { not @title.starts_with("Surprise ") }

// Returns none if the solution is no good.
pub fn Puzzle.checked(
  title: Str,
  story: Str,
  take batch: Batch,
  take solution: Design,
  request: Request? = none,
) -> Puzzle? {
  require if request is none { not title.starts_with("Surprise ") }
  proved require if request is some(named) { title == named.title() and batch.size == named.count }

  if not (batch.allows(solution) and outcome.sorts(batch, solution)) { return none }
  Puzzle { title, story, batch, solution, request }
}

pub fn Puzzle.par(self) -> Size { @solution.size }

// The game tells surprises apart by their requests, and the player by their titles.
pub proof fn each_surprise_has_its_own_title(surprise: Puzzle, other: Puzzle) {
  require surprise.request is not none, surprise.request != other.request

  claim surprise.title != other.title
}
