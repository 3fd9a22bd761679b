// Makes up a puzzle from a seed. It builds a machine at random, and then addresses each envelope to
// wherever that machine put it, so there's always a solution. The solver then finds the smallest.
//
// A save file names a surprise only by its request, so no change here may alter what a seed deals.
import random { Rng }
import ./batch { Batch, Supply, Town, Wall, used }
import ./machine
import ./parts { Design }
import ./puzzle { Puzzle }
import ./solver
import ./surprise_request { Request, full_size }

const rows = 6
const columns = 7
const least_par = 5
const most_parts = 8  // Each one more makes the solver several times slower.

fn random_design(edit rng: Rng, hopper: Int) -> Design {
  var design = Design(), fall = machine.from_hopper(hopper, full_size)
  for _ in 0..rows {
    for cell in machine.busy_cells(fall.falling) {
      if 0 <= cell.column < columns and design.size < most_parts and rng.chance(0.7) {
        design[cell] = parts.all_parts[rng.below(parts.all_parts.size)]
      }
    }

    fall.cross_row(design)
  }

  design
}

// Returns none if the machine keeps or spills an envelope, or its order isn't a round of 4 or 8.
fn random_batch(edit rng: Rng) -> Batch? {
  hopper = columns / 2 - 1 + rng.below(3)
  design = random_design(edit rng, hopper)
  fall = machine.drop(design, hopper, rows, full_size)
  landings = fall.falling.sorted_by(each => each.envelope).map(each => each.cell.column)
  if not fall.held.is_empty() or landings.any(column => not 0 <= column < columns) { return none }
  period = try [2, 4, 8].first_where(n => landings[n..] == landings[..full_size - n])
  if period == 2 { return none }

  var towns = Town.all.map(town => town), sacks = List<Town?>.filled(columns, none)
  rng.shuffle(edit towns)
  for column in landings {
    if sacks[column] is none { sacks[column] = try towns.pop() }
  }

  Batch {
    wall: Wall { rows, hopper, sacks },
    pattern: landings[..period].filter_map(column => sacks[column]),
    size: full_size,
    supply: Supply {
      slides: used(design, :slide) + 2,
      flaps: used(design, :flap),
      pockets: used(design, :pocket),
    },
  }
}

pub fn invent(seed: Int) -> Puzzle {
  var rng = random.new(seed)
  loop {
    batch = random_batch(edit rng) else continue
    solution = solver.smallest_design(batch) else panic("the machine that made a batch sorts it")
    if solution.size < least_par { continue }
    return puzzle_for(Request { seed }, batch, solution)
  }
}

// Returns none if no design sorts so few envelopes. That can happen because a pocket only lets go
// of pairs, so a design that sorts the full batch may be left holding one.
pub fn deal(request: Request) -> Puzzle? {
  // A count of 16 is the full batch. Any other changes how many envelopes it has, and no more.
  claim if request.count == 16 {
    result is some(dealt) and identical(dealt, invent(request.seed))
  }

  claim if result is some(dealt) {
    dealt.batch == Batch { ..invent(request.seed).batch, size: request.count }
      and dealt.title == request.title()
      and dealt.request == request
  }

  full = invent(request.seed)
  if request.count == full_size { return full }
  batch = Batch { ..full.batch, size: request.count }
  puzzle_for(request, batch, try solver.smallest_design(batch))
}

fn puzzle_for(request: Request, take batch: Batch, take solution: Design) -> Puzzle {
  proved require batch.size == request.count

  story = "More guests! `{request.line()}` deals this batch again."
  Puzzle.checked(request.title(), story, batch, solution, request)
    else panic("the solver was wrong")
}
