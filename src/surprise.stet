// Makes up a puzzle from a seed. It builds a machine at random, and then addresses each envelope to
// wherever that machine put it, so there's always a solution. The solver then finds the smallest.
import random { Rng }
import ./batch { Batch, Supply, Town, Wall, used }
import ./machine
import ./parts { Design }
import ./puzzle { Puzzle }
import ./solver

const rows = 6
const columns = 7
pub const least_size = 4
pub const full_size = 16
const least_par = 5
const most_parts = 8  // Each one more makes the solver several times slower.

pub type Count = Int where least_size <= it <= full_size

// Names one batch: the first `count` envelopes of a seed's surprise.
pub data Request { seed: Int, count: Count = full_size }

pub fn Request.title(self) -> Text {
  if @count == full_size { "Surprise {@seed}" } else { "Surprise {@seed} ({@count} envelopes)" }
}

// The game finds a surprise by its title, so this is what keeps a seed's lengths apart.
pub proof fn each_length_has_its_own_title(a: Request, b: Request) {
  require a.seed == b.seed, a.count != b.count

  claim a.title() != b.title()
}

// The command that deals it, which is also its heading in a save file.
pub fn Request.line(self) -> Text {
  if @count == full_size { "surprise {@seed}" } else { "surprise {@seed} {@count}" }
}

pub fn Request.cannot_be_sorted(self) -> Text {
  "The first {@count} envelopes of surprise {@seed} can't be sorted with its parts. "
    + "Try another count."
}

pub type Mistake = malformed | out_of_range

pub const count_range = "A surprise has from {least_size} to {full_size} envelopes."

// Reads the words after `surprise`, which are a seed and perhaps a count.
pub fn parse_request(words: [Str]) -> Request {
  if not 1 <= words.size <= 2 { fail Mistake.malformed }
  seed = words[0].to_int() else fail Mistake.malformed
  word = words.get(1) else return Request { seed }
  if word.to_int() is some(number) and Count.of(number) is some(count) {
    return Request { seed, count }
  }

  fail if is_whole_number(word) { Mistake.out_of_range } else { Mistake.malformed }
}

// It may be too long for an Int.
fn is_whole_number(word: Str) -> Bool {
  digits = word.strip_prefix("-") else word.trim_prefix("+")
  not digits.is_empty() and digits.bytes.all(byte => byte.is_digit())
}

fn random_design(edit rng: Rng, hopper: Int) -> Design {
  var design = Design(), fall = machine.from_hopper(hopper, full_size)
  for _ in 0..rows {
    for cell in machine.busy_cells(fall.falling) {
      if 0 <= cell.column < columns and design.size < most_parts and rng.chance(0.7) {
        design[cell] = parts.all_parts[rng.below(parts.all_parts.size)]
      }
    }

    fall.cross_row(design)
  }

  design
}

// Returns none if the machine keeps or spills an envelope, or its order isn't a round of 4 or 8.
fn random_batch(edit rng: Rng) -> Batch? {
  hopper = columns / 2 - 1 + rng.below(3)
  design = random_design(edit rng, hopper)
  fall = machine.drop(design, hopper, rows, full_size)
  landings = fall.falling.sorted_by(each => each.envelope).map(each => each.cell.column)
  if not fall.held.is_empty() or landings.any(column => not 0 <= column < columns) { return none }
  period = try [2, 4, 8].first_where(n => landings[n..] == landings[..full_size - n])
  if period == 2 { return none }

  var towns = Town.all.map(town => town), sacks = List<Town?>.filled(columns, none)
  rng.shuffle(edit towns)
  for column in landings {
    if sacks[column] is none { sacks[column] = try towns.pop() }
  }

  Batch {
    wall: Wall { rows, hopper, sacks },
    pattern: landings[..period].filter_map(column => sacks[column]),
    size: full_size,
    supply: Supply {
      slides: used(design, :slide) + 2,
      flaps: used(design, :flap),
      pockets: used(design, :pocket),
    },
  }
}

pub fn invent(seed: Int) -> Puzzle {
  var rng = random.new(seed)
  loop {
    batch = random_batch(edit rng) else continue
    solution = solver.smallest_design(batch) else panic("the machine that made a batch sorts it")
    if solution.size < least_par { continue }
    return puzzle_for(Request { seed }, batch, solution)
  }
}

// Returns none if no design sorts so few envelopes. That can happen because a pocket only lets go
// of pairs, so a design that sorts the full batch may be left holding one.
pub fn deal(request: Request) -> Puzzle? {
  // A count of 16 is the full batch. Any other changes how many envelopes it has, and no more.
  claim if request.count == 16 {
    result is some(dealt) and identical(dealt, invent(request.seed))
  }

  claim if result is some(dealt) {
    dealt.batch == Batch { ..invent(request.seed).batch, size: request.count }
      and dealt.title == request.title()
      and dealt.seed == request.seed
  }

  full = invent(request.seed)
  if request.count == full_size { return full }
  batch = Batch { ..full.batch, size: request.count }
  puzzle_for(request, batch, try solver.smallest_design(batch))
}

fn puzzle_for(request: Request, take batch: Batch, take solution: Design) -> Puzzle {
  story = "More guests! `{request.line()}` deals this batch again."
  Puzzle.checked(request.title(), story, batch, solution, request.seed)
    else panic("the solver was wrong")
}
