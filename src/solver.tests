import random { Rng }
import ./batch { Supply, Wall, pattern_of, wall_of }
import ./exhaustive { can_sort, expect_par }
import ./outcome

test "a batch that can't be sorted has no design" {
  (sacks, flaps) = each(("P.M", 0), ("P..", 3), ("P....M", 3))
  expect smallest_design(Batch {
    wall: wall_of(3, 'b', sacks),
    pattern: pattern_of("PM"),
    size: 4,
    supply: Supply { slides: 4, flaps },
  }) is none
}

// Returns the solver's answer, once the exhaustive search has agreed with it.
fn checked_answer(batch: Batch) -> Design? {
  best = smallest_design(batch) else {
    expect not can_sort(batch, Int.max_value())
    return none
  }

  expect batch.allows(best) and outcome.sorts(batch, best)
  expect_par(batch, best.size)
  best
}

// Runs every allowed design that adds to `design` from cell number `from` on, with no shortcuts.
// For each order in which some design fills the sacks, it records the fewest parts that do.
fn try_everything(batch: Batch, edit design: Design, from: Int, edit fewest: Map<List<Town>, Int>) {
  if not batch.allows(design) { return }
  endings = outcome.run(batch, design, batch.size).endings
  towns = endings.filter_map(each => if each.place is :sack(town) { some(town) } else { none })
  if towns.size == batch.size {
    edit least = fewest.get_or_insert(towns, design.size)
    least = min(least, design.size)
  }

  columns = batch.wall.columns()
  for at in from..batch.wall.rows * columns {
    cell = Cell { row: at / columns, column: at % columns }
    for part in parts.all_parts {
      design[cell] = part
      try_everything(batch, edit design, at + 1, edit fewest)
    }

    _ = design.swap_remove(cell)
  }
}

test "on small walls, the solver agrees with trying every design" {
  small = Batch {
    wall: each(wall_of(4, 'b', "PMT"), wall_of(3, 'b', "PM.T")),
    pattern: [:paris],
    size: 4,
    supply: Supply { slides: 2, flaps: 2, pockets: 1 },
  }

  var design = Design(), fewest = Map<List<Town>, Int>()
  try_everything(small, edit design, 0, edit fewest)
  expect fewest.size > 10

  towns = pattern_of("PMT")
  for digits in 0..81 {
    batch = Batch { ..small, pattern: List.filled_by(4, at => towns[digits / 3.pow(at) % 3]) }
    expect checked_answer(batch)?.size == fewest.get(batch.pattern)
  }
}

// Builds a machine of nine parts at most on the game's largest wall, and addresses 16 envelopes to
// wherever it puts them. The supply is just that machine's parts, two or more of them pockets.
fn full_size_batch(edit rng: Rng) -> Batch? {
  hopper = 1 + rng.below(5)
  var design = Design(), fall = machine.from_hopper(hopper, 16)
  for _ in 0..7 {
    for cell in machine.busy_cells(fall.falling) {
      if design.size < 9 and rng.chance(0.7) {
        design[cell] = parts.all_parts[rng.below(parts.all_parts.size)]
      }
    }

    fall.cross_row(design)
    if fall.falling.any(each => not 0 <= each.cell.column < 7) { return none }
  }

  if not fall.held.is_empty() or used(design, :pocket) < 2 { return none }
  landings = fall.falling.sorted_by(each => each.envelope).map(each => each.cell.column)
  var towns = pattern_of("MPST"), sacks = List<Town?>.filled(7, none)
  for column in landings {
    if sacks[column] is none { sacks[column] = try towns.pop() }
  }

  Batch {
    wall: Wall { rows: 7, hopper, sacks },
    pattern: landings.filter_map(column => sacks[column]),
    size: 16,
    supply: Supply {
      slides: used(design, :slide),
      flaps: used(design, :flap),
      pockets: used(design, :pocket),
    },
  }
}

test "at full size, the solver agrees with the exhaustive search" (seed: Int) {
  set_time_limit(120s)
  var rng = random.new(seed)
  loop {
    batch = full_size_batch(edit rng) else continue
    best = checked_answer(batch) else panic("the machine that made a batch sorts it")

    // With one part fewer of some kind, it takes another design, or there's none.
    for supply in [
      Supply { ..batch.supply, slides: max(used(best, :slide) - 1, 0) },
      Supply { ..batch.supply, flaps: max(used(best, :flap) - 1, 0) },
      Supply { ..batch.supply, pockets: max(used(best, :pocket) - 1, 0) },
    ] {
      _ = checked_answer(Batch { ..batch, supply })
    }

    return
  }
}

// Few random batches need more than one of their pockets, so here are some that do.
test "the solver agrees with the exhaustive search where two pockets are needed" {
  (wall, pattern, supply, par) = each(
    (wall_of(7, 'c', ".TS.P.."), "TSTPTPSSTPTSTSPP", Supply { slides: 1, flaps: 4, pockets: 4 }, 7),
    (wall_of(7, 'c', "P.T.M.S"), "TSPMPTTPPMTMTTPT", Supply { slides: 0, flaps: 7, pockets: 2 }, 9),
    (wall_of(7, 'e', "..PTSM."), "TSPPMSSP", Supply { slides: 3, flaps: 4, pockets: 2 }, 9),
    (wall_of(7, 'e', "....T.S"), "TTSTTTSS", Supply { slides: 3, flaps: 3, pockets: 3 }, 8),
    (wall_of(7, 'd', ".S.PT.."), "TTSPPTSP", Supply { slides: 4, flaps: 3, pockets: 2 }, 7),
  )

  batch = Batch { wall, pattern: pattern_of(pattern), size: 16, supply }
  expect checked_answer(batch)?.size == par
  expect checked_answer(Batch { ..batch, supply: Supply { ..supply, pockets: 1 } }) is none
}

test "a design may need every row of the wall" {
  (rows, par) = each((6, none), (7, some(7)))
  batch = Batch {
    wall: wall_of(rows, 'a', ".......P"),
    pattern: [:paris],
    size: 16,
    supply: Supply { slides: 7 },
  }

  expect checked_answer(batch)?.size == par
}

// A flap can do a slide's job where only one envelope passes, but it may be needed further down.
test "the solver agrees with the exhaustive search on a few envelopes and a tight supply" {
  set_time_limit(120s)
  wall = wall_of(6, each('b', 'c', 'd'), "P.M..T")
  supply = Supply { slides: each(0..=4), flaps: each(1..=3) }
  towns = pattern_of("PMT")
  for digits in 0..27 {
    pattern = List.filled_by(3, at => towns[digits / 3.pow(at) % 3])
    _ = checked_answer(Batch { wall, pattern, size: 3, supply })
  }
}
