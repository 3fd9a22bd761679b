import ./batch { Supply, pattern_of, wall_of }
import ./exhaustive { can_sort }
import ./outcome

test "a batch that can't be sorted has no design" {
  (sacks, flaps) = each(("P.M", 0), ("P..", 3), ("P....M", 3))
  expect smallest_design(Batch {
    wall: wall_of(3, 'b', sacks),
    pattern: pattern_of("PM"),
    size: 4,
    supply: Supply { slides: 4, flaps },
  }) is none
}

// Returns the solver's answer, once the exhaustive search has agreed with it.
fn checked_answer(batch: Batch) -> Design? {
  best = smallest_design(batch) else {
    expect not can_sort(batch, Int.max_value())
    return none
  }

  expect batch.allows(best) and outcome.sorts(batch, best)
  expect can_sort(batch, best.size)
  expect best.is_empty() or not can_sort(batch, best.size - 1)
  best
}

// Runs every allowed design that adds to `design` from cell number `from` on, with no shortcuts.
// For each order in which some design fills the sacks, it records the fewest parts that do.
fn try_everything(batch: Batch, edit design: Design, from: Int, edit fewest: Map<List<Town>, Int>) {
  if not batch.allows(design) { return }
  endings = outcome.run(batch, design, batch.size).endings
  towns = endings.filter_map(each => if each.place is :sack(town) { some(town) } else { none })
  if towns.size == batch.size {
    edit least = fewest.get_or_insert(towns, design.size)
    least = min(least, design.size)
  }

  columns = batch.wall.columns()
  for at in from..batch.wall.rows * columns {
    cell = Cell { row: at / columns, column: at % columns }
    for part in parts.all_parts {
      design[cell] = part
      try_everything(batch, edit design, at + 1, edit fewest)
    }

    _ = design.swap_remove(cell)
  }
}

test "on small walls, the solver agrees with trying every design" {
  small = Batch {
    wall: each(wall_of(4, 'b', "PMT"), wall_of(3, 'b', "PM.T")),
    pattern: [:paris],
    size: 4,
    supply: Supply { slides: 2, flaps: 2, pockets: 1 },
  }

  var design = Design(), fewest = Map<List<Town>, Int>()
  try_everything(small, edit design, 0, edit fewest)
  expect fewest.size > 10

  towns = pattern_of("PMT")
  for digits in 0..81 {
    batch = Batch { ..small, pattern: List.filled_by(4, at => towns[digits / 3.pow(at) % 3]) }
    expect checked_answer(batch)?.size == fewest.get(batch.pattern)
  }
}
