// Draws the turns of a random sitting. Each is a line to type, and the model's reply to it.
import random { Rng }
import ./command
import ./expected { name }
import ./parts { Cell, Design, Part }
import ./puzzle { Puzzle }
import ./sitting { Desk, Sitting, as_typed }
import ./surprise
import ./surprise_request { Count, Request }

// These seeds have a par of 5, so they're quick to deal as the tests are built.
const surprises = [2, 3, 5].map(seed => (seed, surprise.invent(seed)))

// 42 5 has a par of 0, and 37 6 can't be sorted.
const seeds_and_counts = [(2, 3), (2, 4), (2, 10), (2, 16), (3, 5), (3, 17), (42, 5), (37, 6)]

fn first_envelopes(seed: Int, count: Int) -> Puzzle? {
  surprise.deal(Request { seed, count: try Count.of(count) })
}

// It's often under the hopper or next to that, and sometimes off the wall.
fn random_cell(edit rng: Rng, desk: Desk) -> Cell {
  wall = desk.puzzle.batch.wall
  if rng.chance(0.7) {
    return Cell { row: rng.below(wall.rows), column: wall.hopper - 1 + rng.below(3) }
  }

  Cell { row: rng.below(wall.rows + 2) - 1, column: rng.below(wall.sacks.size + 1) }
}

fn random_part(edit rng: Rng) -> Part { parts.all_parts[rng.below(parts.all_parts.size)] }

fn random_change(edit rng: Rng, edit desk: Desk) -> (Text, Text) {
  cell = random_cell(edit rng, desk)
  match rng.below(12) {
    0 | 1 => {
      part = random_part(edit rng)
      side = if part is :slide(to) | :flap(to) { " {to}" } else { "" }
      ("{part.kind()} {name(cell)}{side}", desk.fit(Map.of_pairs([(cell, part)])))
    }
    2 | 3 => {
      var fittings = Design()
      for _ in 0..=rng.below(3) {
        fittings[random_cell(edit rng, desk)] = random_part(edit rng)
      }

      (as_typed(fittings), desk.fit(fittings))
    }
    4 | 5 if desk.puzzle.solution.is_empty() => ("clear", desk.change_to(Map()))
    4 | 5 => (as_typed(desk.puzzle.solution), desk.fit(desk.puzzle.solution))
    6 | 7 => {
      choices = desk.design.keys() + [cell]
      cells = List.filled_by(1 + rng.below(3), _ => choices[rng.below(choices.size)])
      ("remove {cells.map(name).join(" ")}", desk.remove(cells))
    }
    8 => ("clear", desk.change_to(Map()))
    9 => ("best", desk.put_back_best())
    else => ("undo", desk.undo())
  }
}

pub fn random_turn(edit rng: Rng, edit model: Sitting) -> (Text, Text) {
  batch_number = rng.below(model.desks.size + 2)
  (seed, dealt) = surprises[rng.below(surprises.size)]
  edit desk = model.desks[model.at]
  cell = random_cell(edit rng, desk)
  envelope = rng.below(desk.puzzle.batch.size + 2)
  match rng.below(100) {
    0..=14 => ("run", model.run())
    15..=24 => ("hint", desk.hint())
    25..=29 => ("trace {envelope}", desk.trace_envelope(envelope))
    30..=34 => ("trace {name(cell)}", desk.trace_cell(cell))
    35..=39 => ("drop {envelope}", desk.pause(envelope))
    40..=42 => ("play {batch_number}", model.play(batch_number))
    43 => ("next", model.play(model.at + 2))
    44 => ("surprise {seed}", model.deal(dealt))
    45 | 46 => ("batches", model.scorecard())
    47 => ("show", desk.show())
    48 => ("help", command.help)
    49 => ("{name(cell)}/ oops", "Write it like this: c1< b2U d2/")
    50..=52 => {
      (named, count) = seeds_and_counts[rng.below(seeds_and_counts.size)]
      ("surprise {named} {count}", model.deal_first(named, count, first_envelopes(named, count)))
    }
    else => random_change(edit rng, edit desk)
  }
}
