import ./campaign
import ./expected
import ./parts { Part, design_of }

const two_by_two = campaign.puzzles[5].batch
const solved = design_of(`c1< b2U d2/ b3\ c4<`)
const b2 = Cell { row: 1, column: 1 }

// Only the first envelope reaches this pocket.
const trap = design_of("c1< b2> c3< b4U")

expect follow(two_by_two, solved, 3) == """
  Envelope 3, for Madrid:

        a   b   c   d   e
                V
    1   .   .  (<)  .   .    goes left, and flips the flap
    2   .  (U)  .   /   .    knocks 1 loose, and goes ahead of it
    3   .  (\\)  .   .   .    slides right
    4   .   .  (>)  .   .    goes right, and flips the flap
    5   .   .   .  (.)  .    falls
      _____[P]_____[M]_____

  It ends in the Madrid sack, where it belongs.
  """

expect follow(two_by_two, solved, 1).lines()[5].ends_with(".    waits until 3 knocks it loose")
expect follow(two_by_two, trap, 1).ends_with("It ends in the pocket at b4.")
expect follow(two_by_two, trap, 2).ends_with("It ends in the Madrid sack, which is the wrong one.")

test "an envelope can be followed off the edge" {
  text = follow(two_by_two, design_of("c1/ b2/ a3/"), 8)
  expect text.count("falls beside the wall") == 2 and text.ends_with("It ends on the floor.")
}

expect watch(two_by_two, solved, b2) == """
  These leave b2, in this order:
  Envelope  3  1  7  5
  For       M  P  M  P
  Going     |  |  |  |
  """

expect watch(two_by_two, trap, Cell { row: 3, column: 1 })
  == "Nothing leaves b4.\nEnvelope 1 stays in the pocket."

expect pause_after(two_by_two, solved, 2) == """
  After 2 envelopes:

        a   b   c   d   e
                V
    1   .   .   <   .   .
    2   .  (U)  .   /   .    b2 holds 1
    3   .   \\   .   .   .
    4   .   .   >   .   .
    5   .   .   .   .   .
      _____[P]_____[M]_____

  Envelope  1  2
  For       P  P
  Ended     U  P

  Of 2: 1 sorted, 0 in a wrong sack, 1 in a pocket (U), 0 on the floor (_).
  """

type Level = Int where 0 <= it < 12

test "every trace and pause agrees with the model" (level: Level, cells: [Part?; 49]) {
  set_time_limit(120s)
  batch = campaign.puzzles[level].batch
  columns = batch.wall.columns()
  wall = List.filled_by(batch.wall.rows * columns, at => Cell {
    row: at / columns,
    column: at % columns,
  })

  var design = Design()
  for at, cell in wall {
    if cells[at] is some(part) { design[cell] = part }
  }

  for envelope in 1..=batch.size {
    expect follow(batch, design, envelope) == expected.envelope_trace(batch, design, envelope)
    expect pause_after(batch, design, envelope) == expected.pause(batch, design, envelope)
  }

  for cell in wall {
    expect watch(batch, design, cell) == expected.cell_trace(batch, design, cell)
  }
}
