import ./campaign
import ./parts { design_of }

expect introduction(campaign.puzzles[2], design_of("d1> c2/")) == """
  == Cousins Abroad ==
  Three towns now. Two streams can share a sack.

  Hopper: MPTM MPTM (8 envelopes, leftmost first)
  Sacks:  [P] Paris, [M] Madrid, [T] Tokyo

        a   b   c   d   e   f   g
                    V
    1   .   .   .   >   .   .   .
    2   .   .   /   .   .   .   .
    3   .   .   .   .   .   .   .
    4   .   .   .   .   .   .   .
      _____[P]_____[M]_____[T]_____

  Fitted: 2 (par 3). Spare: 3 slides, 2 flaps.
  """

test "a note circles its cell" {
  note = Note { cell: Cell { row: 0, column: 2 }, text: "look" }
  drawn = draw(campaign.puzzles[0].batch.wall, design_of("c1U"), [note])
  expect drawn.lines()[2] == "  1   .   .  (U)  .   .    look"
}

expect ledger([("Envelope", ["9", "10"]), ("For", ["P", "M"])]) == """
  Envelope  9  10
  For       P   M
  """
