import ./campaign
import ./parts { design_of }

expect endings(outcome.run(campaign.puzzles[2].batch, design_of(`d1> c2< e2< f3\ d4U`), 5)) == """
  Envelope  1  2  3  4  5
  For       M  P  T  M  M
  Ended     M  P  _  M  U
  Astray          x

  Of 5: 3 sorted, 0 in a wrong sack, 1 in a pocket (U), 1 on the floor (_).
  """

expect score(3, 2) == "Sorted! Score: 3 parts. Par is 2, so there's a neater way."
expect score(2, 2) == "Sorted! Score: 2 parts. That's par!"
