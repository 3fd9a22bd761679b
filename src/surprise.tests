import ./exhaustive { can_sort, expect_par }
import ./game { Game }
import ./outcome
import ./playing { enter, game_after, reply }
import ./surprise_request { Count }

test "seeds deal varied batches that can be sorted" {
  set_time_limit(120s)
  var patterns = Set<List<Town>>()
  for seed in List.filled_by(40, at => at - 1) + [Int.min_value(), Int.max_value()] {
    dealt = invent(seed)
    expect dealt.batch.allows(dealt.solution) and outcome.sorts(dealt.batch, dealt.solution)
    expect 5 <= dealt.par() <= 8
    patterns.add(dealt.batch.pattern)
  }

  expect patterns.size > 30
}

expect invent(7) == invent(7)

// This seed once used a slide beside the wall to bring an envelope back.
expect invent(455).par() >= 5

test "no design at all beats a surprise's par" (seed: Int) {
  set_time_limit(120s)
  dealt = invent(seed)
  expect dealt.batch.size == 16 and 5 <= dealt.par() <= 8
  expect_par(dealt.batch, dealt.par())
}

expect deal(Request { seed: 7, count: 16 }) == invent(7)
expect deal(Request { seed: 7, count: 9 }) == deal(Request { seed: 7, count: 9 })

// Returns the par of a seed's first envelopes, once the exhaustive search has agreed with it.
fn checked_par(seed: Int, count: Count) -> Size? {
  full = invent(seed).batch
  wanted = Batch { wall: full.wall, pattern: full.pattern, size: count, supply: full.supply }
  dealt = deal(Request { seed, count }) else {
    expect not can_sort(wanted, Int.max_value())
    return none
  }

  expect dealt.batch == wanted
  expect_par(wanted, dealt.par())
  dealt.par()
}

test "a shorter surprise has a par of its own, or isn't dealt if it can't be sorted" {
  set_time_limit(120s)
  (seed, count, par) = each(
    (7, 4, some(3)),
    (2, 10, some(5)),
    (42, 5, some(0)),
    (42, 6, some(5)),
    (155, 4, some(1)),
    (37, 7, some(6)),  // The full batch takes only 5.
    (37, 6, none),
    (5, 7, none),
  )

  expect checked_par(seed, count) == par
}

test "at any length, no design beats par, and none sorts a batch that isn't dealt" (
  seed: Int,
  count: Count,
) {
  set_time_limit(120s)
  _ = checked_par(seed, count)
}

expect reply("surprise").starts_with("== Surprise ")

test "a surprise joins the list once, and keeps its design" {
  expect reply("surprise 3\nsurprise 4\nsurprise 3\nquit").contains("0 of 14 batches")
  expect reply("surprise 3\na1/\nplay 1\nsurprise 3") == reply("surprise 3\na1/\nplay 13")
}

test "a surprise with no seed is a new batch, even if it draws a seed that has been dealt" {
  var game = game_after("surprise 2\na1/\nsurprise 3\na1/")
  Random.below.answer_next(each(2, 3))
  expect enter(edit game, "surprise").contains("Fitted: 0")
  expect enter(edit game, "quit") == "You've sorted 0 of 15 batches, 0 at par."
}

test "a surprise with no seed passes over one that has been dealt at any length" {
  var game = game_after("surprise 2 4\nsurprise 3 15")
  Random.below.answer_next(2)
  expect enter(edit game, "surprise").starts_with("== Surprise 4 ==")
}

test "a count deals a surprise's wall, sacks and supply, with only its first envelopes" {
  expect reply("surprise 7 4") == """
    == Surprise 7 (4 envelopes) ==
    More guests! `surprise 7 4` deals this batch again.

    Hopper: MTST (4 envelopes, leftmost first)
    Sacks:  [T] Tokyo, [M] Madrid, [S] Sydney

          a   b   c   d   e   f   g
                  V
      1   .   .   .   .   .   .   .
      2   .   .   .   .   .   .   .
      3   .   .   .   .   .   .   .
      4   .   .   .   .   .   .   .
      5   .   .   .   .   .   .   .
      6   .   .   .   .   .   .   .
        _[T]_____[M]_____[S]_________

    Fitted: 0 (par 3). Spare: 3 slides, 4 flaps, 2 pockets.
    """
}

test "a shorter surprise is grouped as the full one is, and has its own par" {
  (request, hopper, par) = each(
    ("2 10", "MSSS MSSS MS (10", 5),
    ("7 8", "MTSTTTMT (8", 5),
    ("7 16", "MTSTTTMT MTSTTTMT (16", 5),
    ("42 5", "MMMMM (5", 0),
    ("42 6", "MMMMMT (6", 5),
    ("-7 4", "PMMT (4", 4),
    ("3 5", "PSTSP (5", 4),
    ("3 12", "PSTSPTST PSTS (12", 5),
  )

  opening = reply("surprise {request}")
  expect opening.contains("\nHopper: {hopper} envelopes,") and opening.contains("(par {par})")
}

test "a shorter surprise is played and scored on its own envelopes" {
  (lines, words) = each(
    ("7 4\nc1/ b2> c3< d4> b5>\nrun", "Score: 5 parts. Par is 3, so there's a neater way."),
    ("7 4\nc1> b2/ d2<\nhint", "This can't be bettered. Try: run"),
    ("7 4\nc1> b2/ d2<\nrun", "Score: 3 parts. That's par!"),
    ("7 16\nc1> b2/ d2<\nrun", "Of 16: 12 sorted, 4 in a wrong sack"),
    ("2 10\nrun", "Of 10: 0 sorted, 0 in a wrong sack, 0 in a pocket (U), 10 on the floor (_)."),
    ("2 10\nc1\\ d2> c3\\ e4> d5\\\nrun", "Score: 5 parts. That's par!"),
    ("2 10\ntrace 11", "The envelopes go from 1 to 10."),
    ("2 10\ndrop 11", "The envelopes go from 1 to 10."),

    // The bare wall sorts this one.
    ("42 5\nhint", "This can't be bettered. Try: run"),
    (
      "42 5\nrun",
      "Score: 0 parts. That's par!\nYour design: \nYou've sorted 1 of 13 batches, 1 at",
    ),
    ("42 5\na1/\nhint", "Try: remove a1"),
    ("42 5\nrun\na1/\nrun\nbest", "Fitted: 0 (par 0)"),
  )

  expect reply("surprise {lines}").contains(words)
}

test "each length of a surprise is a batch of its own" {
  var game = game_after("surprise 7 4\nc1> b2/ d2<\nrun\nsurprise 7 16\nc1> b2/\nrun")
  expect enter(edit game, "surprise 7 8").contains("Fitted: 0")
  expect enter(edit game, "undo") == "There's nothing to undo."
  expect enter(edit game, "surprise 7").contains("Fitted: 2")
  expect enter(edit game, "surprise 7 4").contains("Fitted: 3")
  expect enter(edit game, "batches").lines()[13..] == [
    "> 13  Surprise 7 (4 envelopes)    3     3",
    "  14  Surprise 7                  5     -",
    "  15  Surprise 7 (8 envelopes)    5     -",
    "You've sorted 1 of 15 batches, 1 at par.",
  ]
}

test "a count whose envelopes can't be sorted is refused, and changes nothing" {
  var game = Game()
  expect enter(edit game, "surprise 5 7")
    == "The first 7 envelopes of surprise 5 can't be sorted with its parts. Try another count."
  expect game == Game()
}

expect reply("help").contains(
  "is always the same)\n       surprise 42 8      the same, with only its first 8 envelopes\n"
)
