import random { Rng }
import ./playing { enter, game_after, reply }
import ./surprise { Count }

expect reply("f1/") == "There's no f1. This wall goes from a1 to e3."
expect reply("c1<") == "This batch comes with no flaps."
expect reply("next\nc1< c2<") == "This batch comes with only 1 flap."
expect reply("remove c1") == "There's no part at c1."
expect reply("c1/ b2/\nbest") == "You haven't sorted this batch yet."
expect reply("c1/\nclear") == reply("show")
expect reply("c1/\nclear\nundo") == reply("c1/")
expect reply("c1/ b2/\nrun\nclear\nbest") == reply("c1/ b2/")
expect reply("c1/\nplay 5\nplay 1\nshow") == reply("c1/")
expect reply("play 0").starts_with("The batches go from 1 to 12.")
expect reply("play 12\nnext").starts_with("The batches go from 1 to 12.")
expect reply("next\nc1< d2\\\nrun").contains("0 sorted, 6 in a wrong sack")
expect reply("next\nc1>\nrun").ends_with("`trace 1` follows the first stray.")
expect reply("trace 5") == "The envelopes go from 1 to 4."
expect reply("drop 0") == "The envelopes go from 1 to 4."
expect reply("trace a4") == "There's no a4. This wall goes from a1 to e3."
expect reply("run\nquit") == "You've sorted 0 of 12 batches, 0 at par."

test "an envelope in a pocket is only astray once the whole batch has dropped" {
  (lines, last_rows) = each(
    ("play 6\nc1< b2U d2/ b3\\ c4<\ndrop 1", "Ended     U"),
    ("play 6\nc1< b2U d2/ b3\\ c4<\ndrop 2", "Ended     U  P"),
    ("play 6\nc1< b2U d2/ b3\\ c4<\ndrop 3", "Ended     P  P  M"),
    ("play 6\nc1< b2U d2/ b3\\ c4<\ndrop 8", "Ended     P  P  M  M  P  P  M  M"),
    ("play 6\nc1< b2U\ndrop 2", "Ended     U  M\nAstray       x"),
    ("play 6\nc1< b2/ d2U\ndrop 2", "Ended     _  U\nAstray    x"),

    // Nothing will knock 5 loose.
    ("play 9\nd1< c2U\ndrop 5", "Ended     _  _  _  _  U\nAstray    x  x  x  x"),
    ("play 9\nd1< c2U\ndrop 6", "Ended     _  _  _  _  U  _\nAstray    x  x  x  x  x  x"),
    ("play 9\nd1< c2U\nrun", "Ended     _  _  _  _  U  _\nAstray    x  x  x  x  x  x"),
  )

  expect reply(lines).contains("\n{last_rows}\n\nOf ")
}

test "the scorecard shows the best score" {
  lines = reply("c1/ b2/ e3/\nrun\nbatches").lines().map(line => line.words().list().join(" "))
  expect lines[1] == "> 1 Save the Date 2 3" and lines[2] == "2 Both Families 2 -"
  expect lines[13] == "You've sorted 1 of 12 batches, 0 at par."
}

test "the whole game can be won at par" {
  var game = Game()
  for puzzle in campaign.puzzles {
    _ = enter(edit game, "{parts.shorthand(puzzle.solution)}\nrun\nnext")
  }

  expect game.standing() == "You've sorted 12 of 12 batches, 12 at par. The wedding is on!"
}

expect reply("hint") == "One design at par has a slide at c1. Try: c1/"
expect reply("c2/ b3/\nhint") == "This can't be bettered. Try: run"

test "with none to spare, a hint names the first part of that kind that's out of place" {
  (lines, wanted, misplaced) = each(
    ("play 2\na1<", "flap at c1", "a1"),
    ("play 6\nc1< d4U", "pocket at b2", "d4"),
    ("a3/ e2/ a2/ e1\\", "slide at c1", "e1"),  // the highest
    ("a3/ e2/ a2/ c1/", "slide at b2", "a2"),   // and then the leftmost
    ("play 4\nc3< d4<", "flap at c1", "d4"),    // c3 only points the wrong way
    ("play 2\nc1/ d2<", "flap at c1", "d2"),    // both cells need another kind
  )

  expect reply("{lines}\nhint")
    == "One design at par has a {wanted}, but you have none to spare. Try: remove {misplaced}"
}

test "with all that's needed, a hint names the highest extra part, and then the leftmost" {
  (lines, extra) = each(
    ("c1/ b2/ e3/ a1/", "a1"),
    ("c1/ b2/ a1/ e3/", "a1"),
    ("c1/ b2/ a1/ e3/\nremove a1", "e3"),
    ("a3/ c1/ e2/ b2/", "e2"),
    ("a3/ c1/ e2/ b2/\nremove e2", "a3"),
    ("a3/ c1/ e2/ b2/\nremove e2\nundo", "e2"),

    // Its kind doesn't matter.
    ("play 7\na6\\ g2U a2> d1< e2/ d3< e4/ d5<", "a2"),
    ("play 7\na6\\ g2U a2> d1< e2/ d3< e4/ d5<\nremove a2", "g2"),
    ("play 7\na6\\ g2U a2> d1< e2/ d3< e4/ d5<\nremove a2\nremove g2", "a6"),
  )

  expect reply("{lines}\nhint") == "You have all that you need, and more. Try: remove {extra}"
}

test "a hint advises a part that can be fitted, if only by turning the last one around" {
  (lines, advice) = each(
    ("play 2\nc1<", "flap at c1. Try: c1>"),
    ("c1\\ a1/ a2/ a3/", "slide at c1. Try: c1/"),
    ("play 6\nc1< d2<", "pocket at b2. Try: b2U"),
    ("play 2\na1<\nremove a1", "flap at c1. Try: c1>"),
    ("play 2\na1<\nremove a1\nc1>", "slide at d2. Try: d2\\"),
  )

  expect reply("{lines}\nhint") == "One design at par has a {advice}"
}

test "a hint changes nothing" {
  after = each("show", "undo", "run")
  expect reply("play 2\nc1/ d2<\nhint\n{after}") == reply("play 2\nc1/ d2<\n{after}")
}

test "following the hints reaches par, even from a wrong start" {
  var game = game_after("play {each(1..=12)}\na1/ c1\\")
  for _ in 0..15 {
    (_, advice) = enter(edit game, "hint").cut_text("Try: ")
    _ = enter(edit game, advice else panic("no advice"))
  }

  expect game.standing() == "You've sorted 1 of 12 batches, 1 at par."
}

// Fits some of the solution, and then parts at random, often until the supply has run out.
fn Game.muddle(edit self, edit rng: Rng) {
  puzzle = @boards[@current].puzzle
  wall = puzzle.batch.wall
  _ = @respond(:clear)
  _ = @respond(:fit(puzzle.solution.filter((_, _) => rng.chance(0.5))))
  for _ in 0..rng.below(40) {
    cell = Cell { row: rng.below(wall.rows), column: rng.below(wall.columns()) }
    part = parts.all_parts[rng.below(parts.all_parts.size)]
    _ = @respond(:fit(Map.of_pairs([(cell, part)])))
  }
}

// Types what each hint says to try, and returns the reply to the run that they end with.
fn Game.follow_hints(edit self) -> Text {
  // At worst, every part has to come down, and all of the solution go up.
  board = @boards[@current]
  for _ in 0..=board.design.size + board.puzzle.par() {
    (_, some(line)) = enter(edit self, "hint").cut_text("Try: ") else panic("no advice")
    if line == "run" { return enter(edit self, line) }

    // A line that's accepted draws the wall, and one that's refused says why.
    answer = enter(edit self, line)
    expect answer == enter(edit self, "show")
  }

  panic("the hints go on for too long")
}

test "from any wall, each hint is accepted, and they end at par" (seed: Int) {
  set_time_limit(120s)
  var game = game_after("surprise {seed}"), rng = random.new(seed)
  for number in 1..=game.boards.size {
    _ = enter(edit game, "play {number}")
    game.muddle(edit rng)
    expect game.follow_hints().contains("That's par!")
  }

  expect game.standing() == "You've sorted 13 of 13 batches, 13 at par. The wedding is on!"
}

test "hints end at par at any length, and leave the other lengths alone" (seed: Int, count: Count) {
  set_time_limit(120s)
  var game = game_after("surprise {seed} {if count == 16 { 4 } else { 16 }}")
  var rng = random.new(seed)
  game.muddle(edit rng)
  other = copy game.boards[12]

  // surprise.tests checks that only a batch that can't be sorted is refused.
  if enter(edit game, "surprise {seed} {count}").contains("can't be sorted") { return }
  game.muddle(edit rng)
  expect game.follow_hints().contains("That's par!")
  expect game.boards[12] == other and game.boards[13].puzzle.batch.size == count
}

test "the same wall gets the same hint, however it was built" (seed: Int) {
  set_time_limit(120s)
  var game = game_after("surprise {seed}"), rng = random.new(seed)
  for number in 1..=game.boards.size {
    _ = enter(edit game, "play {number}")
    game.muddle(edit rng)

    // Following the hints passes through walls that get each kind of them.
    loop {
      advice = enter(edit game, "hint")
      var fittings = game.boards[number - 1].design.map((cell, part) => cell.name() + part.symbol())
      rng.shuffle(edit fittings)
      _ = enter(edit game, "clear")
      for fitting in fittings { _ = enter(edit game, fitting) }
      expect enter(edit game, "hint") == advice

      (_, some(line)) = advice.cut_text("Try: ") else panic("no advice")
      if line == "run" { break }
      _ = enter(edit game, line)
    }
  }
}

test "on a wall that sorts the batch, no pause marks an envelope astray" (seed: Int) {
  set_time_limit(120s)
  var game = game_after("surprise {seed}")
  for number in 1..=game.boards.size {
    puzzle = game.boards[number - 1].puzzle
    _ = enter(edit game, "play {number}\n{parts.shorthand(puzzle.solution)}")
    for count in 1..=puzzle.batch.size {
      paused = enter(edit game, "drop {count}")
      expect paused.contains("\nEnded") and not paused.contains("Astray")
    }
  }
}

expect reply("surprise").starts_with("== Surprise ")

test "a surprise joins the list once, and keeps its design" {
  expect reply("surprise 3\nsurprise 4\nsurprise 3\nquit").contains("0 of 14 batches")
  expect reply("surprise 3\na1/\nplay 1\nsurprise 3") == reply("surprise 3\na1/\nplay 13")
}

test "a surprise with no seed is a new batch, even if it draws a seed that has been dealt" {
  var game = game_after("surprise 2\na1/\nsurprise 3\na1/")
  Random.below.answer_next(each(2, 3))
  expect enter(edit game, "surprise").contains("Fitted: 0")
  expect game.standing() == "You've sorted 0 of 15 batches, 0 at par."
}

test "a surprise with no seed passes over one that has been dealt at any length" {
  var game = game_after("surprise 2 4\nsurprise 3 15")
  Random.below.answer_next(2)
  expect enter(edit game, "surprise").starts_with("== Surprise 4 ==")
}

test "a count deals a surprise's wall, sacks and supply, with only its first envelopes" {
  expect reply("surprise 7 4") == """
    == Surprise 7 (4 envelopes) ==
    More guests! `surprise 7 4` deals this batch again.

    Hopper: MTST (4 envelopes, leftmost first)
    Sacks:  [T] Tokyo, [M] Madrid, [S] Sydney

          a   b   c   d   e   f   g
                  V
      1   .   .   .   .   .   .   .
      2   .   .   .   .   .   .   .
      3   .   .   .   .   .   .   .
      4   .   .   .   .   .   .   .
      5   .   .   .   .   .   .   .
      6   .   .   .   .   .   .   .
        _[T]_____[M]_____[S]_________

    Fitted: 0 (par 3). Spare: 3 slides, 4 flaps, 2 pockets.
    """
}

test "a shorter surprise is grouped as the full one is, and has its own par" {
  (request, hopper, par) = each(
    ("2 10", "MSSS MSSS MS (10", 5),
    ("7 8", "MTSTTTMT (8", 5),
    ("7 16", "MTSTTTMT MTSTTTMT (16", 5),
    ("42 5", "MMMMM (5", 0),
    ("42 6", "MMMMMT (6", 5),
    ("-7 4", "PMMT (4", 4),
    ("3 5", "PSTSP (5", 4),
    ("3 12", "PSTSPTST PSTS (12", 5),
  )

  opening = reply("surprise {request}")
  expect opening.contains("\nHopper: {hopper} envelopes,") and opening.contains("(par {par})")
}

test "a shorter surprise is played and scored on its own envelopes" {
  (lines, words) = each(
    ("7 4\nc1/ b2> c3< d4> b5>\nrun", "Score: 5 parts. Par is 3, so there's a neater way."),
    ("7 4\nc1> b2/ d2<\nhint", "This can't be bettered. Try: run"),
    ("7 4\nc1> b2/ d2<\nrun", "Score: 3 parts. That's par!"),
    ("7 16\nc1> b2/ d2<\nrun", "Of 16: 12 sorted, 4 in a wrong sack"),
    ("2 10\nrun", "Of 10: 0 sorted, 0 in a wrong sack, 0 in a pocket (U), 10 on the floor (_)."),
    ("2 10\nc1\\ d2> c3\\ e4> d5\\\nrun", "Score: 5 parts. That's par!"),
    ("2 10\ntrace 11", "The envelopes go from 1 to 10."),
    ("2 10\ndrop 11", "The envelopes go from 1 to 10."),

    // The bare wall sorts this one.
    ("42 5\nhint", "This can't be bettered. Try: run"),
    (
      "42 5\nrun",
      "Score: 0 parts. That's par!\nYour design: \nYou've sorted 1 of 13 batches, 1 at",
    ),
    ("42 5\na1/\nhint", "Try: remove a1"),
    ("42 5\nrun\na1/\nrun\nbest", "Fitted: 0 (par 0)"),
  )

  expect reply("surprise {lines}").contains(words)
}

test "each length of a surprise is a batch of its own" {
  var game = game_after("surprise 7 4\nc1> b2/ d2<\nrun\nsurprise 7 16\nc1> b2/\nrun")
  expect enter(edit game, "surprise 7 8").contains("Fitted: 0")
  expect enter(edit game, "undo") == "There's nothing to undo."
  expect enter(edit game, "surprise 7").contains("Fitted: 2")
  expect enter(edit game, "surprise 7 4").contains("Fitted: 3")
  expect enter(edit game, "batches").lines()[13..] == [
    "> 13  Surprise 7 (4 envelopes)    3     3",
    "  14  Surprise 7                  5     -",
    "  15  Surprise 7 (8 envelopes)    5     -",
    "You've sorted 1 of 15 batches, 1 at par.",
  ]
}

test "a count whose envelopes can't be sorted is refused, and changes nothing" {
  var game = Game()
  expect enter(edit game, "surprise 5 7")
    == "The first 7 envelopes of surprise 5 can't be sorted with its parts. Try another count."
  expect game == Game()
}

expect reply("help").contains(
  "is always the same)\n       surprise 42 8      the same, with only its first 8 envelopes\n"
)

test "a number far out of range is refused" {
  number = each(Int.min_value(), -1, 1 << 56, Int.max_value())
  expect reply("trace {number}") == "The envelopes go from 1 to 4."
  expect reply("drop {number}") == "The envelopes go from 1 to 4."
  expect reply("play {number}") == "The batches go from 1 to 12. `surprise` makes up another."
}

test "the farthest cells that can be typed are refused by name" {
  cell = each("a0", "z1", "z0", "a{1 << 56}", "z{1 << 56}")
  off_the_wall = "There's no {cell}. This wall goes from a1 to e3."
  expect reply("{cell}/") == off_the_wall and reply("trace {cell}") == off_the_wall
  expect reply("remove {cell}") == "There's no part at {cell}."
}
