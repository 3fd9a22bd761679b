import random { Rng }
import ./game { Game }
import ./playing { enter, game_after, reply }
import ./surprise_request { Count }

// Fits some of the solution, and then parts at random, often until the supply has run out.
fn Game.muddle(edit self, edit rng: Rng) {
  puzzle = @boards[@current].puzzle
  wall = puzzle.batch.wall
  _ = @respond(:clear)
  _ = @respond(:fit(puzzle.solution.filter((_, _) => rng.chance(0.5))))
  for _ in 0..rng.below(40) {
    cell = Cell { row: rng.below(wall.rows), column: rng.below(wall.columns()) }
    part = parts.all_parts[rng.below(parts.all_parts.size)]
    _ = @respond(:fit(Map.of_pairs([(cell, part)])))
  }
}

// Types what each hint says to try, and expects that to end with a run at par. Returns each wall
// on the way, with the hint that it got.
fn Game.follow_hints(edit self) -> List<(Design, Text)> {
  var steps = List<(Design, Text)>()

  // At worst, every part has to come down, and all of the solution go up.
  board = @boards[@current]
  for _ in 0..=board.design.size + board.puzzle.par() {
    advice = enter(edit self, "hint")
    steps.push((@boards[@current].design, advice))
    (_, some(line)) = advice.cut_text("Try: ") else panic("no advice")
    answer = enter(edit self, line)
    if line == "run" {
      expect answer.contains("That's par!")
      return steps
    }

    // A line that's accepted draws the wall, and one that's refused says why.
    expect answer == enter(edit self, "show")
  }

  panic("the hints go on for too long")
}

expect reply("hint") == "One design at par has a slide at c1. Try: c1/"
expect reply("c2/ b3/\nhint") == "This can't be bettered. Try: run"

test "with none to spare, a hint names the first part of that kind that's out of place" {
  (lines, wanted, misplaced) = each(
    ("play 2\na1<", "flap at c1", "a1"),
    ("play 6\nc1< d4U", "pocket at b2", "d4"),
    ("a3/ e2/ a2/ e1\\", "slide at c1", "e1"),  // the highest
    ("a3/ e2/ a2/ c1/", "slide at b2", "a2"),   // and then the leftmost
    ("play 4\nc3< d4<", "flap at c1", "d4"),    // c3 only points the wrong way
    ("play 2\nc1/ d2<", "flap at c1", "d2"),    // both cells need another kind
  )

  expect reply("{lines}\nhint")
    == "One design at par has a {wanted}, but you have none to spare. Try: remove {misplaced}"
}

test "with all that's needed, a hint names the highest extra part, and then the leftmost" {
  (lines, extra) = each(
    ("c1/ b2/ e3/ a1/", "a1"),
    ("c1/ b2/ a1/ e3/", "a1"),
    ("c1/ b2/ a1/ e3/\nremove a1", "e3"),
    ("a3/ c1/ e2/ b2/", "e2"),
    ("a3/ c1/ e2/ b2/\nremove e2", "a3"),
    ("a3/ c1/ e2/ b2/\nremove e2\nundo", "e2"),

    // Its kind doesn't matter.
    ("play 7\na6\\ g2U a2> d1< e2/ d3< e4/ d5<", "a2"),
    ("play 7\na6\\ g2U a2> d1< e2/ d3< e4/ d5<\nremove a2", "g2"),
    ("play 7\na6\\ g2U a2> d1< e2/ d3< e4/ d5<\nremove a2\nremove g2", "a6"),
  )

  expect reply("{lines}\nhint") == "You have all that you need, and more. Try: remove {extra}"
}

test "a hint advises a part that can be fitted, if only by turning the last one around" {
  (lines, advice) = each(
    ("play 2\nc1<", "flap at c1. Try: c1>"),
    ("c1\\ a1/ a2/ a3/", "slide at c1. Try: c1/"),
    ("play 6\nc1< d2<", "pocket at b2. Try: b2U"),
    ("play 2\na1<\nremove a1", "flap at c1. Try: c1>"),
    ("play 2\na1<\nremove a1\nc1>", "slide at d2. Try: d2\\"),
  )

  expect reply("{lines}\nhint") == "One design at par has a {advice}"
}

test "a hint changes nothing" {
  after = each("show", "undo", "run")
  expect reply("play 2\nc1/ d2<\nhint\n{after}") == reply("play 2\nc1/ d2<\n{after}")
}

test "following the hints reaches par, even from a wrong start" {
  var game = game_after("play {each(1..=12)}\na1/ c1\\")
  _ = game.follow_hints()
  expect enter(edit game, "hint") == "This can't be bettered. Try: run"
  expect enter(edit game, "run\nquit") == "You've sorted 1 of 12 batches, 1 at par."
}

test "from any wall, each hint is accepted, and they end at par" (seed: Int) {
  set_time_limit(120s)
  var game = game_after("surprise {seed}"), rng = random.new(seed)
  for number in 1..=game.boards.size {
    _ = enter(edit game, "play {number}")
    game.muddle(edit rng)
    _ = game.follow_hints()
  }

  expect enter(edit game, "quit") == "You've sorted 13 of 13 batches, 13 at par. The wedding is on!"
}

test "hints end at par at any length, and leave the other lengths alone" (seed: Int, count: Count) {
  set_time_limit(120s)
  var game = game_after("surprise {seed} {if count == 16 { 4 } else { 16 }}")
  var rng = random.new(seed)
  game.muddle(edit rng)
  other = copy game.boards[12]

  // surprise.tests checks that only a batch that can't be sorted is refused.
  if enter(edit game, "surprise {seed} {count}").contains("can't be sorted") { return }
  game.muddle(edit rng)
  _ = game.follow_hints()
  expect game.boards[12] == other and game.boards[13].puzzle.batch.size == count
}

test "the same wall gets the same hint, however it was built" (seed: Int) {
  set_time_limit(120s)
  var game = game_after("surprise {seed}"), rng = random.new(seed)
  for number in 1..=game.boards.size {
    _ = enter(edit game, "play {number}")
    game.muddle(edit rng)

    // Following the hints passes through walls that get each kind of them.
    for (wall, advice) in game.follow_hints() {
      var fittings = wall.map((cell, part) => cell.name() + part.symbol())
      rng.shuffle(edit fittings)
      _ = enter(edit game, "clear")
      for fitting in fittings { _ = enter(edit game, fitting) }
      expect enter(edit game, "hint") == advice
    }
  }
}
