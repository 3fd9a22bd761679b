import ./playing { enter, game_after, reply }

expect reply("f1/") == "There's no f1. This wall goes from a1 to e3."
expect reply("c1<") == "This batch comes with no flaps."
expect reply("next\nc1< c2<") == "This batch comes with only 1 flap."
expect reply("remove c1") == "There's no part at c1."
expect reply("c1/ b2/\nbest") == "You haven't sorted this batch yet."
expect reply("c1/\nclear") == reply("show")
expect reply("c1/\nclear\nundo") == reply("c1/")
expect reply("c1/ b2/\nrun\nclear\nbest") == reply("c1/ b2/")
expect reply("c1/\nplay 5\nplay 1\nshow") == reply("c1/")
expect reply("play 0").starts_with("The batches go from 1 to 12.")
expect reply("play 12\nnext").starts_with("The batches go from 1 to 12.")
expect reply("next\nc1< d2\\\nrun").contains("0 sorted, 6 in a wrong sack")
expect reply("next\nc1>\nrun").ends_with("`trace 1` follows the first stray.")
expect reply("trace 5") == "The envelopes go from 1 to 4."
expect reply("drop 0") == "The envelopes go from 1 to 4."
expect reply("trace a4") == "There's no a4. This wall goes from a1 to e3."
expect reply("run\nquit") == "You've sorted 0 of 12 batches, 0 at par."

test "a line is done whole or not at all, and a cell that it names twice counts once" {
  var game = Game()
  expect enter(edit game, "c1/ f1/") == "There's no f1. This wall goes from a1 to e3."
  expect enter(edit game, "c1/ b2<") == "This batch comes with no flaps."
  expect enter(edit game, "a1/ a2/ a3/ b1/ b2/") == "This batch comes with only 4 slides."
  expect game == Game()
  expect enter(edit game, "c1\\ c1/") == reply("c1/")
  expect enter(edit game, "remove c1 b2") == "There's no part at b2."
  expect enter(edit game, "remove c1 c1") == reply("show")
  expect enter(edit game, "undo") == reply("c1/")
}

test "`best` puts back the latest of the best designs, as one step for `undo`" {
  var game = game_after("c1/ b2/\nrun\nclear\nc2/ b3/\nrun\ne1/\nrun")
  expect enter(edit game, "best") == reply("c2/ b3/")
  expect enter(edit game, "undo") == reply("e1/ c2/ b3/")
}

test "a trace tells each way that an envelope can go astray" {
  (traced, ending) = each(
    ("5", "It ends in the pocket at c2."),
    ("c2", "Envelope  3  1\nFor       T  P\nGoing     |  |\nEnvelope 5 stays in the pocket."),
    ("1", "It ends on the floor."),
    ("2", "It ends in the Tokyo sack, which is the wrong one."),
    ("g1", "Nothing leaves g1."),
  )

  expect reply("play 9\nd1< c2U c3/ b4/ a5/ e2\\\ntrace {traced}").ends_with(ending)
}

test "an envelope in a pocket is only astray once the whole batch has dropped" {
  (lines, last_rows) = each(
    ("play 6\nc1< b2U d2/ b3\\ c4<\ndrop 1", "Ended     U"),
    ("play 6\nc1< b2U d2/ b3\\ c4<\ndrop 2", "Ended     U  P"),
    ("play 6\nc1< b2U d2/ b3\\ c4<\ndrop 3", "Ended     P  P  M"),
    ("play 6\nc1< b2U d2/ b3\\ c4<\ndrop 8", "Ended     P  P  M  M  P  P  M  M"),
    ("play 6\nc1< b2U\ndrop 2", "Ended     U  M\nAstray       x"),
    ("play 6\nc1< b2/ d2U\ndrop 2", "Ended     _  U\nAstray    x"),

    // Nothing will knock 5 loose.
    ("play 9\nd1< c2U\ndrop 5", "Ended     _  _  _  _  U\nAstray    x  x  x  x"),
    ("play 9\nd1< c2U\ndrop 6", "Ended     _  _  _  _  U  _\nAstray    x  x  x  x  x  x"),
    ("play 9\nd1< c2U\nrun", "Ended     _  _  _  _  U  _\nAstray    x  x  x  x  x  x"),
  )

  expect reply(lines).contains("\n{last_rows}\n\nOf ")
}

test "the scorecard shows the best score" {
  lines = reply("c1/ b2/ e3/\nrun\nbatches").lines().map(line => line.words().list().join(" "))
  expect lines[1] == "> 1 Save the Date 2 3" and lines[2] == "2 Both Families 2 -"
  expect lines[13] == "You've sorted 1 of 12 batches, 0 at par."
}

test "the whole game can be won at par" {
  var game = Game()
  for puzzle in campaign.puzzles {
    _ = enter(edit game, "{parts.shorthand(puzzle.solution)}\nrun\nnext")
  }

  expect game.standing() == "You've sorted 12 of 12 batches, 12 at par. The wedding is on!"
}

test "on a wall that sorts the batch, no pause marks an envelope astray" (seed: Int) {
  set_time_limit(120s)
  var game = game_after("surprise {seed}")
  for number in 1..=game.boards.size {
    puzzle = game.boards[number - 1].puzzle
    _ = enter(edit game, "play {number}\n{parts.shorthand(puzzle.solution)}")
    for count in 1..=puzzle.batch.size {
      paused = enter(edit game, "drop {count}")
      expect paused.contains("\nEnded") and not paused.contains("Astray")
    }
  }
}

test "a number far out of range is refused" {
  number = each(Int.min_value(), -1, 1 << 56, Int.max_value())
  expect reply("trace {number}") == "The envelopes go from 1 to 4."
  expect reply("drop {number}") == "The envelopes go from 1 to 4."
  expect reply("play {number}") == "The batches go from 1 to 12. `surprise` makes up another."
}

test "the farthest cells that can be typed are refused by name" {
  cell = each("a0", "z1", "z0", "a{1 << 56}", "z{1 << 56}")
  off_the_wall = "There's no {cell}. This wall goes from a1 to e3."
  expect reply("{cell}/") == off_the_wall and reply("trace {cell}") == off_the_wall
  expect reply("remove {cell}") == "There's no part at {cell}."
}
