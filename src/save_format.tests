import ./command

fn after(lines: Str) -> Game {
  var game = Game()
  for line in lines.lines() {
    _ = game.respond(command.parse(line) else panic("a blank line"))
  }

  game
}

expect encode(Game()) == "chutes save 1\nat 1\nend\n"

test "a game is written with its undo steps, walls, best designs and surprises" {
  expect encode(after("c1/\nb2/\nrun\nsurprise 42")) == """
    chutes save 1
    batch 1
    undo
    undo c1/
    wall c1/ b2/
    best c1/ b2/
    surprise 42
    wall
    at 13
    end

    """
}

test "numbered batches rise, without the untouched ones, and surprises keep their order" {
  (lines, written) = each(
    ("c1/\nundo\nplay 12", "at 12"),
    ("c1/\nclear", "batch 1\nundo\nundo c1/\nwall\nat 1"),
    ("b2/ c1/\nrun\nundo", "batch 1\nwall\nbest c1/ b2/\nat 1"),
    ("play 6\nb2u\nplay 2\nc1>", "batch 2\nundo\nwall c1>\nbatch 6\nundo\nwall b2U\nat 2"),
    ("surprise 3\nsurprise -7\nsurprise 3", "surprise 3\nwall\nsurprise -7\nwall\nat 13"),
  )

  expect encode(after(lines)) == "chutes save 1\n{written}\nend\n"
}

test "a surprise that drew its own seed is written with that seed" {
  Random.below.answer_next(5)
  expect encode(after("surprise")) == "chutes save 1\nsurprise 5\nwall\nat 13\nend\n"
}
