import random
import ./expected
import ./playing { game_after }

expect encode(Game()) == "chutes save 1\nat 1\nend\n"

test "a game is written with its undo steps, walls, best designs and surprises" {
  expect encode(game_after("c1/\nb2/\nrun\nsurprise 42")) == """
    chutes save 1
    batch 1
    undo
    undo c1/
    wall c1/ b2/
    best c1/ b2/
    surprise 42
    wall
    at 13
    end

    """
}

test "numbered batches rise, without the untouched ones, and surprises keep their order" {
  (lines, written) = each(
    ("c1/\nundo\nplay 12", "at 12"),
    ("c1/\nclear", "batch 1\nundo\nundo c1/\nwall\nat 1"),
    ("b2/ c1/\nrun\nundo", "batch 1\nwall\nbest c1/ b2/\nat 1"),
    ("play 6\nb2u\nplay 2\nc1>", "batch 2\nundo\nwall c1>\nbatch 6\nundo\nwall b2U\nat 2"),
    ("surprise 3\nsurprise -7\nsurprise 3", "surprise 3\nwall\nsurprise -7\nwall\nat 13"),
  )

  expect encode(game_after(lines)) == "chutes save 1\n{written}\nend\n"
}

test "a surprise that drew its own seed is written with that seed" {
  Random.below.answer_next(5)
  expect encode(game_after("surprise")) == "chutes save 1\nsurprise 5\nwall\nat 13\nend\n"
}

test "a game reads back just as it was" {
  game = game_after(
    each(
      "",
      "c1/ b2/",  // It would sort the batch, but hasn't been run.
      "c1/\nb2/\ne3/\nrun\nclear\nplay 12\ng7U a1>",
      "surprise 3\na1/\nsurprise {Int.min_value()}\nplay 2",
    )
  )

  expect decode(encode(game)) == game
}

test "a file that's laid out loosely is the same game" {
  loose = each(
    "chutes save 1\nbatch 6\nwall b2U c1<\nat 6\nend",
    "\n  chutes  save 1 \r\n\r\nbatch   6\r\n\twall c1<  b2U \r\nat 6\r\nend\r\n \n\n",
    "chutes save 1\nbatch 1\nwall\nbatch 6\nwall c1< b2U\nbatch 12\nwall\nat 6\nend\n",
    "\u{feff}chutes save 1\nbatch 06\nwall C1< B2u\nat +6\nend\n",
  )

  expect encode(decode(loose)) == "chutes save 1\nbatch 6\nwall c1< b2U\nat 6\nend\n"
}

test "an undo step that changes nothing is kept" {
  text = "chutes save 1\nbatch 1\nundo c1/\nundo c1/\nwall c1/\nat 1\nend\n"
  expect encode(decode(text)) == text
}

test "each length of a surprise has its own heading and its own work" {
  text = """
    chutes save 1
    surprise 7 4
    undo
    wall c1> b2/ d2<
    best c1> b2/ d2<
    surprise 7
    wall a1/
    surprise 7 15
    wall
    surprise 42 5
    wall
    best
    at 14
    end

    """

  game = decode(text)
  expect game.boards[12..].map(board => board.puzzle.batch.size) == [4, 16, 15, 5]
  expect encode(game) == text
}

test "a count of 16 is read, but never written" {
  expect encode(decode("chutes save 1\nsurprise 7 16\nwall\nat 13\nend\n"))
    == "chutes save 1\nsurprise 7\nwall\nat 13\nend\n"
}

fn complaint(text: Str) -> Text {
  _ = decode(text) catch fault { return "{fault.line_number}: {fault.reason}" }
  "accepted"
}

test "a file has to begin with its header" {
  expect complaint(each("chutes save 2\n", "chutes save\n", "chutes save 1 1\n", "at 1\nend\n"))
    == "1: Expected `chutes save 1` here."
  expect complaint(each("\n", " ")) == "2: The file stops early. Expected `chutes save 1`."
}

test "a bad file is refused at the first line that's at fault" {
  // These follow the header, and a bar stands for the end of a line.
  (lines, wanted) = each(
    ("", "2: The file stops early. Expected the next batch or `at`."),
    ("batch 1|undo", "4: The file stops early. Expected `undo` or `wall`."),
    ("at 1|", "3: The file stops early. Expected `end` by itself."),
    ("at 1|| |", "5: The file stops early. Expected `end` by itself."),
    ("dance|at 1|end", "2: Expected the next batch or `at` here."),
    ("AT 1|end", "2: Expected the next batch or `at` here."),
    ("wall|at 1|end", "2: Expected the next batch or `at` here."),
    ("end", "2: Expected the next batch or `at` here."),
    ("batch 1|batch 2|wall", "3: Expected `undo` or `wall` here."),
    ("batch 1|best c1/ b2/|wall", "3: Expected `undo` or `wall` here."),
    ("surprise 3|at 1|end", "3: Expected `undo` or `wall` here."),
    ("batch 1|wall|undo", "4: Expected the next batch or `at` here."),
    ("batch 1|wall|wall", "4: Expected the next batch or `at` here."),
    ("batch 1|wall|best c1/ b2/|best c1/ b2/", "5: Expected the next batch or `at` here."),
    ("at 1|at 1|end", "3: Expected `end` by itself here."),
    ("at 1|end now", "3: Expected `end` by itself here."),
    ("at 1|end||end", "5: Nothing can come after `end`."),
    ("batch|wall", "2: `batch` takes one whole number."),
    ("surprise 99999999999999999999|wall", "2: `surprise` takes one or two whole numbers."),
    ("surprise|wall", "2: `surprise` takes one or two whole numbers."),
    ("surprise 3 x|wall", "2: `surprise` takes one or two whole numbers."),
    ("surprise 3 8 2|wall", "2: `surprise` takes one or two whole numbers."),
    ("surprise 3 3|wall", "2: A surprise has from 4 to 16 envelopes."),
    ("surprise 3|wall|surprise 3 17|oops", "4: A surprise has from 4 to 16 envelopes."),
    ("at 1 2|end", "2: `at` takes one whole number."),
    ("batch 0|wall", "2: The numbered batches go from 1 to 12."),
    ("batch 13|wall", "2: The numbered batches go from 1 to 12."),
    ("batch 2|wall|batch 2|wall", "4: Batch 2 is given twice."),
    ("batch 2|wall|batch 1|wall", "4: Batch 1 can't come after batch 2."),
    ("surprise 3|wall|batch 1|wall", "4: A numbered batch can't come after a surprise."),
    ("surprise 3|wall|surprise 2|wall|surprise 03", "6: Surprise 3 is given twice."),
    ("surprise 7 16|wall|surprise 7 4|wall|surprise 7|wall", "6: Surprise 7 is given twice."),
    ("surprise 7 4|wall|surprise 7 +04|wall", "4: Surprise 7 (4 envelopes) is given twice."),
    (
      "surprise 5 7|oops",
      "2: The first 7 envelopes of surprise 5 can't be sorted with its parts. Try another count.",
    ),
    ("surprise 7 8|wall|best c1> b2/ d2<", "4: This design doesn't sort its batch."),
    ("surprise 42 6|wall|best", "4: This design doesn't sort its batch."),
    ("at 0|end", "2: The batches go from 1 to 12."),
    ("at {Int.min_value()}|end", "2: The batches go from 1 to 12."),
    ("surprise 3|wall|at 14|oops", "4: The batches go from 1 to 13."),
    ("|batch 1|wall c1/ b2/|best c1/|at 13|end", "5: This design doesn't sort its batch."),
    ("batch 1|wall|best", "4: This design doesn't sort its batch."),
  )

  expect complaint("chutes save 1\n{lines.replace("|", "\n")}") == wanted
}

test "an undo step, a wall and a best all have to be ones that could be built" {
  (before, line_number) = each(("undo", 3), ("undo\nundo", 4), ("wall", 3), ("wall\nbest", 4))
  (extra, reason) = each(
    ("c1/", "c1 is named twice."),
    ("C01\\", "c1 is named twice."),
    ("f1/", "There's no f1. This wall goes from a1 to e3."),
    ("a0/", "There's no a0. This wall goes from a1 to e3."),
    ("a4/", "There's no a4. This wall goes from a1 to e3."),
    ("e1/ e2/ e3/", "This batch comes with only 4 slides."),
    ("e1U", "This batch comes with no pockets."),
    ("e1", "Write parts like this: c1< b2U d2/"),
  )

  expect complaint("chutes save 1\nbatch 1\n{before} c1/ b2/ {extra}\n")
    == "{line_number}: {reason}"
}

test "an edit is never blamed on an earlier line, and never earns a score" (seed: Int, junk: Text) {
  var rng = random.new(seed)
  whole = encode(game_after("c1/\nb2/\nrun\nnext\nc1> d2\\\nrun\nclear\nplay 6\nb2U"))
  choices = whole.words().map(word => "{word}") + ["", "\n", junk]
  for _ in 0..50 {
    var lines = whole.lines().map(line => line.words().map(word => "{word}"))
    at = rng.below(lines.size)
    word = rng.below(lines[at].size)
    lines[at][word] = choices[rng.below(choices.size)]
    game = decode(lines.map(words => words.join(" ")).join("\n")) catch fault {
      expect fault.line_number > at
      continue
    }

    expect decode(encode(game)) == game
    for board in game.boards {
      if board.best is some(best) {
        expect expected.first_stray(board.puzzle.batch, best) is none
      }
    }
  }
}
