import ./parts { design_of }

expect parse(" \t") is none
expect parse("  RUN ") == :run
expect parse("trace 3") == :trace_envelope(3)
expect parse("trace a3") == :trace_cell(Cell { row: 2, column: 0 })
expect parse("play 12") == :play(12)
expect parse("surprise -7 +4") == :surprise(Request { seed: -7, count: 4 })
expect parse("surprise 42 16") == parse("surprise 42")
expect parse("slide C2 left") == :fit(design_of("c2/"))
expect parse("flap c2 r") == :fit(design_of("c2>"))
expect parse("pocket c2") == :fit(design_of("c2U"))
expect parse("c1< b2u c1>") == :fit(design_of("c1> b2U"))
expect parse("remove a1 b3") == :remove([Cell { row: 0, column: 0 }, Cell { row: 2, column: 1 }])
expect parse("dance") fails NotUnderstood { advice: "That isn't a command. Try `help`." }

test "a mistyped command gets an example" {
  (line, example) = each(
    ("slide c2", "slide c2 left"),
    ("flap c2 up", "flap c2 right"),
    ("pocket", "pocket c2"),
    ("pocket c2 left", "pocket c2"),
    ("remove", "remove c2"),
    ("remove c2 it", "remove c2"),
    ("play 99999999999999999999", "play 3"),
    ("trace", "trace 3, or trace c2"),
    ("drop c2", "drop 3"),
    ("surprise me", "surprise 42"),
    ("surprise me 3", "surprise 42"),
    ("surprise 42 x", "surprise 42"),
    ("surprise 42 4.5", "surprise 42"),
    ("surprise 42 -", "surprise 42"),
    ("surprise 42 -+8", "surprise 42"),
    ("surprise 42 8 2", "surprise 42"),
    ("surprise 42 3 2", "surprise 42"),
    ("run fast", "run"),
    ("c1< c2", "c1< b2U d2/"),
  )
  var advice = ""
  _ = parse(line) catch e { advice = e.advice }
  expect advice == "Write it like this: {example}"
}

test "a count that's any other whole number gets the range" {
  count = each("3", "17", "+17", "0", "-8", "99999999999999999999", "-99999999999999999999")
  expect parse("surprise 42 {count}") fails NotUnderstood {
    advice: "A surprise has from 4 to 16 envelopes.",
  }
}

test "any line is a command, a mistake or blank" (line: Text) {
  command = parse(line) catch _ { return }
  expect (command is none) == line.is_blank()
}
