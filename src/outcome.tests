import ./batch { Supply, pattern_of, wall_of }
import ./parts { design_of }

fn sample(pattern: Str, size: Size) -> Batch {
  Batch { wall: wall_of(3, 'b', "P.M"), pattern: pattern_of(pattern), size, supply: Supply {} }
}

fn verdicts(batch: Batch, shorthand: Str) -> Text {
  run(batch, design_of(shorthand), batch.size).endings.map(each => "{each.verdict()}").join(" ")
}

expect verdicts(sample("PM", 2), "") == "spilled spilled"
expect verdicts(sample("PM", 2), "b1<") == "delivered delivered"
expect verdicts(sample("PM", 2), "b1>") == "missorted missorted"
expect verdicts(sample("PM", 3), "b1< a2U") == "delivered delivered delivered"
expect verdicts(sample("PM", 3), "b1< c3U") == "delivered stuck delivered"

test "an envelope that leaves either edge ends on the floor" {
  expect verdicts(sample("PM", 2), `b1< a2/ c3\`) == "spilled spilled"
}

test "one stray envelope spoils a batch" {
  expect sorts(sample("PM", 3), design_of("b1<"))
  expect not sorts(sample("PM", 3), design_of("b1< c3U"))
  expect not sorts(sample("PM", 3), design_of("b1< c3/"))
  expect not sorts(sample("PMM", 3), design_of("b1<"))
}
