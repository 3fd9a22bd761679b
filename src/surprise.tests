import ./outcome

test "seeds deal varied batches that can be sorted" {
  set_time_limit(120s)
  var patterns = Set<List<Town>>()
  for seed in List.filled_by(40, at => at - 1) + [Int.min_value(), Int.max_value()] {
    dealt = invent(seed)
    expect dealt.batch.allows(dealt.solution) and outcome.sorts(dealt.batch, dealt.solution)
    expect 5 <= dealt.par() <= 8
    patterns.add(dealt.batch.pattern)
  }

  expect patterns.size > 30
}

expect invent(7) == invent(7)

// This seed once used a slide beside the wall to bring an envelope back.
expect invent(455).par() >= 5
