import ./exhaustive { can_sort }
import ./outcome

test "seeds deal varied batches that can be sorted" {
  set_time_limit(120s)
  var patterns = Set<List<Town>>()
  for seed in List.filled_by(40, at => at - 1) + [Int.min_value(), Int.max_value()] {
    dealt = invent(seed)
    expect dealt.batch.allows(dealt.solution) and outcome.sorts(dealt.batch, dealt.solution)
    expect 5 <= dealt.par() <= 8
    patterns.add(dealt.batch.pattern)
  }

  expect patterns.size > 30
}

expect invent(7) == invent(7)

// This seed once used a slide beside the wall to bring an envelope back.
expect invent(455).par() >= 5

test "no design at all beats a surprise's par" (seed: Int) {
  set_time_limit(120s)
  dealt = invent(seed)
  expect dealt.batch.size == 16 and 5 <= dealt.par() <= 8
  expect can_sort(dealt.batch, dealt.par())
  expect not can_sort(dealt.batch, dealt.par() - 1)
}
