import ./exhaustive { can_sort, expect_par }
import ./outcome

test "seeds deal varied batches that can be sorted" {
  set_time_limit(120s)
  var patterns = Set<List<Town>>()
  for seed in List.filled_by(40, at => at - 1) + [Int.min_value(), Int.max_value()] {
    dealt = invent(seed)
    expect dealt.batch.allows(dealt.solution) and outcome.sorts(dealt.batch, dealt.solution)
    expect 5 <= dealt.par() <= 8
    patterns.add(dealt.batch.pattern)
  }

  expect patterns.size > 30
}

expect invent(7) == invent(7)

// This seed once used a slide beside the wall to bring an envelope back.
expect invent(455).par() >= 5

test "no design at all beats a surprise's par" (seed: Int) {
  set_time_limit(120s)
  dealt = invent(seed)
  expect dealt.batch.size == 16 and 5 <= dealt.par() <= 8
  expect_par(dealt.batch, dealt.par())
}

expect deal(Request { seed: 7, count: 16 }) == invent(7)
expect deal(Request { seed: 7, count: 9 }) == deal(Request { seed: 7, count: 9 })

// Returns the par of a seed's first envelopes, once the exhaustive search has agreed with it.
fn checked_par(seed: Int, count: Count) -> Size? {
  full = invent(seed).batch
  wanted = Batch { wall: full.wall, pattern: full.pattern, size: count, supply: full.supply }
  dealt = deal(Request { seed, count }) else {
    expect not can_sort(wanted, Int.max_value())
    return none
  }

  expect dealt.batch == wanted
  expect_par(wanted, dealt.par())
  dealt.par()
}

test "a shorter surprise has a par of its own, or isn't dealt if it can't be sorted" {
  set_time_limit(120s)
  (seed, count, par) = each(
    (7, 4, some(3)),
    (2, 10, some(5)),
    (42, 5, some(0)),
    (42, 6, some(5)),
    (155, 4, some(1)),
    (37, 7, some(6)),  // The full batch takes only 5.
    (37, 6, none),
    (5, 7, none),
  )

  expect checked_par(seed, count) == par
}

test "at any length, no design beats par, and none sorts a batch that isn't dealt" (
  seed: Int,
  count: Count,
) {
  set_time_limit(120s)
  _ = checked_par(seed, count)
}
