import ./sample { Tally }

fn estimate_of(blocks: [List<Int>], whole_blocks: Size, whole_rows: Size) -> Estimate? {
  var seen = Sample.empty()
  for amounts in blocks { seen = seen.with_block(Tally.of(amounts)) }
  of_region(seen, Extent { blocks: whole_blocks, rows: whole_rows })
}

fn known(total: i128, margin: i128) -> Estimate? { Estimate { total, margin } }

test "an unsampled region has no estimate, and one block gives no margin" {
  expect estimate_of([], 3, 10) is none
  expect estimate_of([[100, 100, 101]], 3, 10) == Estimate { total: 1003, margin: none }
}

// The standard deviation is 1,000, so the margin is 4.303 * 16 * 1,000 * sqrt(0.75 / 4), or
// 29,812.06.
expect estimate_of([[1_500], [1_500], [1_500], [3_500]], 16, 16) == known(32_000, 29_813)

test "a block counts for as many rows as it has" {
  expect estimate_of([[100], [500, 500, 500]], 5, 10)?.total == 4_000
}

test "identical blocks don't make a total exact, but the last block does" {
  expect estimate_of([[5], [5]], 3, 3) == known(15, 1)
  expect estimate_of([[5], [5], [-900]], 3, 3) == known(-890, 0)
  expect estimate_of([[5, 6]], 1, 2) == known(11, 0)
}

test "the largest amounts in the largest file stay in range" {
  rows = 16 << 20
  extreme = Tally { rows, cents: i128(Int.max_value()) * rows, scatter: 0.0 }
  var seen = Sample.empty().with_block(extreme)
  whole = Extent { blocks: 100_000, rows: 100_000 * rows }
  expect of_region(seen.with_block(extreme), whole)?.total == extreme.cents * 100_000
  opposite = of_region(seen.with_block(Tally { ..extreme, cents: -extreme.cents }), whole)
  expect opposite?.total == 0
    and opposite?.margin is some(margin)
    and margin > extreme.cents * 100_000

  for _ in 2..100_000 { seen = seen.with_block(extreme) }
  expect of_region(seen, whole)?.total == extreme.cents * 100_000
}

test "the overall estimate is no better known than its regions" {
  expect overall([known(10, 3), known(-4, 4), known(1, 0)]) == known(7, 5)
  expect overall([known(10, 0), Estimate { total: 5, margin: none }])
    == Estimate { total: 15, margin: none }
  expect overall([known(10, 0), none]) is none
  expect overall([known(10, 0), known(5, 0)]) == known(15, 0)
  expect overall([]) == known(0, 0)
}

test "t's percentiles match the published ones" {
  (degrees, published) = each((1, 12.706), (9, 2.262), (10, 2.228), (30, 2.042), (1_000, 1.962))
  expect (t_quantile(degrees) - published).abs() < 0.001
}
