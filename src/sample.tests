import ./tallies { sample_of, tallies_of }

// The textbook's two passes over all the amounts.
fn plain_spread(blocks: [List<Int>]) -> F64 {
  amounts = blocks.flat_map(block => copy block)
  mean = F64(amounts.sum()) / F64(amounts.size)
  block_rows = F64(amounts.size) / F64(blocks.size)
  var by_block = 0.0, by_row = 0.0
  for block in blocks {
    by_block += ((F64(block.sum()) - mean * F64(block.size)) / block_rows).powi(2)
  }

  for amount in amounts { by_row += (F64(amount) - mean).powi(2) }
  max(by_block / F64(blocks.size - 1), by_row / F64(amounts.size - 1) / block_rows).sqrt()
}

type Amounts = List<i32> where it.size > 0

test "the running sums match two passes over the amounts" (
  first: Amounts,
  second: Amounts,
  rest: List<Amounts>,
) {
  blocks = ([first, second] + rest).map(block => block.map(amount => Int(amount)))
  sample = sample_of(tallies_of(blocks))
  expect sample.cents == blocks.sum(block => block.sum())
  expected = plain_spread(blocks)
  expect sample.spread() is some(spread) and (spread - expected).abs() <= 1e-5 + 1e-9 * expected
}

test "one block has no spread" { expect sample_of(tallies_of([[1, 500, 9]])).spread() is none }

test "blocks that agree by luck still show their rows' spread" {
  expect sample_of(tallies_of([[0, 0, 600], [600, 0, 0]])).spread() is some(spread)
    and 178.8 < spread < 178.9
}

test "a small spread among huge amounts isn't lost" {
  base = 1_000_000_000_000
  expect sample_of(tallies_of([[base - 2], [base], [base + 2]])).spread() == 2.0
}

test "a total is exact beyond 64 bits" {
  most = Int.max_value()
  expect sample_of(tallies_of([[most, most], [most, -1]])).cents == i128(most) * 3 - 1
}

test "a row is large from the cutoff up, whatever its sign" {
  tally = Tally.of([9_999, 10_000, -9_999, -10_000, -50_000], 10_000)
  expect tally.rows == 5 and tally.cents == -50_000
  expect tally.large == Large { rows: 3, cents: -50_000 }
  expect Tally.of([Int.min_value(), Int.max_value(), 5], Int.max_value()).large
    == Large { rows: 2, cents: -1 }
  expect Tally.of([Int.min_value()]).large == Large {}
}

test "with a cutoff, the spread is just what the ordinary rows would have alone" (
  blocks: List<Amounts>,
  cutoff: u16,
) {
  least = Int(cutoff) + 1
  var sample = Sample.empty(), ordinary = List<List<Int>>()
  for block in blocks {
    amounts = block.map(amount => Int(amount))
    sample = sample.with_block(Tally.of(amounts, least))
    kept = amounts.filter(amount => amount.abs() < least)
    if not kept.is_empty() { ordinary.push(kept) }
  }

  alone = sample_of(tallies_of(ordinary))
  expect sample.spread() == alone.spread() and sample.ordinary_blocks() == alone.blocks
  expect sample.ordinary_rows() == alone.rows and sample.ordinary_cents() == alone.cents
}
