import ./sample { Tally }
import ./tallies { extent_of, sample_of, tallies_of }

fn most_rows(blocks: [List<Int>]) -> RowCount { blocks.map(block => block.size).max() else 1 }

fn estimate_from(counted: Sample, whole: Extent, full_block_rows: RowCount) -> Estimate? {
  Region { name: "North", whole, full_block_rows, counted }.estimate()
}

// The estimate for a region with these blocks, once the first `counted` of them are.
fn estimate_after(
  counted: Size,
  blocks: [List<Int>],
  cutoff: Cutoff? = none,
  full_block_rows: RowCount? = none,
) -> Estimate? {
  all = tallies_of(blocks, cutoff)
  whole = extent_of(all, cutoff)
  estimate_from(sample_of(all[..counted]), whole, full_block_rows else most_rows(blocks))
}

fn known(total: i128, margin: i128) -> Estimate? { Estimate { total, margin } }

test "an unsampled region has no estimate, and one block gives no margin" {
  blocks: List<List<Int>> = [[100, 100, 101], [0, 0, 0], [0, 0, 0, 0]]
  expect estimate_after(0, blocks) is none
  expect estimate_after(1, blocks) == Estimate { total: 1003, margin: none }
}

// The standard deviation is 1,000, so the margin is 4.303 * 16 * 1,000 * sqrt(0.75 / 4), or
// 29,812.06.
expect estimate_after(4, List.filled_by(16, i => [if i == 3 { 3_500 } else { 1_500 }]))
  == known(32_000, 29_813)

test "a block counts for as many rows as it has" {
  expect estimate_after(2, [[100], [500, 500, 500], [0, 0], [0, 0], [0, 0]])?.total == 4_000
}

test "a sample is worth as many blocks as its rows would fill, to the nearest one" {
  blocks = List.filled_by(100, i => List.filled(1, i * 100))
  (full_rows, degrees) = each((1, 7), (2, 4), (6, 2), (7, 1), (14, 1))

  // The standard error is 100 * 620.48 * sqrt(0.79 / 21).
  margin = estimate_after(21, blocks, none, full_rows)?.margin else panic("it's worth two blocks")
  expect (F64(margin) - t_quantile(degrees) * 12_034.67).abs() < 1.1
  expect estimate_after(21, blocks, none, 15) == Estimate { total: 100_000, margin: none }
}

test "identical blocks don't make a total exact, but the last block does" {
  expect estimate_after(2, [[5], [5], [-900]]) == known(15, 1)
  expect estimate_after(3, [[5], [5], [-900]]) == known(-890, 0)
  expect estimate_after(1, [[5, 6]]) == known(11, 0)
}

test "the largest amounts in the largest file stay in range" {
  rows = 16 << 20
  extreme = Tally { rows, cents: i128(Int.max_value()) * rows, scatter: 0.0 }
  var seen = Sample.empty().with_block(extreme)
  whole = Extent { blocks: 100_000, rows: 100_000 * rows }
  expect estimate_from(seen.with_block(extreme), whole, rows)?.total == extreme.cents * 100_000
  opposite = estimate_from(seen.with_block(Tally { ..extreme, cents: -extreme.cents }), whole, rows)
  expect opposite?.total == 0
    and opposite?.margin is some(margin)
    and margin > extreme.cents * 100_000

  for _ in 2..100_000 { seen = seen.with_block(extreme) }
  expect estimate_from(seen, whole, rows)?.total == extreme.cents * 100_000
}

test "the overall estimate is no better known than its regions" {
  expect combined([known(10, 3), known(-4, 4), known(1, 0)]) == known(7, 5)
  expect combined([known(10, 0), Estimate { total: 5, margin: none }])
    == Estimate { total: 15, margin: none }
  expect combined([known(10, 0), none]) is none
  expect combined([known(10, 0), known(5, 0)]) == known(15, 0)
  expect combined([]) == known(0, 0)
}

test "t's percentiles match the published ones" {
  (degrees, published) = each((1, 12.706), (9, 2.262), (10, 2.228), (30, 2.042), (1_000, 1.962))
  expect (t_quantile(degrees) - published).abs() < 0.001
}

// ## With a cutoff

test "large rows are in the total from the first block, and the margin is the ordinary rows'" {
  blocks: List<List<Int>> = [
    [1_000, 9_999, 10_000],
    [1_000, 9_999, -50_000],
    [1_000, 9_999, 900_000],
  ]
  expect estimate_after(0, blocks, 10_000) is none
  expect estimate_after(1, blocks, 10_000) == Estimate { total: 892_997, margin: none }
  expect estimate_after(2, blocks, 10_000) == known(892_997, 114_342)
  expect estimate_after(3, blocks, 10_000) == known(892_997, 0)
}

test "until two blocks have ordinary rows, the margin is twice the cutoff for each one that's left" {
  expect estimate_after(1, [[200], [300], [5]], 100) == Estimate { total: 500, margin: none }
  expect estimate_after(2, [[200], [300], [5]], 100) == known(500, 200)
  expect estimate_after(2, [[200], [5, 7], [1, 1, 1, 300]], 100) == known(530, 600)
  expect estimate_after(2, [[Int.max_value()], [Int.min_value()], [1, 2]], Int.max_value())
    == known(-1, i128(Int.max_value()) * 4)
}

test "a margin goes by the cutoff while the counted blocks are too short to measure one" {
  expect estimate_after(2, [[-5], [-5], [50, 50, 50, 300]], 100) == known(275, 600)
}

test "a total isn't exact while large rows are on the sender's word" {
  expect estimate_after(2, [[200], [5], [300]], 100) == known(505, 1)
  expect estimate_after(2, [[-50], [55], [300]], 100) == known(305, 1)
  expect estimate_after(2, [[200], [300], [400]], 100) == known(900, 1)
}

type Amounts = List<i8> where it.size > 0

test "an estimate is the large total plus what the ordinary rows would give alone" (
  region: List<Amounts>,
  least: u8,
) {
  cutoff = Int(least) % 128 + 1
  blocks = region.map(block => block.map(amount => Int(amount)))
  parts = blocks.map(block => block.filter(amount => amount.abs() < cutoff))
  ordinary = parts.filter(part => not part.is_empty())
  truth = blocks.sum(block => block.sum())
  large_total = truth - ordinary.sum(part => part.sum())
  for counted in 1..blocks.size {
    // If a full block has one row, every block counts as full, with its large rows or without.
    found = estimate_after(counted, blocks, cutoff, 1) else panic("a block is counted")
    seen = parts[..counted].count(part => not part.is_empty())
    alone = estimate_after(seen, ordinary, none, 1)
    expect found.total == large_total + (alone?.total else 0)
    expect (found.margin is none) == (counted == 1)
    if seen >= 2 {
      expect found.margin == alone?.margin.map(margin => max(margin, 1))
    }

    // The margin that goes by the cutoff can't miss.
    if seen < 2 and found.margin is some(margin) { expect (found.total - truth).abs() <= margin }

    // Short blocks change no total, and if they change a margin to that one, it can't miss either.
    real = estimate_after(counted, blocks, cutoff) else panic("a block is counted")
    expect real.total == found.total and (real.margin is none) == (counted == 1)
    if 2 * blocks[..counted].sum(block => block.size) < 3 * most_rows(blocks)
        and real.margin is some(margin) {
      expect (real.total - truth).abs() <= margin
    }
  }

  if not blocks.is_empty() {
    expect estimate_after(blocks.size, blocks, cutoff) == known(truth, 0)
  }
}
