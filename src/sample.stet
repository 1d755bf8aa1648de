// What the counted blocks of one region add up to, and how much they vary. Cents are exact
// integers. Floats only measure variation, so rounding can't reach a total.
import server/store
import ./large { Cutoff, is_large, Large, reaches }

// One block's amounts. `rows` and `cents` include the large ones. `scatter` is the sum of the
// ordinary ones' squared distances from their mean.
pub data Tally { rows: Size, cents: i128, scatter: F64, large: Large = Large {} }
  where rows > 0 and large.rows <= rows

pub fn Tally.of(amounts: [Int], cutoff: Cutoff? = none) -> Tally {
  require not amounts.is_empty()
  claim result.rows == amounts.size and result.cents == amounts.sum()

  // **Large or ordinary.** Each amount is in one part, and never in both.
  claim result.large.rows == amounts.count(amount => reaches(amount, cutoff))
  claim result.large.cents
    == amounts.sum(amount => if reaches(amount, cutoff) { amount } else { 0 })
  claim result.cents - result.large.cents
    == amounts.sum(amount => if reaches(amount, cutoff) { 0 } else { amount })

  var cents: i128 = 0, large = Large {}, scatter = 0.0
  for amount in amounts {
    cents += amount
    if is_large(amount, cutoff) { large.add(amount) }
  }

  if large.rows < amounts.size {
    mean = F64(cents - large.cents) / F64(amounts.size - large.rows)
    for amount in amounts {
      if not is_large(amount, cutoff) { scatter += (F64(amount) - mean).powi(2) }
    }
  }

  Tally { rows: amounts.size, cents, scatter, large }
}

// A block's residual is its cents less what its rows would come to at the sample's mean. The sums
// are kept around that mean, because raw sums of squares would lose a small spread among high
// amounts. They cover only the ordinary rows, and the blocks that have some.
pub type Sample {
  pub readonly blocks: Size = 0,
  pub readonly rows: Size = 0,
  pub readonly cents: i128 = 0,
  pub readonly large: Large = Large {},     // The large part of `rows` and `cents`.
  pub readonly all_large_blocks: Size = 0,  // The blocks that have no ordinary row.
  scatter: F64 = 0.0,                       // Over rows, the sum of (amount - mean)².
  residuals_squared: F64 = 0.0,             // Over blocks, the sum of residual².
  residuals_by_rows: F64 = 0.0,             // Over blocks, the sum of residual * rows.
  rows_squared: F64 = 0.0,                  // Over blocks, the sum of rows².
} where blocks <= rows and large.rows <= rows and all_large_blocks <= blocks

pub Sample is store.Row

pub fn Sample.empty() -> Sample { Sample {} }

pub fn Sample.ordinary_blocks(self) -> Size { @blocks - @all_large_blocks }
pub fn Sample.ordinary_rows(self) -> Size { @rows - @large.rows }
pub fn Sample.ordinary_cents(self) -> i128 { @cents - @large.cents }

pub fn Sample.with_block(self, block: Tally) -> Sample {
  claim result.blocks == @blocks + 1 and result.rows == @rows + block.rows
  claim result.cents == @cents + block.cents
  claim result.large.rows == @large.rows + block.large.rows
  claim result.large.cents == @large.cents + block.large.cents
  claim result.ordinary_blocks() == @ordinary_blocks() + Int(block.large.rows < block.rows)

  grown = Sample {
    ..self,
    blocks: @blocks + 1,
    rows: @rows + block.rows,
    cents: @cents + block.cents,
    large: @large.plus(block.large),
  }

  if block.large.rows == block.rows {
    return Sample { ..grown, all_large_blocks: @all_large_blocks + 1 }
  }

  earlier_rows = F64(@ordinary_rows())
  mean = F64(grown.ordinary_cents()) / F64(grown.ordinary_rows())
  shift = if @ordinary_rows() == 0 { 0.0 } else { mean - F64(@ordinary_cents()) / earlier_rows }
  weight = F64(block.rows - block.large.rows)
  residual = F64(block.cents - block.large.cents) - mean * weight

  // Each sum is moved to the new mean, and then the new block's share is added.
  moved_squares =
    @residuals_squared - 2.0 * shift * @residuals_by_rows + shift * shift * @rows_squared
  Sample {
    ..grown,
    scatter: @scatter + shift * shift * earlier_rows + block.scatter + residual * residual / weight,
    residuals_squared: moved_squares + residual * residual,
    residuals_by_rows: @residuals_by_rows - shift * @rows_squared + residual * weight,
    rows_squared: @rows_squared + weight * weight,
  }
}

// Returns the standard deviation of a block's mean ordinary amount, which takes two blocks with
// ordinary rows to measure.
//
// A few blocks can agree by luck. So the answer is at least what blocks of independently chosen
// rows would show, which the many rows measure well.
pub fn Sample.spread(self) -> F64? {
  claim (result is none) == (@ordinary_blocks() < 2)

  (blocks, rows) = (@ordinary_blocks(), @ordinary_rows())
  if blocks < 2 { return none }
  block_rows = F64(rows) / F64(blocks)
  between_blocks = @residuals_squared / F64(blocks - 1) / (block_rows * block_rows)
  between_rows = @scatter / F64(rows - 1) / block_rows
  max(between_blocks, between_rows).sqrt()
}
