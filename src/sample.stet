// What the counted blocks of one region add up to, and how much they vary. Cents are exact
// integers. Floats only measure variation, so rounding can't reach a total.
import server/store

// One block's amounts. `scatter` is the sum of their squared distances from their mean.
pub data Tally { rows: Size, cents: i128, scatter: F64 } where rows > 0

pub fn Tally.of(amounts: [Int]) -> Tally {
  require not amounts.is_empty()
  claim result.rows == amounts.size and result.cents == amounts.sum()

  var cents: i128 = 0, scatter = 0.0
  for amount in amounts { cents += amount }
  mean = F64(cents) / F64(amounts.size)
  for amount in amounts { scatter += (F64(amount) - mean).powi(2) }
  Tally { rows: amounts.size, cents, scatter }
}

// A block's residual is its cents less what its rows would come to at the sample's mean. The sums
// are kept around that mean, because raw sums of squares would lose a small spread among large
// amounts.
pub type Sample {
  pub readonly blocks: Size = 0,
  pub readonly rows: Size = 0,
  pub readonly cents: i128 = 0,
  scatter: F64 = 0.0,            // Over rows, the sum of (amount - mean)².
  residuals_squared: F64 = 0.0,  // Over blocks, the sum of residual².
  residuals_by_rows: F64 = 0.0,  // Over blocks, the sum of residual * rows.
  rows_squared: F64 = 0.0,       // Over blocks, the sum of rows².
} where blocks <= rows

pub Sample is store.Row

pub fn Sample.empty() -> Sample { Sample {} }

pub fn Sample.with_block(self, block: Tally) -> Sample {
  claim result.blocks == @blocks + 1 and result.rows == @rows + block.rows
  claim result.cents == @cents + block.cents

  rows = @rows + block.rows
  cents = @cents + block.cents
  mean = F64(cents) / F64(rows)
  shift = if @rows == 0 { 0.0 } else { mean - F64(@cents) / F64(@rows) }
  weight = F64(block.rows)
  residual = F64(block.cents) - mean * weight

  // Each sum is moved to the new mean, and then the new block's share is added.
  moved_squares =
    @residuals_squared - 2.0 * shift * @residuals_by_rows + shift * shift * @rows_squared
  Sample {
    blocks: @blocks + 1,
    rows,
    cents,
    scatter: @scatter + shift * shift * F64(@rows) + block.scatter + residual * residual / weight,
    residuals_squared: moved_squares + residual * residual,
    residuals_by_rows: @residuals_by_rows - shift * @rows_squared + residual * weight,
    rows_squared: @rows_squared + weight * weight,
  }
}

// Returns the standard deviation of a block's mean amount, which takes two blocks to measure.
//
// A few blocks can agree by luck. So the answer is at least what blocks of independently chosen
// rows would show, which the many rows measure well.
pub fn Sample.spread(self) -> F64? {
  claim (result is none) == (@blocks < 2)

  if @blocks < 2 { return none }
  block_rows = F64(@rows) / F64(@blocks)
  between_blocks = @residuals_squared / F64(@blocks - 1) / (block_rows * block_rows)
  between_rows = @scatter / F64(@rows - 1) / block_rows
  max(between_blocks, between_rows).sqrt()
}
