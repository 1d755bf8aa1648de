// Turns samples into totals, each with the margin of an approximate 95% confidence interval.
import big
import ./sample { Sample }

// Both are in cents. The margin is none when too few blocks are counted to measure it.
pub data Estimate { total: i128, margin: i128? }

// How many blocks and rows a whole region has.
pub data Extent { blocks: Size, rows: Size }

// This is the ratio estimator: the sample's mean amount, times the region's rows.
pub fn of_region(sample: Sample, whole: Extent) -> Estimate? {
  require sample.blocks <= whole.blocks
  claim (result is none) == (sample.blocks == 0)
  claim if result is some(found) { (found.margin == 0) == (sample.blocks == whole.blocks) }
  claim if result is some(found) and sample.blocks == whole.blocks { found.total == sample.cents }

  if sample.blocks == 0 { return none }
  if sample.blocks == whole.blocks { return Estimate { total: sample.cents, margin: 0 } }

  total = sample.cents.mul_div(whole.rows, sample.rows, :half_even)
    else panic("the listing's limits keep a total within 128 bits")
  spread = sample.spread() else return Estimate { total, margin: none }

  // Blocks differ in size, so take whichever share is larger.
  unseen = 1.0 - min(F64(sample.blocks) / F64(whole.blocks), F64(sample.rows) / F64(whole.rows))
  standard_error = F64(whole.rows) * spread * (unseen / F64(sample.blocks)).sqrt()

  // The textbook's blocks - 1 degrees of freedom suit a bell curve. Spending is skewed, so that its
  // spread is harder to measure, and in trials those margins missed too often.
  degrees_of_freedom = sample.blocks.ceil_div(3)
  Estimate { total, margin: inexact_margin(t_quantile(degrees_of_freedom) * standard_error) }
}

// Regions are sampled independently, so their margins add as squares.
pub fn overall(regions: [Estimate?]) -> Estimate? {
  claim (result is none) == regions.any(region => region is none)
  claim if result is some(found) { found.total == regions.sum(region => region?.total else 0) }
  claim if result is some(found) {
    (found.margin == 0) == regions.all(region => region?.margin == 0)
  }

  var total: i128 = 0, squares = 0.0, is_exact = true, is_measured = true
  for region in regions {
    found = try region
    total += found.total
    if found.margin != 0 { is_exact = false }
    if found.margin is some(margin) { squares += F64(margin).powi(2) } else { is_measured = false }
  }

  if is_exact { return Estimate { total, margin: 0 } }
  Estimate { total, margin: if is_measured { inexact_margin(squares.sqrt()) } else { none } }
}

// Rounds up, and to a cent at least, since a margin of zero tells the reader that a total is exact.
fn inexact_margin(cents: F64) -> i128 {
  claim result >= 1

  rounded = big.Integer.from_float(cents.ceil())?.to_i128()
    else panic("the listing's limits keep a margin within 128 bits")
  max(rounded, 1)
}

const first_t_quantiles = [12.706, 4.303, 3.182, 2.776, 2.571, 2.447, 2.365, 2.306, 2.262]

// Returns the 97.5th percentile of Student's t. Past the table, it's Fisher's expansion.
fn t_quantile(degrees_of_freedom: Size) -> F64 {
  require degrees_of_freedom >= 1

  if first_t_quantiles.get(degrees_of_freedom - 1) is some(listed) { return listed }
  n = F64(degrees_of_freedom)
  1.96 + 2.372 / n + 2.823 / n.powi(2) + 2.556 / n.powi(3)
}
