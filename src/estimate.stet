// Turns samples into totals, each with the margin of an approximate 95% confidence interval.
import big
import ./large { Cutoff, Large }
import ./listing { RowCount }
import ./sample { Sample }

// Both are in cents. The margin is none when too little is counted to measure it.
pub data Estimate { total: i128, margin: i128? }

// What a region's listed blocks add up to. `rows` includes the large ones.
pub data Extent {
  blocks: Size,
  rows: Size,
  cutoff: Cutoff? = none,
  large: Large = Large {},
  all_large_blocks: Size = 0,  // The blocks that have no ordinary row.
}

pub fn Extent.ordinary_blocks(self) -> Size { @blocks - @all_large_blocks }
pub fn Extent.ordinary_rows(self) -> Size { @rows - @large.rows }

// All that was listed for a region, and what's counted of it so far. A full block is one that has
// as many rows as any of its others.
//
// `full_block_rows` isn't in Extent because that's stored, and the stores of earlier builds don't
// have it. So `Survey.regions` takes it from the listing for each report.
pub data Region { name: Str, whole: Extent, full_block_rows: RowCount, counted: Sample }
  where counted.blocks <= whole.blocks

// The large rows are taken as listed. The rest go by the ratio estimator: the sample's mean
// ordinary amount, times the region's ordinary rows.
pub fn Region.estimate(self) -> Estimate? {
  claim (result is none) == (@counted.blocks == 0)
  claim if result is some(found) { (found.margin == 0) == (@counted.blocks == @whole.blocks) }
  claim if result is some(found) and @counted.blocks == @whole.blocks {
    found.total == @counted.cents
  }

  // **Each payment once.** Until then, the large rows come only from the listing, and the rest of
  // the total is the nearest cent to what the ordinary rows come to at their counted mean.
  spec seen = @counted.rows - @counted.large.rows
  spec all = @whole.rows - @whole.large.rows
  spec seen_cents = @counted.cents - @counted.large.cents
  claim if result is some(found) and @counted.blocks < @whole.blocks {
    rest = found.total - @whole.large.cents
    if seen == 0 { rest == 0 } else { -seen <= 2 * (rest * seen - seen_cents * all) <= seen }
  }

  // So once every ordinary row is counted, nothing is added twice or left out.
  claim if result is some(found) and @counted.blocks < @whole.blocks and seen > 0 and seen == all {
    found.total == @counted.cents + (@whole.large.cents - @counted.large.cents)
  }

  // **No margin from a few rows.** Until there's enough to measure one, a margin is unknown or goes
  // by the cutoff.
  spec is_thin =
    @counted.blocks - @counted.all_large_blocks < 2 or 2 * @counted.rows < 3 * @full_block_rows
  claim if result is some(found) and @counted.blocks < @whole.blocks {
    (found.margin is none) == (@counted.blocks == 1 or (is_thin and @whole.cutoff is none))
  }

  claim if result is some(found)
      and 1 < @counted.blocks < @whole.blocks
      and is_thin
      and @whole.cutoff is some(cutoff) {
    found.margin == max(2 * cutoff * (all - seen), 1)
  }

  if @counted.blocks == 0 { return none }
  if @counted.blocks == @whole.blocks { return Estimate { total: @counted.cents, margin: 0 } }
  Estimate { total: @whole.large.cents + @ordinary_total(), margin: @margin() }
}

fn Region.ordinary_total(self) -> i128 {
  if @counted.ordinary_rows() == 0 { return 0 }
  @counted.ordinary_cents().mul_div(@whole.ordinary_rows(), @counted.ordinary_rows(), :half_even)
    else panic("the listing's limits keep a total within 128 bits")
}

// For a region that has blocks left to count.
fn Region.margin(self) -> i128? {
  if @counted.blocks < 2 { return none }
  (blocks, rows) = (@counted.ordinary_blocks(), @counted.ordinary_rows())

  // Short blocks say little about full ones, however well they agree. So a sample is worth only as
  // many blocks as its rows would fill, to the nearest one.
  full_blocks = min(blocks, (2 * @counted.rows + @full_block_rows) / (2 * @full_block_rows))
  if full_blocks < 2 {
    // An ordinary row and the mean that stands in for it are each within the cutoff of zero.
    cutoff = try @whole.cutoff
    return max(2 * i128(cutoff) * (@whole.ordinary_rows() - rows), 1)
  }

  spread = @counted.spread() else panic("two blocks have ordinary rows")

  // Blocks differ in size, so take whichever share is larger.
  (all_blocks, all_rows) = (F64(@whole.ordinary_blocks()), F64(@whole.ordinary_rows()))
  unseen = 1.0 - min(F64(blocks) / all_blocks, F64(rows) / all_rows)
  standard_error = all_rows * spread * (unseen / F64(blocks)).sqrt()

  // The textbook's blocks - 1 degrees of freedom suit a bell curve. Spending is skewed, so that its
  // spread is harder to measure, and in trials those margins missed too often.
  degrees_of_freedom = full_blocks.ceil_div(3)
  inexact_margin(t_quantile(degrees_of_freedom) * standard_error)
}

pub fn overall(regions: [Region]) -> Estimate? {
  combined(regions.map(region => region.estimate()))
}

// Regions are sampled independently, so their margins add as squares.
fn combined(regions: [Estimate?]) -> Estimate? {
  claim (result is none) == regions.any(region => region is none)
  claim if result is some(found) { found.total == regions.sum(region => region?.total else 0) }
  claim if result is some(found) {
    (found.margin == 0) == regions.all(region => region?.margin == 0)
  }

  var total: i128 = 0, squares = 0.0, is_exact = true, is_measured = true
  for region in regions {
    found = try region
    total += found.total
    if found.margin != 0 { is_exact = false }
    if found.margin is some(margin) { squares += F64(margin).powi(2) } else { is_measured = false }
  }

  if is_exact { return Estimate { total, margin: 0 } }
  Estimate { total, margin: if is_measured { inexact_margin(squares.sqrt()) } else { none } }
}

// Rounds up, and to a cent at least, since a margin of zero tells the reader that a total is exact.
fn inexact_margin(cents: F64) -> i128 {
  claim result >= 1

  rounded = big.Integer.from_float(cents.ceil())?.to_i128()
    else panic("the listing's limits keep a margin within 128 bits")
  max(rounded, 1)
}

const first_t_quantiles = [12.706, 4.303, 3.182, 2.776, 2.571, 2.447, 2.365, 2.306, 2.262]

// Returns the 97.5th percentile of Student's t. Past the table, it's Fisher's expansion.
fn t_quantile(degrees_of_freedom: Size) -> F64 {
  require degrees_of_freedom >= 1

  if first_t_quantiles.get(degrees_of_freedom - 1) is some(listed) { return listed }
  n = F64(degrees_of_freedom)
  1.96 + 2.372 / n + 2.823 / n.powi(2) + 2.556 / n.powi(3)
}
