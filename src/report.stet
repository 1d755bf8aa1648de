// Words an upload's estimates for the protocol: a line for each region, and then one for them all.
import ./estimate { Estimate }
import ./listing { Listing, RegionName, RowCount }
import ./money
import ./stratum { Stratum }
import ./survey { Survey }

// How a line shows an estimate: its total and its margin, each to the cent or else as unknown.
spec fn shown(found: Estimate?) -> [u8] {
  shown_cents(found?.total) + " " + shown_cents(found?.margin)
}

spec fn shown_cents(cents: i128?) -> [u8] {
  if cents is some(known) { fixed_point_text(known, 2) } else { "unknown" }
}

spec fn share(counted: Int, all: Int) -> [u8] {
  signed_decimal(counted) + "/" + signed_decimal(all)
}

spec fn region_line(name: [u8], stratum: Stratum, found: Estimate?) -> [u8] {
  blocks = share(stratum.counted.blocks, stratum.whole.blocks)
  rows = share(stratum.counted.rows, stratum.whole.rows)
  "REGION " + blocks + " " + rows + " " + shown(found) + " " + name + "\n"
}

spec fn overall_line(strata: [Stratum], found: Estimate?) -> [u8] {
  blocks = share(strata.sum(each => each.counted.blocks), strata.sum(each => each.whole.blocks))
  rows = share(strata.sum(each => each.counted.rows), strata.sum(each => each.whole.rows))
  "OVERALL " + blocks + " " + rows + " " + shown(found) + "\n"
}

spec fn region_lines(
  regions: [RegionName],
  strata: [Stratum],
  found: [Estimate?],
  count: Int,
) -> [u8] {
  if not 0 < count <= min(regions.size, min(strata.size, found.size)) { return [] }
  region_lines(regions, strata, found, count - 1)
    + region_line(regions[count - 1], strata[count - 1], found[count - 1])
}

// `largest` has the rows in each region's largest block.
pub fn text(regions: [RegionName], largest: [RowCount], progress: Survey) -> Text {
  require regions.size == progress.strata.size, largest.size == regions.size

  // Each region's line has its own name and estimate, and the last line has the overall one.
  claim result
    == region_lines(regions, progress.strata, progress.estimates(largest), regions.size)
      + overall_line(progress.strata, progress.overall(largest))

  estimates = progress.estimates(largest)
  var lines = ""
  for i, stratum in progress.strata {
    invariant lines == region_lines(regions, progress.strata, estimates, i)

    blocks = "{stratum.counted.blocks}/{stratum.whole.blocks}"
    rows = "{stratum.counted.rows}/{stratum.whole.rows}"
    lines.add("REGION {blocks} {rows} {figures(estimates[i])} {regions[i]}\n")
  }

  strata = progress.strata
  blocks = "{progress.counted_blocks()}/{strata.sum(stratum => stratum.whole.blocks)}"
  rows = "{strata.sum(stratum => stratum.counted.rows)}/{strata.sum(stratum => stratum.whole.rows)}"
  lines + "OVERALL {blocks} {rows} {figures(progress.overall(largest))}\n"
}

fn figures(found: Estimate?) -> Text {
  claim result == shown(found)

  Estimate { total, margin } = found else return "unknown unknown"
  "{money.text(total)} {if margin is some(cents) { money.text(cents) } else { "unknown" }}"
}

// ## The reply to LARGE

spec fn listed_lines(listed: Listing, count: Int) -> [u8] {
  if not 0 < count <= listed.regions.size { return [] }
  rows = signed_decimal(listed.large_rows_in(count - 1))
  total = fixed_point_text(listed.large_cents_in(count - 1), 2)
  listed_lines(listed, count - 1)
    + "LISTED "
    + rows
    + " "
    + total
    + " "
    + listed.regions[count - 1]
    + "\n"
}

pub fn large_text(listed: Listing) -> Text {
  // Each region's line has its own name, and what was listed for all of its blocks.
  claim result
    == if listed.cutoff is some(least) {
      "CUTOFF "
        + fixed_point_text(least, 2)
        + "\n"
        + listed_lines(listed, listed.regions.size)
        + "END\n"
    } else {
      "CUTOFF none\nEND\n"
    }

  cutoff = listed.cutoff else return "CUTOFF none\nEND\n"
  var lines = ""
  for i, extent in listed.extents() {
    invariant lines == listed_lines(listed, i)

    lines.add("LISTED {extent.large.rows} {money.text(extent.large.cents)} {listed.regions[i]}\n")
  }

  "CUTOFF {money.text(cutoff)}\n{lines}END\n"
}
