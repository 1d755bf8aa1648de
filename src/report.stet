// Words an upload's estimates for the protocol: a line for each region, and then one for them all.
import ./estimate { Estimate, Region }
import ./listing { Listing }
import ./money

// How a line shows an estimate: its total and its margin, each to the cent or else as unknown.
spec fn shown(found: Estimate?) -> [u8] {
  shown_cents(found?.total) + " " + shown_cents(found?.margin)
}

spec fn shown_cents(cents: i128?) -> [u8] {
  if cents is some(known) { fixed_point_text(known, 2) } else { "unknown" }
}

spec fn share(counted: Int, all: Int) -> [u8] {
  signed_decimal(counted) + "/" + signed_decimal(all)
}

spec fn region_line(region: Region) -> [u8] {
  blocks = share(region.counted.blocks, region.whole.blocks)
  rows = share(region.counted.rows, region.whole.rows)
  "REGION " + blocks + " " + rows + " " + shown(region.estimate()) + " " + region.name + "\n"
}

spec fn overall_line(regions: [Region], found: Estimate?) -> [u8] {
  blocks = share(regions.sum(each => each.counted.blocks), regions.sum(each => each.whole.blocks))
  rows = share(regions.sum(each => each.counted.rows), regions.sum(each => each.whole.rows))
  "OVERALL " + blocks + " " + rows + " " + shown(found) + "\n"
}

spec fn region_lines(regions: [Region], count: Int) -> [u8] {
  if not 0 < count <= regions.size { return [] }
  region_lines(regions, count - 1) + region_line(regions[count - 1])
}

pub fn text(regions: [Region]) -> Text {
  // Each region's line has its own name and estimate, and the last line has the overall one.
  claim result
    == region_lines(regions, regions.size) + overall_line(regions, estimate.overall(regions))

  var lines = ""
  for i, region in regions {
    invariant lines == region_lines(regions, i)

    blocks = "{region.counted.blocks}/{region.whole.blocks}"
    rows = "{region.counted.rows}/{region.whole.rows}"
    lines.add("REGION {blocks} {rows} {figures(region.estimate())} {region.name}\n")
  }

  blocks = "{regions.sum(each => each.counted.blocks)}/{regions.sum(each => each.whole.blocks)}"
  rows = "{regions.sum(each => each.counted.rows)}/{regions.sum(each => each.whole.rows)}"
  lines + "OVERALL {blocks} {rows} {figures(estimate.overall(regions))}\n"
}

fn figures(found: Estimate?) -> Text {
  claim result == shown(found)

  Estimate { total, margin } = found else return "unknown unknown"
  "{money.text(total)} {if margin is some(cents) { money.text(cents) } else { "unknown" }}"
}

// ## The reply to LARGE

spec fn listed_lines(listed: Listing, count: Int) -> [u8] {
  if not 0 < count <= listed.regions.size { return [] }
  rows = signed_decimal(listed.large_rows_in(count - 1))
  total = fixed_point_text(listed.large_cents_in(count - 1), 2)
  listed_lines(listed, count - 1)
    + "LISTED "
    + rows
    + " "
    + total
    + " "
    + listed.regions[count - 1]
    + "\n"
}

pub fn large_text(listed: Listing) -> Text {
  // Each region's line has its own name, and what was listed for all of its blocks.
  claim result
    == if listed.cutoff is some(least) {
      "CUTOFF "
        + fixed_point_text(least, 2)
        + "\n"
        + listed_lines(listed, listed.regions.size)
        + "END\n"
    } else {
      "CUTOFF none\nEND\n"
    }

  cutoff = listed.cutoff else return "CUTOFF none\nEND\n"
  var lines = ""
  for i, extent in listed.extents() {
    invariant lines == listed_lines(listed, i)

    lines.add("LISTED {extent.large.rows} {money.text(extent.large.cents)} {listed.regions[i]}\n")
  }

  "CUTOFF {money.text(cutoff)}\n{lines}END\n"
}
