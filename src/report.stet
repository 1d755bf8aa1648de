// Words an upload's estimates for the protocol: a line for each region, and then one for them all.
import ./estimate { Estimate }
import ./listing { RegionName }
import ./survey { Survey }

pub fn text(regions: [RegionName], progress: Survey) -> Text {
  require regions.size == progress.strata.size

  var lines = ""
  for i, stratum in progress.strata {
    blocks = "{stratum.counted.blocks}/{stratum.whole.blocks}"
    rows = "{stratum.counted.rows}/{stratum.whole.rows}"
    lines.add("REGION {blocks} {rows} {figures(stratum.estimate())} {regions[i]}\n")
  }

  strata = progress.strata
  blocks = "{progress.counted_blocks()}/{strata.sum(stratum => stratum.whole.blocks)}"
  rows = "{strata.sum(stratum => stratum.counted.rows)}/{strata.sum(stratum => stratum.whole.rows)}"
  lines + "OVERALL {blocks} {rows} {figures(progress.overall())}\n"
}

fn figures(found: Estimate?) -> Text {
  Estimate { total, margin } = found else return "unknown unknown"
  "{amount(total)} {if margin is some(cents) { amount(cents) } else { "unknown" }}"
}

// A total can be too large for a Decimal.
fn amount(cents: i128) -> Text {
  "{if cents < 0 { "-" } else { "" }}{cents.abs() / 100}.{Int(cents.abs() % 100).zero_pad(2)}"
}
