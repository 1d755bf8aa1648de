// A model for proofs: how a survey would go if each block arrived just when it was next in line.
// `file` has each region's blocks, in their drawn order.
import ./allocation
import ./estimate { Extent }
import ./sample { Sample, Tally }
import ./stratum { Standing }
import ./survey

// `line` has the region of each block that's drawn and not counted.
pub spec data Stage { regions: List<Standing>, line: List<Size> }

// How things stand once `count` blocks have been counted.
pub spec fn stage(regions: [Extent], file: [List<Tally>], count: Int) -> Stage {
  if count <= 0 { return opening(regions, survey.line_length) }
  stage(regions, file, count - 1).after_count(file).after_draw()
}

pub spec fn opening(regions: [Extent], draws: Int) -> Stage {
  if draws > 0 { return opening(regions, draws - 1).after_draw() }
  Stage {
    regions: regions.map(whole => Standing { whole, counted: Sample.empty(), drawn: 0 }),
    line: [],
  }
}

pub spec fn Stage.after_draw(self) -> Stage {
  opaque
  if @regions.size > Size.max_items() { return self }  // Only a proof's list can be so long.
  region = allocation.next_region(@regions) else return self
  standing = @regions.get(region) else return self
  drawn = min(standing.drawn + 1, standing.whole.blocks)
  Stage {
    regions: @regions.with_item_at(region, Standing { ..standing, drawn }),
    line: @line + [region],
  }
}

pub spec fn Stage.after_count(self, file: [List<Tally>]) -> Stage {
  opaque
  region = @line.first() else return self
  standing = @regions.get(region) else return self
  tally = file.get(region)?.get(standing.counted.blocks) else return self

  // A real survey would panic at an overflow, though the listing's limits keep it far below one.
  if not (standing.counted.with_block(tally) returns _) { return self }
  counted = standing.counted.with_block(tally)
  Stage {
    regions: @regions.with_item_at(region, Standing { ..standing, counted }),
    line: @line[1..],
  }
}
