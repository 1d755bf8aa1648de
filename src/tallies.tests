// Adds up blocks of amounts, for the tests that need a region but no file.
import ./estimate { Extent }
import ./large { Cutoff }
import ./sample { Sample, Tally }

pub fn tallies_of(blocks: [List<Int>], cutoff: Cutoff? = none) -> List<Tally> {
  blocks.map(amounts => Tally.of(amounts, cutoff))
}

pub fn sample_of(blocks: [Tally]) -> Sample {
  var sample = Sample.empty()
  for block in blocks { sample = sample.with_block(block) }
  sample
}

// What would be listed for a region that has these blocks.
pub fn extent_of(blocks: [Tally], cutoff: Cutoff?) -> Extent {
  all = sample_of(blocks)
  Extent {
    blocks: all.blocks,
    rows: all.rows,
    cutoff,
    large: all.large,
    all_large_blocks: all.all_large_blocks,
  }
}
