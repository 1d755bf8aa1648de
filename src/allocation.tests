import ./estimate { Extent }
import ./sample { Tally }
import ./stratum { Stratum }
import ./tallies { extent_of, tallies_of }

// Each block has one row, and a region's amounts swing around 1,000 by the same distance.
data Region { blocks: Size, swing: Int }

// Returns the region of each turn, when every block is counted as soon as it's drawn.
fn turns_of(regions: [Region], count: Size) -> List<Size> {
  var strata = regions.map(region => Stratum(Extent { blocks: region.blocks, rows: region.blocks }))
  var turns = List<Size>()
  while turns.size < count and next_region(strata.map(each => each.standing())) is some(region) {
    edit stratum = strata[region]
    rank = stratum.drawn()
    swing = if rank % 2 == 0 { regions[region].swing } else { -regions[region].swing }
    stratum.draw()
    stratum.hold(rank, Tally.of([1_000 + swing]))
    expect stratum.count_next()
    turns.push(region)
  }

  turns
}

// Returns how many of 400 turns the second region gets.
fn share_of_second(first: Region, second: Region) -> Int {
  turns_of([first, second], 400).count(region => region == 1)
}

test "the opening turns go round the regions, the largest first" {
  regions = [
    Region { blocks: 9, swing: 0 },
    Region { blocks: 900, swing: 900 },
    Region { blocks: 1, swing: 0 },
  ]
  expect turns_of(regions, 13) == [1, 0, 2, 1, 0, 1, 0, 1, 0, 1, 0, 1, 1]
}

test "turns go by size times variation" {
  plain = Region { blocks: 1_000, swing: 10 }
  expect share_of_second(plain, plain) == 200
  expect 298 <= share_of_second(plain, Region { blocks: 3_000, swing: 10 }) <= 302
  expect 298 <= share_of_second(plain, Region { blocks: 1_000, swing: 30 }) <= 302
  expect 238
    <= share_of_second(Region { blocks: 2_000, swing: 10 }, Region { blocks: 1_000, swing: 30 })
    <= 242
}

test "a region that seems not to vary still gets turns" {
  expect 98
    <= share_of_second(Region { blocks: 1_000, swing: 500 }, Region { blocks: 1_000, swing: 0 })
    <= 102
}

test "when nothing varies, turns go by size" {
  expect 298
    <= share_of_second(Region { blocks: 1_000, swing: 0 }, Region { blocks: 3_000, swing: 0 })
    <= 302
}

test "each region gets a turn for each of its blocks" (shapes: List<(u8, i16)>) {
  regions = shapes.first_items(8).map(((blocks, swing)) => Region { blocks, swing })
  turns = turns_of(regions, 10_000)
  for i, region in regions { expect turns.count(turn => turn == i) == region.blocks }
}

// ## With a cutoff

const cutoff = 10_000

// Returns how many of the first `count` turns each region gets. `file` has each region's blocks.
fn shares_with_cutoff(file: [List<List<Int>>], count: Size) -> List<Size> {
  var strata = file.map(blocks => Stratum(extent_of(tallies_of(blocks, cutoff), cutoff)))
  for _ in 0..count {
    region = next_region(strata.map(each => each.standing())) else panic("blocks are left")
    edit stratum = strata[region]
    rank = stratum.drawn()
    stratum.draw()
    stratum.hold(rank, Tally.of(file[region][rank], cutoff))
    expect stratum.count_next()
  }

  strata.map(stratum => stratum.drawn())
}

fn swinging(rank: Int, swing: Int) -> Int {
  if rank % 2 == 0 { swing } else { -swing }
}

fn region_with(block_at: fn(Size) -> List<Int>) -> List<List<Int>> {
  List.filled_by(1_000, block_at)
}

fn steady_region() -> List<List<Int>> { region_with(rank => [swinging(rank, 10)]) }

test "large rows earn a region no turns by variation" {
  wild = region_with(rank => [swinging(rank, 10), swinging(rank, 900_000)])
  expect 198 <= shares_with_cutoff([steady_region(), wild], 400)[1] <= 202
  varied = region_with(rank => [swinging(rank, 90)])
  expect 98 <= shares_with_cutoff([wild, varied], 400)[0] <= 102
}

test "a block with no ordinary rows doesn't count as a turn by variation" {
  // With half the ordinary rows, this needs half as many blocks of them, which takes as many turns.
  half_large = region_with(rank => [if rank % 2 == 0 { cutoff } else { swinging(rank / 2, 10) }])
  expect 198 <= shares_with_cutoff([steady_region(), half_large], 400)[1] <= 202
}

test "a region with only large rows left gets only turns by size" {
  spent = region_with(rank => [if rank < 4 { swinging(rank, 9_000) } else { cutoff }])
  other = each(region_with(_ => [5]), steady_region())
  expect 98 <= shares_with_cutoff([spent, other], 400)[0] <= 103
}
