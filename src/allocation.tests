import ./estimate { Extent }
import ./sample { Tally }
import ./stratum { Stratum }

// Each block has one row, and a region's amounts swing around 1,000 by the same distance.
data Region { blocks: Size, swing: Int }

// Returns the region of each turn, when every block is counted as soon as it's drawn.
fn turns_of(regions: [Region], count: Size) -> List<Size> {
  var strata = regions.map(region => Stratum(Extent { blocks: region.blocks, rows: region.blocks }))
  var turns = List<Size>()
  while turns.size < count and next_region(strata.map(each => each.standing())) is some(region) {
    edit stratum = strata[region]
    rank = stratum.drawn()
    swing = if rank % 2 == 0 { regions[region].swing } else { -regions[region].swing }
    stratum.draw()
    stratum.hold(rank, Tally.of([1_000 + swing]))
    expect stratum.count_next()
    turns.push(region)
  }

  turns
}

// Returns how many of 400 turns the second region gets.
fn share_of_second(first: Region, second: Region) -> Int {
  turns_of([first, second], 400).count(region => region == 1)
}

test "the opening turns go round the regions, the largest first" {
  regions = [
    Region { blocks: 9, swing: 0 },
    Region { blocks: 900, swing: 900 },
    Region { blocks: 1, swing: 0 },
  ]
  expect turns_of(regions, 13) == [1, 0, 2, 1, 0, 1, 0, 1, 0, 1, 0, 1, 1]
}

test "turns go by size times variation" {
  plain = Region { blocks: 1_000, swing: 10 }
  expect share_of_second(plain, plain) == 200
  expect 298 <= share_of_second(plain, Region { blocks: 3_000, swing: 10 }) <= 302
  expect 298 <= share_of_second(plain, Region { blocks: 1_000, swing: 30 }) <= 302
  expect 238
    <= share_of_second(Region { blocks: 2_000, swing: 10 }, Region { blocks: 1_000, swing: 30 })
    <= 242
}

test "a region that seems not to vary still gets turns" {
  expect 98
    <= share_of_second(Region { blocks: 1_000, swing: 500 }, Region { blocks: 1_000, swing: 0 })
    <= 102
}

test "when nothing varies, turns go by size" {
  expect 298
    <= share_of_second(Region { blocks: 1_000, swing: 0 }, Region { blocks: 3_000, swing: 0 })
    <= 302
}

test "each region gets a turn for each of its blocks" (shapes: List<(u8, i16)>) {
  regions = shapes.first_items(8).map(((blocks, swing)) => Region { blocks, swing })
  turns = turns_of(regions, 10_000)
  for i, region in regions { expect turns.count(turn => turn == i) == region.blocks }
}
