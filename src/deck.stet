// Each region's blocks in a random order, which is fixed when the file is listed. A region's next
// turn goes to its next block, so any first few are a simple random sample of the region.
import random
import server/store
import ./listing { Listing }
import ./survey { Turn }

// For each region, the numbers of its blocks by rank.
pub type Deck { orders: List<List<Size>> }

pub Deck is store.Row

pub fn Deck.shuffled(listed: Listing, seed: u64) -> Deck {
  var orders = List.filled(listed.regions.size, List<Size>()), rng = random.new(seed)
  for number, block in listed.blocks { orders[block.region].push(number) }
  for edit order in orders { rng.shuffle(edit order) }
  Deck { orders }
}

pub fn Deck.block_at(self, turn: Turn) -> Size { @orders[turn.region][turn.rank] }

pub fn Deck.turn_of(self, region: Size, block: Size) -> Turn {
  claim result.region == region and @block_at(result) == block

  Turn {
    region,
    rank: @orders[region].find(block) else panic("each block is in its region's order"),
  }
}
