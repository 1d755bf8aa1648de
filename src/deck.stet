// Each region's blocks in a random order, which is fixed when the file is listed. A region's next
// turn goes to its next block, so any first few are a simple random sample of the region.
import random
import server/store
import ./listing { Listing }
import ./survey { Turn }

// For each region, the numbers of its blocks by rank.
pub type Deck { orders: List<List<Size>> }

pub Deck is store.Row

// Whether each listed block has just one turn, which is in its own region.
pub spec fn Deck.deals(self, listed: Listing) -> Bool {
  @orders.size == listed.regions.size
    and (every block in listed.blocks { block.region < @orders.size })
    and every region, order in @orders {
      is_permutation(order, listed.blocks_in(region, listed.blocks.size))
    }
}

pub fn Deck.shuffled(listed: Listing, seed: u64) -> Deck {
  claim result.deals(listed)

  var orders = List.filled(listed.regions.size, List<Size>()), rng = random.new(seed)
  for number, block in listed.blocks {
    invariant every earlier in listed.blocks[..number] { earlier.region < orders.size }
    invariant every region, order in orders { order == listed.blocks_in(region, number) }

    orders[block.region].push(number)
  }

  for edit order in orders { rng.shuffle(edit order) }

  Deck { orders }
}

pub fn Deck.block_at(self, turn: Turn) -> Size {
  claim @block_of(turn) == result

  @orders[turn.region][turn.rank]
}

// The same for claims. It's none if there's no such turn.
pub spec fn Deck.block_of(self, turn: Turn) -> Size? { @orders.get(turn.region)?.get(turn.rank) }

pub fn Deck.turn_of(self, region: Size, block: Size) -> Turn {
  claim result.region == region and @block_of(result) == block

  Turn {
    region,
    rank: @orders[region].find(block) else panic("each block is in its region's order"),
  }
}

// ## Proofs about the deck

// Rearranges what each block is worth, from the file's order to each region's drawn order.
pub spec fn Deck.arrange(self, cents: [i128]) -> [List<i128>] {
  @orders.map(order => order.map(number => cents.get(number) else 0))
}

// Whatever the blocks are worth, each region's turns add up to its blocks in the file, and all the
// turns to the whole file.
pub proof fn turns_add_up(deck: Deck, listed: Listing, cents: [i128]) {
  require deck.deals(listed), cents.size == listed.blocks.size
  claim every region, turns in deck.arrange(cents) {
    turns.size == listed.blocks.count(block => block.region == region)
      and turns.sum() == listed.sum_in(region, cents, cents.size)
  }

  claim deck.arrange(cents).sum(turns => turns.sum()) == cents.sum()

  prove every region, turns in deck.arrange(cents) {
    turns.size == listed.blocks.count(block => block.region == region)
      and turns.sum() == listed.sum_in(region, cents, cents.size)
  } by {
    permutation_size(deck.orders[region], listed.blocks_in(region, cents.size))
    permutation_sum(
      deck.orders[region],
      listed.blocks_in(region, cents.size),
      number => cents.get(number) else 0,
    )
    blocks_are_counted(listed, region, cents.size)
  }

  regions_add_up(listed, cents, cents.size)
}

proof fn blocks_are_counted(listed: Listing, region: Int, count: Int) {
  require 0 <= count <= listed.blocks.size
  claim listed.blocks_in(region, count).size
    == listed.blocks[..count].count(block => block.region == region)
}

proof fn regions_add_up(listed: Listing, cents: [i128], count: Int) {
  require 0 <= count <= cents.size, cents.size == listed.blocks.size
  require every block in listed.blocks { block.region < listed.regions.size }
  claim range_list(0, listed.regions.size).sum(region => listed.sum_in(region, cents, count))
    == cents[..count].sum()

  if count > 0 {
    regions_add_up(listed, cents, count - 1)
    sum_differs_at(
      range_list(0, listed.regions.size),
      listed.blocks[count - 1].region,
      region => listed.sum_in(region, cents, count),
      region => listed.sum_in(region, cents, count - 1),
    )
  }
}

pub proof fn no_block_has_two_turns(deck: Deck, listed: Listing, a: Turn, b: Turn) {
  require deck.deals(listed), deck.block_of(a) is not none
  claim deck.block_of(a) is some(number) and listed.blocks.get(number)?.region == a.region
  claim if deck.block_of(a) == deck.block_of(b) { a == b }
}

pub proof fn each_block_has_a_turn(deck: Deck, listed: Listing, number: Int) {
  require deck.deals(listed), 0 <= number < listed.blocks.size
  claim any turn: Turn { deck.block_of(turn) == number }

  region = listed.blocks[number].region
  prove listed.blocks_in(region, listed.blocks.size).has(number)
  if deck.orders[region].find_where(each => each == number) is some(rank) {
    prove deck.block_of(Turn { region, rank }) == number
  }
}
