fn listing_of(regions: [Bool]) -> Listing {
  var listed = Listing("a,b\n", 0, 1)
  for is_north in regions {
    listed.add_block(if is_north { "North" } else { "South" }, 1, 1, [0; 32])
  }

  listed
}

test "each block has one turn, in its own region" (regions: List<Bool>, seed: u64) {
  listed = listing_of(regions)
  deck = Deck.shuffled(listed, seed)
  expect deck.orders.sum(order => order.size) == regions.size
  for number, block in listed.blocks {
    expect deck.block_at(deck.turn_of(block.region, number)) == number
  }
}

test "every order is about as likely, and the regions' orders are independent" {
  listed = listing_of([true, true, true, false, false])
  var counts = Map<List<List<Size>>, Int>()
  for seed in 0..12_000 { counts.increment(Deck.shuffled(listed, u64(seed)).orders) }
  expect counts.size == 12 and counts.all((_, count) => 880 < count < 1_120)
}
