fn listing_of(blocks: Int) -> Listing {
  var listed = Listing("a,b\n", 0, 1)
  for _ in 0..blocks { listed.add_block("North", 1, 16 << 20, [0; 32]) }
  listed
}

test "each sender may have 100 uploads" {
  var state = State {}
  for i in 0..100 { state.begin("ann", "{i}", listing_of(1), 0) }
  expect state.begin("ann", "more", listing_of(1), 0) fails Refusal.quota
  state.begin("ann", "0", listing_of(1), 0)
  state.begin("bob", "more", listing_of(1), 0)
}

test "each sender may list 2 TiB" {
  var state = State {}
  state.begin("ann", "first", listing_of(100_000), 0)
  expect state.begin("ann", "second", listing_of(31_072), 0) fails Refusal.quota
  state.begin("ann", "second", listing_of(31_071), 0)
}
