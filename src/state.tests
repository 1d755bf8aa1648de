fn State.add(edit self, sender: Str, name: UploadName, blocks: Int) {
  var listed = Listing("a,b\n", 0, 1)
  for _ in 0..blocks { listed.add_block("North", 1, 16 << 20, [0; 32]) }
  _ = @begin(sender, name, listed, UploadId("{sender}-{name}-{blocks}"), 0)
}

test "each sender may have 100 uploads" {
  var state = State {}
  for i in 0..100 { state.add("ann", "{i}", 1) }
  expect state.add("ann", "more", 1) fails Refusal.quota
  state.add("ann", "0", 1)
  state.add("bob", "more", 1)
}

test "each sender may list 2 TiB" {
  var state = State {}
  state.add("ann", "first", 100_000)
  expect state.add("ann", "second", 31_072) fails Refusal.quota
  state.add("ann", "second", 31_071)
}

test "a block of a dropped upload isn't counted in a new one of the same name" {
  var state = State {}
  state.add("ann", "f", 1)
  slot = state.slot("ann", "f", 0)
  _ = state.remove("ann", "f")
  state.add("ann", "f", 2)
  expect state.receive("f", slot, Tally.of([5])) fails Refusal.missing
}
