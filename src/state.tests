import sha256

fn State.add(edit self, sender: Str, name: UploadName, blocks: Int) {
  var listed = Listing("a,b\n", 0, 1)
  for _ in 0..blocks { listed.add_block("North", 1, 16 << 20, [0; 32]) }
  _ = @begin(sender, name, listed, UploadId("{sender}-{name}-{blocks}"), 0)
}

test "each sender may have 100 uploads" {
  var state = State {}
  for i in 0..100 { state.add("ann", "{i}", 1) }
  expect state.add("ann", "more", 1) fails Refusal.quota
  state.add("ann", "0", 1)
  state.add("bob", "more", 1)
}

test "each sender may list 2 TiB" {
  var state = State {}
  state.add("ann", "first", 100_000)
  expect state.add("ann", "second", 31_072) fails Refusal.quota
  state.add("ann", "second", 31_071)
}

const only_block = "North,5\n"

// Lists ann's file "f" of one block, and returns that block as it is just before it's counted.
fn State.add_and_check(edit self) -> (Slot, Checked) {
  var listed = Listing("a,b\n", 0, 1)
  listed.add_block("North", 1, only_block.size, sha256.sha256(only_block))
  _ = @begin("ann", "f", listed, UploadId("first"), 0)
  slot = @slot("ann", "f", 0)
  (slot, Checked(only_block, slot.expected))
}

test "a block of a dropped upload isn't counted in a new one of the same name" {
  var state = State {}
  (slot, block) = state.add_and_check()
  _ = state.remove("ann", Target { name: "f", id: none })
  state.add("ann", "f", 2)
  expect state.receive("ann", "f", slot, block) fails Refusal.missing
}

test "a checked block is counted only for its sender" {
  var state = State {}
  (slot, block) = state.add_and_check()
  expect state.receive("bob", "f", slot, block) fails Refusal.not_yours
  state.receive("ann", "f", slot, block)
  expect state.status("f").is_complete
}

// Returns whether the rules allow this change to a state that has ann's upload "f".
fn allows(change: fn(edit State)) -> Bool {
  var before = State {}
  before.add("ann", "f", 9)
  var after = copy before, tx = saved_state.fake_tx("", Moment.epoch())
  change(edit after)
  saved_state.run_rules(before, after, edit tx)
  tx.broken_rule is none
}

test "the store refuses a new shuffle or a new sender for an upload, but lets it be dropped" {
  expect not allows(state => {
    _ = state.uploads.update("f", upload => upload.deck = Deck.shuffled(upload.listing, 1))
  })

  expect not allows(state => _ = state.uploads.update("f", upload => upload.sender = "bob"))
  expect allows(state => _ = state.remove("ann", Target { name: "f", id: none }))
}
