import random
import sha256
import ./cutting { ColumnNames, Cutter }
import ./large { Cutoff }
import ./money
import ./sample { Tally }

fn State.add(edit self, sender: Str, name: UploadName, blocks: Int) {
  var listed = Listing("a,b\n", 0, 1)
  for _ in 0..blocks { listed.add_block("North", 1, 16 << 20, [0; 32]) }
  _ = @begin(sender, name, listed, UploadId("{sender}-{name}-{blocks}"), 0)
}

test "each sender may have 100 uploads" {
  var state = State {}
  for i in 0..100 { state.add("ann", "{i}", 1) }
  expect state.add("ann", "more", 1) fails Refusal.quota
  state.add("ann", "0", 1)
  state.add("bob", "more", 1)
}

test "each sender may list 2 TiB" {
  var state = State {}
  state.add("ann", "first", 100_000)
  expect state.add("ann", "second", 31_072) fails Refusal.quota
  state.add("ann", "second", 31_071)
}

test "all senders' uploads share the room in memory, and a repeat needs none" {
  listed = Listing("a,b\n", 0, 1)
  room = 2 * memory.kept_for(listed)
  var state = State {}
  expect state.begin("ann", "f", listed, UploadId("1"), 0, room)
  expect state.begin("bob", "g", listed, UploadId("2"), 0, room)
  expect state.begin("bob", "h", listed, UploadId("3"), 0, room) fails Refusal.down
  expect not state.begin("ann", "f", listed, UploadId("4"), 0, room)
  _ = state.remove("ann", Target { name: "f", id: none })
  expect state.begin("bob", "h", listed, UploadId("5"), 0, room)
}

const only_block = "North,5\n"

// Lists ann's file "f" of one block, and returns that block as it is just before it's counted.
fn State.add_and_check(edit self) -> (Slot, Checked) {
  var listed = Listing("a,b\n", 0, 1)
  listed.add_block("North", 1, only_block.size, sha256.sha256(only_block))
  _ = @begin("ann", "f", listed, UploadId("first"), 0)
  slot = @slot("ann", "f", 0)
  (slot, Checked(only_block, slot.expected))
}

test "a block of a dropped upload isn't counted in a new one of the same name" {
  var state = State {}
  (slot, block) = state.add_and_check()
  _ = state.remove("ann", Target { name: "f", id: none })
  state.add("ann", "f", 2)
  expect state.receive("ann", "f", slot, block) fails Refusal.missing
}

test "a checked block is counted only for its sender" {
  var state = State {}
  (slot, block) = state.add_and_check()
  expect state.receive("bob", "f", slot, block) fails Refusal.not_yours
  state.receive("ann", "f", slot, block)
  expect state.status("f").is_complete
}

// Returns whether the rules allow this change to a state that has ann's upload "f".
fn allows(change: fn(edit State)) -> Bool {
  var before = State {}
  before.add("ann", "f", 9)
  var after = copy before, tx = saved_state.fake_tx("", Moment.epoch())
  change(edit after)
  saved_state.run_rules(before, after, edit tx)
  tx.broken_rule is none
}

test "the store refuses a new shuffle or a new sender for an upload, but lets it be dropped" {
  expect not allows(state => {
    _ = state.uploads.update(
      "f",
      upload => upload.deck = Frozen.of(Deck.shuffled(upload.listing, 1)),
    )
  })

  expect not allows(state => _ = state.uploads.update("f", upload => upload.sender = "bob"))
  expect allows(state => _ = state.remove("ann", Target { name: "f", id: none }))
}

// ## Margins, when blocks differ in size

// A file that's grouped by region apart from its last rows, and the listing that `send` makes of
// it.
fn file_with_refunds(refunds: Size, cutoff: Cutoff?) -> (Text, Listing) {
  regions = ["North", "South", "East", "West"]
  var file = "region,amount\n"
  for region in regions {
    for i in 0..250_000 { file.add("{region},{100 + i * 7_919 % 801}.00\n") }
  }

  for i in 0..refunds { file.add("{regions[i % 4]},-{10 + i % 11}.00\n") }

  columns = ColumnNames { region: "region", amount: "amount" }
  var cutter = Cutter(columns, cutting.usual_block_size(file.size), cutoff)
  for line in file.lines() { cutter.add_line("{line}\n") }
  listed = cutter.finish()
  (file, listed)
}

// Uploads a file with one shuffle. Returns the OVERALL line's total and margin, once each number of
// blocks in `looks` has been counted.
fn overall_at(looks: [Int], file: Str, listed: Listing, seed: u64) -> List<(i128?, i128?)> {
  var state = State {}
  _ = state.begin("ann", "f", listed, UploadId("first"), seed)
  offsets = listed.offsets()
  var shown = List<(i128?, i128?)>()
  for counted in 1..=looks[looks.size - 1] {
    slot = state.slot("ann", "f", state.wanted("ann", "f")[0])
    bytes = file.bytes[offsets[slot.number]..][..slot.expected.block.size]
    state.receive("ann", "f", slot, Checked(bytes, slot.expected))
    if looks.has(counted) {
      words = state.status("f").report.words().map(word => money.total_of(word))
      shown.push((words[words.size - 2], words[words.size - 1]))
    }
  }

  shown
}

fn misses(shown: (i128?, i128?), truth: i128) -> Bool {
  shown is (some(total), some(margin)) and (total - truth).abs() > margin
}

test "a short tail of refunds doesn't make the overall margin miss, or keep it unknown for long" {
  set_time_limit(120s)
  (refunds, cutoff, truth) = each(
    (20_000, none, 499_697_329_00),
    (5_000, none, 499_922_335_00),
    (20_000, some(850_00), 499_697_329_00),
  )
  (file, listed) = file_with_refunds(refunds, cutoff)
  if refunds == 20_000 { expect listed.blocks.size == 21_964 }
  looks = [10, 20, 40, 80, 200, 400, 1_000]
  uploads = List.filled_by(100, seed => overall_at(looks, file, listed, u64(seed)))
  for look in 0..looks.size {
    expect uploads.count(shown => misses(shown[look], truth)) <= 10
  }

  expect uploads.count(shown => shown[looks.size - 1].1 is not none) >= 90
  expect overall_at([listed.blocks.size], file, listed, 0) == [(truth, 0)]
}

test "with no refunds, the overall margin holds the truth after 20 blocks" {
  (file, listed) = file_with_refunds(0, none)
  uploads = List.filled_by(100, seed => overall_at([20], file, listed, u64(seed))[0])
  expect uploads.count(shown => shown.1 is not none and not misses(shown, 499_997_320_00)) >= 90
}

test "whatever the sizes of a file's blocks, a margin that's shown seldom misses" {
  set_time_limit(120s)
  regions = each(1, 3)
  (short_blocks, short_rows) = each((100, 1), (1_000, 1), (400, 5))
  short_level = each(-1_000.0, 30_000.0)
  growth = each(0.0, 1.0)  // How much the other amounts rise from a region's first row to its last.
  cutoff: Cutoff? = each(none, 25_000)

  // Each run has a region, a number of rows and their usual amount, and becomes one block.
  var runs = List<(Text, Int, F64)>()
  for region in 0..regions {
    for i in 0..100 {
      runs.push(("{region}", 100, 10_000.0 * (1.0 + growth * F64(i) / 100.0)))
    }
  }

  for _ in 0..short_blocks {
    for region in 0..regions { runs.push(("{region}", short_rows, short_level)) }
  }

  var rng = random.new(2027), file = "region,amount\n", truth: i128 = 0
  var listed = Listing(file, 0, 1, cutoff)
  for (region, rows, level) in runs {
    var amounts = List<Int>()
    for _ in 0..rows {
      amounts.push((level * (0.5 + rng.float())).to_int() else panic("too large"))
    }

    block = amounts.map(cents => "{region},{money.text(cents)}\n").join("")
    listed.add_block(
      region,
      rows,
      block.size,
      sha256.sha256(block),
      Tally.of(amounts, cutoff).large,
    )
    file.add(block)
    truth += amounts.sum()
  }

  looks = [6, 10, 20, 40, 80, 160]
  uploads = List.filled_by(200, seed => overall_at(looks, file, listed, u64(seed)))
  for look in 0..looks.size {
    expect uploads.count(shown => misses(shown[look], truth)) <= 20
  }

  expect uploads.count(shown => shown[looks.size - 1].1 is not none) >= 150
}
