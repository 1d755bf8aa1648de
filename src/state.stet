// The stored data, and the changes that requests make to it. Nothing here waits.
part state_rules, state_totals

import server/saved_state
import server/store
import ./block_files { UploadId }
import ./checking { Checked, Expected }
import ./deck { Deck }
import ./estimate
import ./listing { Listing }
import ./memory
import ./protocol { Target, UploadName }
import ./refusal { Refusal }
import ./report
import ./survey { Survey, Turn }

// Each sender's quota.
const max_uploads = 100
const max_bytes = 2 << 40

// What never changes about an upload. It's kept apart from its survey, which is written again for
// every block. `sender` is the name that goes with a token. The store copies a row to check its
// rules, so the large parts are shared, or a DROP would need as much memory as it frees.
data Upload { id: UploadId, sender: Text, listing: Frozen<Listing>, deck: Frozen<Deck> }

data UploadIndexes { sender: store.Index<Text> }

UploadIndexes is store.Indexes<UploadName, Upload> {
  fn add_keys(edit self, _name: UploadName, upload: Upload) { @sender.add(upload.sender) }
}

pub type State {
  uploads: store.Table<UploadName, Upload, store.InMemory, UploadIndexes> = store.Table(),
  surveys: store.Table<UploadName, Survey> = store.Table(),

  // The dropped uploads whose files may still be on disk, with the names that they had.
  dropped: store.Table<UploadId, UploadName> = store.Table(),
}

pub State is store.Tables

pub const database = saved_state.Database<State>.new()

pub State is saved_state.Stored {
  // This runs after every change, and nothing is saved if a rule is broken.
  fn rules(before: State, after: State, edit tx: saved_state.Tx) {
    listings_are_fixed = after.uploads.all_changes(
      before.uploads,
      (_, earlier, later) => earlier is none or later is none,
    )
    kept_listings = tx.keeps_rule("a listing and its deck are never edited", listings_are_fixed)
    proved require kept_listings

    // These are only proved, so they cost a change nothing.
    if not tx.skips_proof {
      proved require if before.is_valid() { after.is_valid() }
      proved require if before.is_valid() { after.has_only_received(before) }
      proved require after.marks_only_dropped(before)
    }
  }
}

// Returns false for a repeat, which changes nothing. So a sender can resume, but can't ask for a
// new draw. `room` is the memory that all uploads may keep, if there's a limit.
pub fn State.begin(
  edit self,
  sender: Str,
  name: UploadName,
  listing: Listing,
  id: UploadId,
  seed: u64,
  room: Int? = none,
) -> Bool {
  claim @leaves_others(old self, name)
  claim if (old @uploads).row(name) is not none { identical(self, old self) }
  claim if succeeds {
    @uploads.row(name) is some(upload)
      and upload.sender == sender
      and upload.listing.value == listing
  }

  if @uploads.read(name, upload => upload.sender == sender and upload.listing.value == listing)
      is some(is_repeat) {
    if is_repeat { return false }
    fail Refusal.exists
  }

  @check_quota(sender, listing.file_size())
  if room is some(bytes) and @memory_kept() + memory.kept_for(listing) > bytes { memory.refuse() }
  upload = Upload {
    id,
    sender,
    listing: Frozen.of(listing),
    deck: Frozen.of(Deck.shuffled(listing, seed)),
  }

  progress = Survey(listing.extents())
  proof new_survey_is_backed(upload, progress)
  @uploads.insert(name, upload)
  @surveys.insert(name, progress)
  true
}

fn State.check_quota(self, sender: Str, new_bytes: Int) {
  names = @uploads.all_with_key(it => it.sender, sender).keys()
  sizes = names.map(name => {
    @uploads.read(name, upload => upload.listing.file_size())
      else panic("the index has only stored uploads")
  })

  if names.size >= max_uploads or sizes.sum() + new_bytes > max_bytes { fail Refusal.quota }
}

fn State.memory_kept(self) -> Int {
  @uploads.all().keys().sum(name => {
    @uploads.read(name, upload => memory.kept_for(upload.listing)) else panic("its key is there")
  })
}

// An upload can take megabytes, so it's lent to `look` and not returned.
fn State.read_upload<T: Owned>(self, name: UploadName, look: fn(Upload) -> T fails Refusal) -> T {
  @uploads.read(name, look) else fail Refusal.missing
}

pub fn State.upload_id(self, name: UploadName) -> UploadId {
  @read_upload(name, upload => upload.id)
}

// During any wait, an upload may be dropped, and its name may pass to another.
pub fn State.check_not_dropped(self, name: UploadName, id: UploadId) {
  if @upload_id(name) != id { fail Refusal.missing }
}

// Returns the name to look a target up by. It's good until the next wait.
pub fn State.resolve(self, target: Target) -> UploadName {
  claim if succeeds { result == target.name and @has_target(target) }

  if target.id is some(id) { @check_not_dropped(target.name, id) }
  target.name
}

// Whether the upload with the target's name has its id, if it gives one.
spec fn State.has_target(self, target: Target) -> Bool {
  target.id is none or @uploads.row(target.name)?.id == target.id
}

fn State.survey(self, name: UploadName) -> Survey { @surveys.get(name) else fail Refusal.missing }

spec fn State.is_sender(self, user: Str, name: UploadName) -> Bool {
  @uploads.row(name) is some(upload) and upload.sender == user
}

spec fn State.leaves_others(self, before: State, name: UploadName) -> Bool {
  @uploads.differs_only_at(before.uploads, name) and @surveys.differs_only_at(before.surveys, name)
}

fn Upload.check_sender(self, user: Str) {
  if @sender != user { fail Refusal.not_yours }
}

// Returns the blocks that have been drawn and haven't arrived, in the order drawn.
pub fn State.wanted(self, user: Str, name: UploadName) -> List<Size> {
  // A sender is told that it's done exactly when every block is counted.
  claim if succeeds and @is_valid() {
    @surveys.row(name) is some(progress) and result.is_empty() == progress.is_complete()
  }

  turns = @survey(name).awaited()
  @read_upload(name, upload => {
    upload.check_sender(user)
    turns.map(turn => upload.deck.block_at(turn))
  })
}

// Whether `expected` is all that the listing says about this block.
spec fn Upload.lists(self, number: Int, expected: Expected) -> Bool {
  @listing.blocks.get(number) == expected.block
    and @listing.regions.get(expected.block.region) == expected.region
    and expected.columns == @listing.columns
    and expected.cutoff == @listing.cutoff
    and expected.ends_file == (number == @listing.blocks.size - 1)
}

// Where a block that has been drawn belongs, and what it has to hold.
pub type Slot {
  pub readonly upload: UploadId,
  pub readonly number: Size,
  pub readonly expected: Expected,
  turn: Turn,
}

pub fn State.slot(self, user: Str, name: UploadName, number: Size) -> Slot {
  claim if succeeds { @is_sender(user, name) }
  claim if succeeds {
    @uploads.row(name) is some(upload)
      and result.upload == upload.id
      and result.number == number
      and upload.lists(number, result.expected)
      and upload.deck.block_of(result.turn) == number
  }

  slot = @read_upload(name, upload => {
    upload.check_sender(user)
    listed = upload.listing
    block = listed.blocks.get(number) else fail Refusal.not_drawn
    Slot {
      upload: upload.id,
      number,
      expected: Expected {
        block,
        region: listed.regions[block.region],
        columns: listed.columns,
        cutoff: listed.cutoff,
        ends_file: number == listed.blocks.size - 1,
      },
      turn: upload.deck.turn_of(block.region, number),
    }
  })

  is_drawn = @surveys.read(name, progress => progress.is_drawn(slot.turn))
    else panic("each upload has a survey")
  if not is_drawn { fail Refusal.not_drawn }
  slot
}

// The slot was found before the block was checked and saved, so it's looked up again.
pub fn State.receive(edit self, user: Str, name: UploadName, slot: Slot, block: Checked) {
  require block.expected == slot.expected
  claim if succeeds { (old self).is_sender(user, name) }
  claim @leaves_others(old self, name)
  claim if succeeds {
    @uploads.row(name) is some(upload)
      and upload.id == slot.upload
      and upload.lists(slot.number, block.expected)
      and upload.deck.block_of(slot.turn) == slot.number
      and @surveys.row(name) is some(progress)
      and progress.has_arrived(slot.turn)
  }

  @check_not_dropped(name, slot.upload)
  if @slot(user, name, slot.number) != slot { panic("an upload's listing and deck never change") }
  progress = @survey(name).with_block(slot.turn, block.tally)
  proof if @uploads.row(name) is some(upload)
      and @surveys.row(name) is some(earlier)
      and upload.fits(earlier)
      and upload.backs(earlier) {
    stays_backed(upload, earlier, progress, slot.turn, slot.number, block)
  }

  @surveys.put(name, progress)
}

// An upload at one moment.
pub data Status { report: Text, counted_blocks: Int, is_complete: Bool }

pub fn State.status(self, name: UploadName) -> Status {
  claim succeeds == (@uploads.row(name) is not none and @surveys.row(name) is not none)
  claim if succeeds {
    @uploads.row(name) is some(upload)
      and @surveys.row(name) is some(progress)
      and upload.listing.regions.size == progress.strata.size
      and result.report == report.text(progress.regions(upload.listing))
      and result.is_complete == progress.is_complete()
  }

  @read_upload(name, upload => {
    @surveys.read(name, progress => Status {
      report: report.text(progress.regions(upload.listing)),
      counted_blocks: progress.counted_blocks(),
      is_complete: progress.is_complete(),
    }) else fail Refusal.missing
  })
}

pub fn State.large_report(self, name: UploadName) -> Text {
  claim succeeds == (@uploads.row(name) is not none)
  claim if succeeds {
    @uploads.row(name) is some(upload) and result == report.large_text(upload.listing)
  }

  @read_upload(name, upload => report.large_text(upload.listing))
}

// Returns none if there's no such upload.
pub fn State.counted_blocks(self, name: UploadName) -> Int? {
  @surveys.read(name, progress => progress.counted_blocks())
}

pub fn State.complete_file(self, name: UploadName) -> (UploadId, Listing) {
  claim if succeeds {
    @surveys.row(name) is some(progress) and progress.is_complete()
  }

  claim if succeeds {
    @uploads.row(name) is some(upload) and result == (upload.id, upload.listing.value)
  }

  if not @survey(name).is_complete() { fail Refusal.incomplete }
  @read_upload(name, upload => (upload.id, upload.listing.value))
}

// Returns the id that the upload had.
pub fn State.remove(edit self, user: Str, target: Target) -> UploadId {
  claim if succeeds {
    (old self).is_sender(user, target.name)
      and (old self).has_target(target)
      and result == (old @uploads).row(target.name)?.id
  }

  claim @leaves_others(old self, target.name)

  name = @resolve(target)
  @read_upload(name, upload => upload.check_sender(user))
  id = @upload_id(name)
  @uploads.remove(name)
  @surveys.remove(name)
  @dropped.put(id, name)
  id
}

pub fn State.dropped_ids(self) -> List<UploadId> {
  claim every id in result { @dropped.row(id) is not none }

  @dropped.all().keys()
}

// Call this once a dropped upload's files are gone.
pub fn State.forget(edit self, id: UploadId) { @dropped.remove(id) }

pub fn State.upload_ids(self) -> Set<UploadId> {
  claim every name: UploadName {
    if @uploads.row(name) is some(upload) { result.has(upload.id) }
  }

  Set.of(@uploads.all().keys().filter_map(name => @uploads.read(name, upload => upload.id)))
}
