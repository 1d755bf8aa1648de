// The stored data, and the changes that requests make to it. Nothing here waits.
import server/saved_state
import server/store
import ./listing { Listing }
import ./protocol { UploadName }
import ./refusal { Refusal }

data Upload { listing: Listing }

pub type State { uploads: store.Table<UploadName, Upload> = store.Table() }
pub State is store.Tables

pub const database = saved_state.Database<State>.new()

pub State is saved_state.Stored {
  // This runs after every change, and nothing is saved if a rule is broken.
  fn rules(before: State, after: State, edit tx: saved_state.Tx) {
    listings_are_fixed = after.uploads.all_changes(
      before.uploads,
      (_, earlier, later) => earlier is none or later is none,
    )
    tx.guard_rule("a listing is never edited", listings_are_fixed)
  }
}

// Repeating a listing changes nothing, so that a sender can resume.
pub fn State.begin(edit self, name: UploadName, listing: Listing) {
  if @uploads.read(name, upload => upload.listing == listing) is some(is_repeat) {
    if is_repeat { return }
    fail Refusal.exists
  }

  @uploads.insert(name, Upload { listing })
}
