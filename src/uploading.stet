// The requests that write. Files are always saved before the change that refers to them, so a crash
// can leave a spare file but not a missing one.
import cores
import server/rules
import server/saved_state
import ./block_files { BlockFiles, UploadId }
import ./checking { Checked }
import ./listing { Listing }
import ./memory
import ./protocol { Target, UploadName }
import ./refusal { Refusal }
import ./state { database, State }

pub fn begin(files: BlockFiles, user: Str, name: UploadName, listed: Listing) {
  // Only the new folder can be removed, and only if the listing was a repeat or was refused. After
  // any other failure it may have been saved, and then its blocks need that folder.
  claim before BlockFiles.discard(_, spare) {
    block_files.new_upload_id returned spare
      and (save_listing returned false or save_listing failed Refusal(_))
  }

  id = block_files.new_upload_id()
  files.make_folder(id)
  is_new = save_listing(user, name, listed, id) catch Refusal(refusal) {
    _ = files.discard(id)
    fail refusal
  }

  if not is_new { _ = files.discard(id) }
}

// Returns false for a repeat.
fn save_listing(user: Str, name: UploadName, listed: Listing, id: UploadId) -> Bool {
  claim if succeeds { State.begin(_, user, name, listed, id, _, _) returned result }

  (seed, room) = (Random.bytes(8).load_le64(0), memory.for_uploads())
  database.change(rules.no_caller(), (state, _) => state.begin(user, name, listed, id, seed, room))
}

// A block that has already arrived is saved again, which mends its file if that was damaged.
pub fn put(files: BlockFiles, user: Str, name: UploadName, block: Size, bytes: [u8]) {
  // A block is saved only if it's the one that was listed, and under its own upload and number.
  claim before BlockFiles.save(_, id, number, saved) {
    any State.slot(_, sender, asked, wanted) returned slot {
      sender == user
        and asked == name
        and wanted == block
        and number == block
        and id == slot.upload
        and saved == bytes
        and Checked.new(saved, slot.expected) returned _
    }
  }

  // It's counted only once it's saved, and the request succeeds only once it has been.
  claim before saved_state.Database.change(_, _, _) {
    BlockFiles.save(_, _, block, bytes) returned _
  }

  claim before State.receive(_, sender, asked, slot, counted) {
    sender == user and asked == name and slot.number == block and counted.bytes == bytes
  }

  claim if succeeds {
    saved_state.Database.change returned _ and State.receive returned _
  }

  slot = database.state().slot(user, name, block)
  checked = cores.compute(() => Checked(bytes, slot.expected)) else fail Refusal.down
  files.save(slot.upload, block, bytes) catch e {
    database.state().check_not_dropped(name, slot.upload)  // That would have removed its folder.
    if e.reason is not :missing { fail e }
    Log.line("the folder of {name} is missing")
    fail Refusal.damaged
  }

  database.change(rules.no_caller(), (state, _) => state.receive(user, name, slot, checked))
}

pub fn drop(files: BlockFiles, user: Str, target: Target) {
  // An upload's files are removed only once it has been.
  claim before BlockFiles.discard(_, id) {
    saved_state.Database<State>.change<UploadId> returned id
      and State.remove(_, user, target) returned id
  }

  id = database.change(rules.no_caller(), (state, _) => state.remove(user, target))
  clear_away(files, id)
}

// Removes what a crash left behind. No upload may be starting meanwhile.
pub fn tidy(files: BlockFiles) {
  // Only the blocks of a dropped upload are removed, and no stored upload's folder is a spare.
  claim before BlockFiles.discard(_, id) {
    any State.dropped_ids returned dropped { dropped.has(id) }
  }

  claim before BlockFiles.remove_empty_spares(_, in_use) { State.upload_ids returned in_use }

  for id in database.state().dropped_ids() { clear_away(files, id) }
  files.remove_empty_spares(database.state().upload_ids())
}

// If either step fails, the next start tries again.
fn clear_away(files: BlockFiles, id: UploadId) {
  if not files.discard(id) { return }
  database.change(rules.no_caller(), (state, _) => state.forget(id)) catch e {
    Log.line("can't record that an upload's blocks are gone: {e}")
  }
}
