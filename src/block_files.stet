// Keeps each block's bytes in a file of its own, in a folder for its upload.
import codec
import io
import ./listing { Block }

// Names an upload's folder. Unlike the upload's name, it's never used again.
pub type UploadId = distinct Text

const id_size = 16

pub fn new_upload_id() -> UploadId { UploadId(codec.hex(Random.bytes(id_size))) }

pub fn parse_upload_id(text: Str) -> UploadId? {
  if codec.from_hex(text)?.size == id_size { UploadId(text) } else { none }
}

pub type BlockFiles { root: Path }

pub fn BlockFiles.inside(data: Path) -> BlockFiles { BlockFiles { root: "{data}/blocks" } }

fn BlockFiles.folder(self, id: UploadId) -> Path { "{@root}/{Text(id)}" }
fn BlockFiles.file(self, id: UploadId, block: Size) -> Path { "{@folder(id)}/{block}" }

pub fn BlockFiles.make_folder(self, id: UploadId) {
  // The root needs its own call. If an interrupted one left it unsynced, the next wouldn't mend
  // that.
  io.make_folders(@root)
  io.make_folders(@folder(id))
}

pub fn BlockFiles.save(self, id: UploadId, block: Size, bytes: [u8]) {
  claim if succeeds {
    any io.save(_, saved, is_durable) returned _ { saved == bytes and is_durable }
  }

  io.save(@file(id, block), bytes)
}

// Returns none if the file is missing, or isn't the block that was listed.
pub fn BlockFiles.read(self, id: UploadId, number: Size, block: Block) -> List<u8>? {
  claim if succeeds and result is some(found) { block.matches(found) }

  bytes = io.read(@file(id, number), block.size) catch e {
    if e.reason is :missing | :too_large { return none }
    fail e
  }

  if block.is_of(bytes) { bytes } else { none }
}

// Returns false after a failure, which is only logged, since it costs nothing but space.
pub fn BlockFiles.discard(self, id: UploadId) -> Bool {
  io.remove_tree(@folder(id)) catch e {
    Log.line("can't remove an upload's blocks: {e}")
    return false
  }

  true
}

// Removes the empty folders of listings that were never stored. No upload may be starting
// meanwhile. A spare folder that has blocks is kept, since the store may be missing or out of date.
pub fn BlockFiles.remove_empty_spares(self, in_use: Set<UploadId>) {
  claim before BlockFiles.remove_if_empty(_, id) { not in_use.has(id) }

  names = io.list_names(@root) catch e {
    if e.reason is :missing { return }
    fail e
  }

  for name in names {
    if parse_upload_id(name) is some(id) and not in_use.has(id) { @remove_if_empty(id) }
  }
}

fn BlockFiles.remove_if_empty(self, id: UploadId) {
  was_empty = io.remove_folder_if_empty(@folder(id)) catch e {
    return Log.line("can't remove a spare folder: {e}")
  }

  if not was_empty {
    Log.line("keeping {@folder(id)}, though the store has no upload for it")
  }
}
