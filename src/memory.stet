// Keeps listings from filling the server's memory. Near its limit, a task that needs more is
// stopped, and its client gets no reply.
import runtime
import server/config
import ./listing { Listing }
import ./protocol { ListingStart }
import ./refusal { Refusal }

// These are in bytes, and a little over what was measured. test/full_memory.py tries them.
const per_block = 96
const per_region = 1 << 10
const per_upload = 8 << 10

// Reading a listing, copying it and writing it to the store take this many times what it keeps.
const peak_factor = 4

// An upload is largest after a restart, when the store has doubled each list until it fits. So it's
// counted at that size from the start, and not by the memory that's in use.
fn most_kept(header_size: Size, blocks: Size, regions: Size) -> Int {
  room_for_blocks = 1 << max(blocks - 1, 0).bit_width()
  per_upload + header_size + per_block * room_for_blocks + per_region * regions
}

pub fn kept_for(listed: Listing) -> Int {
  most_kept(listed.header.size, listed.blocks.size, listed.regions.size)
}

// All uploads together may keep half of the limit, which leaves the rest for requests.
pub fn for_uploads() -> Int? { runtime.read(:memory_limit).map(limit => limit / 2) }

// Sets aside room to read and save a listing, until the result is dropped.
pub fn reserve_for(start: ListingStart) -> runtime.Reservation {
  peak =
    peak_factor * most_kept(start.header_size, start.blocks, min(start.blocks, listing.max_regions))
  if not config.has_memory_for_growth(peak) { refuse() }
  runtime.reserve(peak) else refuse()
}

pub fn refuse() -> never {
  Log.line("refusing a listing, since memory is short")
  fail Refusal.down
}
