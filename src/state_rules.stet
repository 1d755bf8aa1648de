// What's proved of the stored data, for every change that any request can make.
part of state

// Each upload has a survey that matches it, and no survey is left without its upload.
spec fn State.is_valid(self) -> Bool {
  every name: UploadName {
    match (@uploads.row(name), @surveys.row(name)) {
      (some(upload), some(progress)) => upload.fits(progress) and upload.backs(progress)
      (none, none) => true
      else => false
    }
  }
}

pub proof fn new_state_is_valid() { claim State {}.is_valid() }

// Whether the deck and the survey are those of this listing.
spec fn Upload.fits(self, progress: Survey) -> Bool {
  opaque
  @deck.deals(@listing)
    and progress.strata.size == @listing.regions.size
    and (every region, stratum in progress.strata {
      @listing.has_extent(region, stratum.whole) and stratum.whole.blocks > 0
    })
    and progress.is_caught_up()
}

// A survey starts new, and then changes only by receiving a block.
spec fn State.has_only_received(self, before: State) -> Bool {
  every name: UploadName {
    if @uploads.row(name) is some(upload) and @surveys.row(name) is some(progress) {
      if before.surveys.row(name) is some(earlier) {
        identical(progress, earlier) or upload.has_received(earlier, progress)
      } else {
        upload.starts(progress)
      }
    }
  }
}

// An upload's files are marked for removal only by the change that drops it.
spec fn State.marks_only_dropped(self, before: State) -> Bool {
  every id: UploadId {
    if @dropped.row(id) is some(name) and before.dropped.row(id) is none {
      before.uploads.row(name)?.id == id and @uploads.row(name) is none
    }
  }
}

spec fn Upload.starts(self, progress: Survey) -> Bool {
  @listing.extents() returns _
    and Survey(@listing.extents()) returns _
    and identical(progress, Survey(@listing.extents()))
}

// Whether `later` is `earlier` after a checked block has arrived, for the turn that it was dealt.
spec fn Upload.has_received(self, earlier: Survey, later: Survey) -> Bool {
  any turn: Turn {
    any block: Checked {
      @deck.block_of(turn) is some(number)
        and @lists(number, block.expected)
        and earlier.with_block(turn, block.tally) returns _
        and identical(later, earlier.with_block(turn, block.tally))
    }
  }
}
