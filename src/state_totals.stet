// The proof that an upload's totals come from the rows of the blocks that were listed.
part of state

// **Exact at the end.** Once every block has arrived, each total is the sum of the amounts in its
// listed blocks' rows, and its margin is zero.
pub proof fn totals_end_exact(state: State, name: UploadName) {
  require state.is_valid()
  claim if state.uploads.row(name) is some(upload)
      and state.surveys.row(name) is some(progress)
      and upload.has_every_block(progress) {
    any cents: [i128] { upload.has_exact_totals(progress, cents) }
  }

  if state.uploads.row(name) is some(upload)
      and state.surveys.row(name) is some(progress)
      and upload.has_every_block(progress) {
    prove every cents: [i128] {
      if upload.accounts_for(progress, cents) { upload.has_exact_totals(progress, cents) }
    } by {
      adds_up_exactly(upload, progress, cents)
    }
  }
}

spec fn Upload.has_every_block(self, progress: Survey) -> Bool {
  every turn: Turn {
    if @deck.block_of(turn) is not none { progress.has_arrived(turn) }
  }
}

// `cents` has what each block is worth, in the file's order.
spec fn Upload.has_exact_totals(self, progress: Survey, cents: [i128]) -> Bool {
  cents.size == @listing.blocks.size
    and (every number, worth in cents { @is_worth(number, worth) })
    and progress.is_complete()
    and every listed: Listing {
      if listed.regions.size == progress.strata.size and progress.regions(listed) returns regions {
        (every i, region in regions {
          if region.estimate() returns found {
            found?.total == @listing.sum_in(i, cents, cents.size) and found?.margin == 0
          }
        })
          and if estimate.overall(regions) returns found {
            found?.total == cents.sum() and found?.margin == 0
          }
      }
    }
}

// Whether some bytes with this block's listed hash have rows whose amounts add up to `cents`.
spec fn Upload.is_worth(self, number: Int, cents: Int) -> Bool {
  opaque
  any block: Checked {
    @lists(number, block.expected) and block.tally.cents == cents
  }
}

// Whether the survey has counted these amounts, which are in the file's order, and each block that
// has arrived is worth its amount.
spec fn Upload.accounts_for(self, progress: Survey, cents: [i128]) -> Bool {
  cents.size == @listing.blocks.size
    and progress.agrees_with(@deck.arrange(cents))
    and every turn: Turn {
      if progress.has_arrived(turn) {
        @deck.block_of(turn) is some(number) and @is_worth(number, cents.get(number) else 0)
      }
    }
}

// This is true of every stored upload, as part of `State.is_valid`.
spec fn Upload.backs(self, progress: Survey) -> Bool {
  opaque
  any cents: [i128] { @accounts_for(progress, cents) }
}

// ## Steps of the proof

proof fn new_survey_is_backed(upload: Upload, progress: Survey) {
  require upload.fits(progress), upload.starts(progress)
  claim upload.backs(progress)

  cents = upload.listing.blocks.map(_ => i128(0))
  deck.turns_add_up(upload.deck, upload.listing, cents)
}

proof fn stays_backed(
  upload: Upload,
  earlier: Survey,
  later: Survey,
  turn: Turn,
  number: Size,
  block: Checked,
) {
  require upload.fits(earlier), upload.backs(earlier)
  require upload.deck.block_of(turn) == number, upload.lists(number, block.expected)
  require earlier.with_block(turn, block.tally) returns _
    and identical(later, earlier.with_block(turn, block.tally))
  claim upload.backs(later)

  prove every cents: [i128] {
    if upload.accounts_for(earlier, cents) { upload.backs(later) }
  } by {
    if not earlier.has_arrived(turn) {
      known = cents.with_item_at(number, block.tally.cents)
      prove every other: Turn {
        if earlier.has_arrived(other) { upload.deck.block_of(other) != number }
      } by {
        deck.no_block_has_two_turns(upload.deck, upload.listing, turn, other)
      }

      survey.only_arrivals_matter(earlier, upload.deck.arrange(cents), upload.deck.arrange(known))
    }
  }
}

proof fn adds_up_exactly(upload: Upload, progress: Survey, cents: [i128]) {
  require upload.fits(progress),
    upload.accounts_for(progress, cents),
    upload.has_every_block(progress)
  claim upload.has_exact_totals(progress, cents)

  deck.turns_add_up(upload.deck, upload.listing, cents)
  prove every number, worth in cents { upload.is_worth(number, worth) } by {
    deck.each_block_has_a_turn(upload.deck, upload.listing, number)
  }

  prove every region, stratum in progress.strata { not stratum.awaits(stratum.counted.blocks) } by {
    turn = Turn { region, rank: stratum.counted.blocks }
    prove if stratum.counted.blocks < stratum.whole.blocks {
      upload.deck.block_of(turn) is not none and progress.has_arrived(turn)
    }
  }
}
