// One region's progress. A block's rank is its place in the region's drawn order, counting from 0.
import server/store
import ./estimate { Extent }
import ./sample { Sample, Tally }

pub type Stratum {
  pub readonly whole: Extent,
  pub readonly counted: Sample = Sample.empty(),

  // The blocks that are drawn but not counted, by rank. One that hasn't arrived is none.
  pub readonly pending: List<Tally?> = [],
} where counted.blocks + pending.size <= whole.blocks

pub Stratum is store.Row

pub fn Stratum.new(whole: Extent) -> Stratum { Stratum { whole } }

pub fn Stratum.drawn(self) -> Size { @counted.blocks + @pending.size }
pub fn Stratum.can_draw(self) -> Bool { @drawn() < @whole.blocks }

// All that's known of a region, apart from which of its pending blocks have arrived.
pub data Standing { whole: Extent, counted: Sample, drawn: Size }

pub fn Stratum.standing(self) -> Standing {
  Standing { whole: @whole, counted: @counted, drawn: @drawn() }
}

pub fn Standing.can_draw(self) -> Bool { @drawn < @whole.blocks }

// Whether this fits a region whose blocks, in their drawn order, are worth these amounts. What's
// counted is then the first few of them, each once.
pub spec fn Stratum.agrees_with(self, cents: [i128]) -> Bool {
  cents.size == @whole.blocks
    and @counted.cents == cents[..@counted.blocks].sum()
    and every i, held in @pending {
      if held is some(tally) { tally.cents == cents[@counted.blocks + i] }
    }
}

// Whether this block has been drawn and hasn't arrived.
pub fn Stratum.awaits(self, rank: Size) -> Bool {
  @counted.blocks <= rank < @drawn() and @pending[rank - @counted.blocks] is none
}

// Whether this block is counted, or is being kept until it can be.
pub spec fn Stratum.has(self, rank: Size) -> Bool { rank < @drawn() and not @awaits(rank) }

pub fn Stratum.draw(edit self) {
  require @can_draw()
  claim every cents: [i128] {
    if (old self).agrees_with(cents) { @agrees_with(cents) }
  }

  @pending.push(none)
}

// Keeps a block until it's counted. One that isn't awaited, such as a repeat, is ignored.
pub fn Stratum.hold(edit self, rank: Size, tally: Tally) {
  claim every cents: [i128] {
    if (old self).agrees_with(cents)
        and (not (old self).awaits(rank) or cents.get(rank) == tally.cents) {
      @agrees_with(cents)
    }
  }

  if @awaits(rank) { @pending[rank - @counted.blocks] = tally }
}

// Counts the next block in the region's order, and returns false if that hasn't arrived.
pub fn Stratum.count_next(edit self) -> Bool {
  claim every cents: [i128] {
    if (old self).agrees_with(cents) { @agrees_with(cents) }
  }

  some(some(tally)) = @pending.first() else return false
  _ = @pending.remove(0)
  @counted = @counted.with_block(tally)
  true
}
