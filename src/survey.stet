// The order in which a file's blocks are drawn and counted.
//
// Drawn blocks wait in one line, and only the one at its front can be counted. Each time that one
// is, one more is drawn. So neither the draws nor the estimates depend on when blocks arrive.
import server/store
import ./allocation
import ./estimate { Extent, Region }
import ./in_order { Stage }
import ./listing { Listing }
import ./sample { Tally }
import ./stratum { Stratum }

// A longer line keeps a distant sender busy, but each draw is then based on older figures.
pub const line_length = 16

// A place in one region's drawn order.
pub data Turn { region: Size, rank: Size }

pub type Survey {
  pub readonly strata: List<Stratum>,
  line: List<Size> = [],  // The region of each pending block, in the order drawn.
}
  claim every region in @line { region < @strata.size }

  // allow(slow-guard): The line is never longer than line_length.
  claim every region, stratum in @strata {
    stratum.pending.size == @line.count(each => each == region)
  }

pub Survey is store.Row

// `file` has the cents in each region's blocks, in their drawn order.
pub spec fn Survey.agrees_with(self, file: [List<i128>]) -> Bool {
  file.size == @strata.size
    and every region, stratum in @strata { stratum.agrees_with(file[region]) }
}

// Whether just the first `count` blocks in `before`'s line have been counted since, and the others
// have kept their places.
spec fn Survey.has_advanced(self, before: Survey, count: Int) -> Bool {
  0 <= count <= before.line.size
    and @strata.size == before.strata.size
    and @line.size >= before.line.size - count
    and @line[..before.line.size - count] == before.line[count..]
    and every region, stratum in @strata {
      stratum.counted.blocks
        == before.strata[region].counted.blocks + before.line[..count].count(each => each == region)
    }
}

// Whether the only thing that holds the survey up is a block that hasn't arrived.
pub spec fn Survey.is_caught_up(self) -> Bool {
  if @line.first() is some(region) {
    @strata[region].awaits(@strata[region].counted.blocks)
  } else {
    @is_complete()
  }
}

pub spec fn Survey.has_arrived(self, turn: Turn) -> Bool {
  @strata.get(turn.region) is some(stratum) and stratum.has(turn.rank)
}

spec fn Survey.stage(self) -> Stage {
  Stage { regions: @strata.map(stratum => stratum.standing()), line: @line }
}

// Whether the blocks that have arrived early are this file's.
spec fn Survey.holds_only(self, file: [List<Tally>]) -> Bool {
  every region, stratum in @strata {
    every i, held in stratum.pending {
      if held is not none {
        identical(file.get(region)?.get(stratum.counted.blocks + i), held)
      }
    }
  }
}

// Whether this stands just as it would if the blocks that it has counted had arrived in order.
pub spec fn Survey.follows(self, regions: [Extent], file: [List<Tally>]) -> Bool {
  count = @strata.sum(stratum => stratum.counted.blocks)
  @holds_only(file) and identical(@stage(), in_order.stage(regions, file, count))
}

pub fn Survey.new(regions: [Extent]) -> Survey {
  require regions.all(whole => whole.blocks > 0)
  claim result.is_caught_up()
  claim result.strata.map(stratum => stratum.whole) == regions
  claim every file: [List<Tally>] { result.follows(regions, file) }
  claim every turn: Turn { not result.has_arrived(turn) }
  claim every file: [List<i128>] {
    if file.size == regions.size
        and (every region, whole in regions { file[region].size == whole.blocks }) {
      result.agrees_with(file)
    }
  }

  var survey = Survey { strata: regions.map(whole => Stratum(whole)) }
  for drawn in 0..line_length {
    invariant every stratum in survey.strata {
      every held in stratum.pending { held is none }
    }

    invariant drawn == 0 or not survey.line.is_empty() or survey.is_complete()
    invariant identical(survey.stage(), in_order.opening(regions, drawn))

    survey.draw()
  }

  survey
}

fn Survey.draw(edit self) {
  claim not @line.is_empty() or @is_complete()
  claim identical(@stage(), (old self).stage().after_draw())
  claim every file: [List<Tally>] {
    if (old self).holds_only(file) { @holds_only(file) }
  }

  claim every turn: Turn { @has_arrived(turn) == (old self).has_arrived(turn) }
  claim every file: [List<i128>] {
    if (old self).agrees_with(file) { @agrees_with(file) }
  }

  region = allocation.next_region(@strata.map(stratum => stratum.standing())) else return
  @strata[region].draw()
  @line.push(region)
}

// Returns false if the block at the front of the line hasn't arrived.
fn Survey.count_front(edit self) -> Bool {
  claim every file: [List<Tally>] {
    if result and (old self).holds_only(file) {
      @holds_only(file) and identical(@stage(), (old self).stage().after_count(file))
    }
  }

  claim result or identical(self, old self)
  claim every turn: Turn { @has_arrived(turn) == (old self).has_arrived(turn) }
  claim every file: [List<i128>] {
    if (old self).agrees_with(file) { @agrees_with(file) }
  }

  region = @line.first() else return false
  if not @strata[region].count_next() { return false }
  _ = @line.remove(0)
  true
}

pub fn Survey.is_drawn(self, turn: Turn) -> Bool { turn.rank < @strata[turn.region].drawn() }

// A block that has already arrived changes nothing.
pub fn Survey.receive(edit self, turn: Turn, tally: Tally) {
  require turn.region < @strata.size and @is_drawn(turn)

  // **Each block once.** In whatever order blocks arrive, and however often, a region's count is of
  // its first few blocks.
  claim every file: [List<i128>] {
    if (old self).agrees_with(file)
        and ((old self).has_arrived(turn) or file[turn.region].get(turn.rank) == tally.cents) {
      @agrees_with(file)
    }
  }

  // **Drawn order.** Blocks are counted only from the front of the line, and as soon as they can
  // be.
  claim any count in 0..=old @line.size { @has_advanced(old self, count) }
  claim if (old self).is_caught_up() { @is_caught_up() }
  claim every region, stratum in @strata { stratum.whole == (old self).strata[region].whole }

  // **Any order.** The draws and the samples are those that arrival in order would have given.
  claim every regions: [Extent] {
    every file: [List<Tally>] {
      if (old self).follows(regions, file)
          and identical(file.get(turn.region)?.get(turn.rank), some(tally)) {
        @follows(regions, file)
      }
    }
  }

  // **Nothing lost.** This block is kept, and so is each one that came before it.
  claim every other: Turn {
    @has_arrived(other) == (other == turn or (old self).has_arrived(other))
  }

  spec var count = 0
  @strata[turn.region].hold(turn.rank, tally)
  while @count_front() {
    invariant @has_advanced(old self, count)
    invariant every regions: [Extent] {
      every file: [List<Tally>] {
        if (old self).follows(regions, file)
            and identical(file.get(turn.region)?.get(turn.rank), some(tally)) {
          @follows(regions, file)
        }
      }
    }

    invariant every other: Turn {
      @has_arrived(other) == (other == turn or (old self).has_arrived(other))
    }

    // Blocks that are drawn here haven't arrived, so counting stops before it reaches them.
    invariant every region, stratum in @strata {
      every i, held in stratum.pending {
        if stratum.counted.blocks + i >= (old self).strata[region].drawn() { held is none }
      }
    }

    invariant if (old self).is_caught_up() { not @line.is_empty() or @is_complete() }

    @draw()
    spec count += 1
  }

  prove @has_advanced(old self, count)
}

// `receive` as a function, which a claim can call.
pub fn Survey.with_block(take self, turn: Turn, tally: Tally) -> Survey {
  @receive(turn, tally)
  self
}

// Returns the turns whose blocks haven't arrived, in the order drawn.
pub fn Survey.awaited(self) -> List<Turn> {
  claim every turn in result {
    turn.region < @strata.size and @is_drawn(turn) and not @has_arrived(turn)
  }

  // **No stall.** Some block is asked for until the last has been counted.
  claim if @is_caught_up() { result.is_empty() == @is_complete() }

  var turns = List<Turn>()
  for place, region in @line {
    invariant if @is_caught_up() and place > 0 { not turns.is_empty() }

    rank = @strata[region].counted.blocks + @line[..place].count(earlier => earlier == region)
    if @strata[region].awaits(rank) { turns.push(Turn { region, rank }) }
  }

  turns
}

pub fn Survey.counted_blocks(self) -> Int { @strata.sum(stratum => stratum.counted.blocks) }

pub fn Survey.is_complete(self) -> Bool {
  @strata.all(stratum => stratum.counted.blocks == stratum.whole.blocks)
}

// Puts each region's progress together with its listing, which is all that estimates need.
pub fn Survey.regions(self, listed: Listing) -> List<Region> {
  require listed.regions.size == @strata.size
  claim result.size == @strata.size
  claim every i, region in result {
    region.name == listed.regions[i]
      and region.full_block_rows == listed.full_block_rows()[i]
      and region.whole == @strata[i].whole
      and identical(region.counted, @strata[i].counted)
  }

  // **No early overall.** There's an overall estimate exactly when every region has been sampled.
  claim if estimate.overall(result) returns found {
    (found is none) == @strata.any(stratum => stratum.counted.blocks == 0)
  }

  // **Exact at the end.** Its margin is zero exactly when every block is counted, and it's then the
  // sum of them all. So is a region's total, once its own margin is zero.
  claim if estimate.overall(result) is some(found) { (found.margin == 0) == @is_complete() }
  claim every file: [List<i128>] {
    if @agrees_with(file) and @is_complete() and estimate.overall(result) is some(found) {
      found.total == file.sum(cents => cents.sum())
    }
  }

  claim every i, region in result {
    every cents: [i128] {
      if @strata[i].agrees_with(cents) and region.estimate() is some(found) and found.margin == 0 {
        found.total == cents.sum()
      }
    }
  }

  full_block_rows = listed.full_block_rows()
  List.filled_by(@strata.size, i => Region {
    name: listed.regions[i],
    whole: @strata[i].whole,
    full_block_rows: full_block_rows[i],
    counted: @strata[i].counted,
  })
}

// Two surveys of one file that have counted as many blocks give the same estimates, and have drawn
// the same blocks, however those arrived. `new` and `receive` claim that a survey follows its file.
pub proof fn arrival_changes_nothing(
  a: Survey,
  b: Survey,
  regions: [Extent],
  file: [List<Tally>],
  listed: Listing,
) {
  require a.follows(regions, file), b.follows(regions, file), listed.regions.size == a.strata.size
  require a.strata.sum(each => each.counted.blocks) == b.strata.sum(each => each.counted.blocks)
  claim a.line == b.line and a.strata.size == b.strata.size
  claim every region, stratum in a.strata { stratum.drawn() == b.strata[region].drawn() }

  // Every estimate, including the overall one, is worked out from these alone.
  claim if a.regions(listed) returns first and b.regions(listed) returns second {
    identical(first, second)
  }
}

// What a block is worth makes no difference to a survey until it arrives.
pub proof fn only_arrivals_matter(survey: Survey, file: [List<i128>], other: [List<i128>]) {
  require survey.agrees_with(file), other.size == file.size
  require every region, cents in file { other[region].size == cents.size }
  require every turn: Turn {
    if survey.has_arrived(turn) {
      other[turn.region][turn.rank] == file[turn.region][turn.rank]
    }
  }

  claim survey.agrees_with(other)

  prove every region, stratum in survey.strata { stratum.agrees_with(other[region]) } by {
    prove every rank in 0..stratum.drawn() {
      if stratum.has(rank) { other[region][rank] == file[region][rank] }
    } by {
      prove survey.has_arrived(Turn { region, rank })
    }
  }
}
