// The order in which a file's blocks are drawn and counted.
//
// Drawn blocks wait in one line, and only the one at its front can be counted. Each time that one
// is, one more is drawn. So neither the draws nor the estimates depend on when blocks arrive.
import server/store
import ./allocation
import ./estimate { Estimate, Extent }
import ./sample { Tally }
import ./stratum { Stratum }

// A longer line keeps a distant sender busy, but each draw is then based on older figures.
pub const line_length = 16

// A place in one region's drawn order.
pub data Turn { region: Size, rank: Size }

pub type Survey {
  pub readonly strata: List<Stratum>,
  line: List<Size> = [],  // The region of each pending block, in the order drawn.
}

pub Survey is store.Row

pub fn Survey.new(regions: [Extent]) -> Survey {
  var survey = Survey { strata: regions.map(whole => Stratum(whole)) }
  for _ in 0..line_length { survey.draw() }
  survey
}

fn Survey.draw(edit self) {
  region = allocation.next_region(@strata) else return
  @strata[region].draw()
  @line.push(region)
}

// Returns false if the block at the front of the line hasn't arrived.
fn Survey.count_front(edit self) -> Bool {
  region = @line.first() else return false
  if not @strata[region].count_next() { return false }
  _ = @line.remove(0)
  true
}

pub fn Survey.is_drawn(self, turn: Turn) -> Bool { turn.rank < @strata[turn.region].drawn() }

// A block that has already arrived changes nothing.
pub fn Survey.receive(edit self, turn: Turn, tally: Tally) {
  require turn.region < @strata.size and @is_drawn(turn)

  @strata[turn.region].hold(turn.rank, tally)
  while @count_front() { @draw() }
}

// Returns the turns whose blocks haven't arrived, in the order drawn.
pub fn Survey.awaited(self) -> List<Turn> {
  var turns = List<Turn>()
  for place, region in @line {
    rank = @strata[region].counted.blocks + @line[..place].count(earlier => earlier == region)
    if @strata[region].awaits(rank) { turns.push(Turn { region, rank }) }
  }

  turns
}

pub fn Survey.counted_blocks(self) -> Int { @strata.sum(stratum => stratum.counted.blocks) }

pub fn Survey.is_complete(self) -> Bool {
  @strata.all(stratum => stratum.counted.blocks == stratum.whole.blocks)
}

pub fn Survey.overall(self) -> Estimate? {
  estimate.overall(@strata.map(stratum => stratum.estimate()))
}
