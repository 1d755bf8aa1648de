// Decides which region gets the next turn. It isn't told which blocks have arrived early.
import ./stratum { Standing }

// Every region gets this many turns before any gets more. With fewer blocks, a region's spread is
// too uncertain to steer by, and its margin swamps the overall one.
const opening_turns = 5

// One turn in this many goes by size alone. Otherwise a region whose first blocks happened to look
// alike would be left until the end, with a margin that's too narrow.
const turns_per_size_turn = 4

// Returns none when every block has been drawn.
pub fn next_region(regions: [Standing]) -> Size? {
  claim (result is none) == regions.all(standing => not standing.can_draw())
  claim if result is some(region) { region < regions.size and regions[region].can_draw() }

  // No region gets ahead in the opening turns, so each is sampled before any is sampled twice.
  // README.md promises five of them, whatever the constant says.
  claim if result is some(region) {
    every other in regions {
      if other.can_draw() and other.drawn < 5 { regions[region].drawn <= other.drawn }
    }
  }

  is_size_turn = regions.sum(standing => standing.drawn) % turns_per_size_turn == 0
  var best: Size? = none, best_priority = (0, 0.0, 0.0)
  for region, standing in regions {
    invariant if best is some(chosen) {
      chosen < region and best_priority.0 == max(opening_turns - regions[chosen].drawn, 0)
    }

    invariant every other in regions[..region] {
      if other.can_draw() {
        best is not none and opening_turns - other.drawn <= best_priority.0
      }
    }

    if not standing.can_draw() { continue }
    candidate = priority(standing, is_size_turn)
    if best is none or candidate > best_priority {
      best = region
      best_priority = candidate
    }
  }

  best
}

// Later parts only break ties.
fn priority(standing: Standing, is_size_turn: Bool) -> (Int, F64, F64) {
  Standing { whole, counted, drawn } = standing
  opening_turns_left = max(opening_turns - drawn, 0)
  by_size = F64(whole.rows) / (F64(drawn) + 0.5)
  if opening_turns_left > 0 or is_size_turn { return (opening_turns_left, 0.0, by_size) }

  // A region that has only large rows left can't narrow the margin, so it comes last.
  if counted.ordinary_rows() == whole.ordinary_rows() { return (0, -1.0, by_size) }

  // This is Neyman's allocation, a turn at a time, on the ordinary rows. One more block lowers the
  // variance of the overall total by the square of `gain`.
  turns = F64(drawn - counted.all_large_blocks)
  rows = F64(whole.ordinary_rows())
  by_ordinary_size = rows / (turns + 0.5)
  spread = counted.spread() else return (0, 0.0, by_ordinary_size)
  gain = rows * spread / (turns * (turns + 1.0)).sqrt()
  (0, gain, by_ordinary_size)
}
