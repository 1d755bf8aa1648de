// Decides which region gets the next turn.
import ./stratum { Stratum }

// Every region gets this many turns before any gets more. With fewer blocks, a region's spread is
// too uncertain to steer by, and its margin swamps the overall one.
const opening_turns = 5

// One turn in this many goes by size alone. Otherwise a region whose first blocks happened to look
// alike would be left until the end, with a margin that's too narrow.
const turns_per_size_turn = 4

// Returns none when every block has been drawn.
pub fn next_region(strata: [Stratum]) -> Size? {
  claim (result is none) == strata.all(stratum => not stratum.can_draw())
  claim if result is some(region) { region < strata.size and strata[region].can_draw() }

  is_size_turn = strata.sum(stratum => stratum.drawn()) % turns_per_size_turn == 0
  var best: Size? = none, best_priority = (0, 0.0, 0.0)
  for region, stratum in strata {
    if not stratum.can_draw() { continue }
    candidate = priority(stratum, is_size_turn)
    if best is none or candidate > best_priority {
      best = region
      best_priority = candidate
    }
  }

  best
}

// Later parts only break ties.
fn priority(stratum: Stratum, is_size_turn: Bool) -> (Int, F64, F64) {
  turns = F64(stratum.drawn())
  rows = F64(stratum.whole.rows)
  opening_turns_left = max(opening_turns - stratum.drawn(), 0)
  by_size = rows / (turns + 0.5)
  if opening_turns_left > 0 or is_size_turn { return (opening_turns_left, 0.0, by_size) }

  // This is Neyman's allocation, a turn at a time. One more block lowers the variance of the
  // overall total by the square of `gain`.
  spread = stratum.counted.spread() else return (0, 0.0, by_size)
  gain = rows * spread / (turns * (turns + 1.0)).sqrt()
  (0, gain, by_size)
}
