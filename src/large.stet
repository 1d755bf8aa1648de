// Large payments are listed in full by the sender, and only the ordinary ones are sampled.
import server/store

// In cents. Without a cutoff, every row is ordinary.
pub type Cutoff = Int where it >= 1

pub spec fn reaches(amount: Int, cutoff: Cutoff?) -> Bool {
  cutoff is some(least) and max(amount, -amount) >= least
}

pub fn is_large(amount: Int, cutoff: Cutoff?) -> Bool {
  claim result == reaches(amount, cutoff)

  // The lowest amount has no absolute value in 64 bits.
  cutoff is some(least) and (amount >= least or amount <= -least)
}

// How many large rows a block or a region has, and their signed total.
pub data Large { rows: Size = 0, cents: i128 = 0 }

pub Large is store.Row

pub fn Large.plus(self, other: Large) -> Large {
  Large { rows: @rows + other.rows, cents: @cents + other.cents }
}

pub fn Large.add(edit self, amount: Int) {
  @rows += 1
  @cents += amount
}

// Whether that many amounts could come to that total.
pub fn Large.is_in_range(self) -> Bool {
  i128(Int.min_value()) * @rows <= @cents <= i128(Int.max_value()) * @rows
}
