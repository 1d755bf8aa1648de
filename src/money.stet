// Reads amounts of money, in cents.

type Amount = Decimal(2)

// Returns none unless the cell is a plain decimal number of whole cents.
pub fn cents_of(cell: [u8]) -> Int? {
  // An exponent is refused. It's how a spreadsheet writes an amount that it has rounded.
  claim if result is not none {
    every c in cell { c is '0'..='9' | '.' | '+' | '-' }
  }

  // Any amount that's written with two decimal places is accepted, at its exact value.
  claim every cents: Int {
    if cell == fixed_point_text(cents, 2) { result == cents }
  }

  if not cell.all(c => c is '0'..='9' | '.' | '+' | '-') { return none }
  Amount.read(try cell.utf8())?.units
}
