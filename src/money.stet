// Reads and writes amounts of money, in cents.

type Amount = Decimal(2)

// Returns none unless the cell is a plain decimal number of whole cents.
pub fn cents_of(cell: [u8]) -> Int? {
  // An exponent is refused. It's how a spreadsheet writes an amount that it has rounded.
  claim if result is not none {
    every c in cell { c is '0'..='9' | '.' | '+' | '-' }
  }

  // Any amount that's written with two decimal places is accepted, at its exact value.
  claim every cents: Int {
    if cell == fixed_point_text(cents, 2) { result == cents }
  }

  if not cell.all(c => c is '0'..='9' | '.' | '+' | '-') { return none }
  Amount.read(try cell.utf8())?.units
}

// The same for a total, which can be too far from zero for one amount.
pub fn total_of(word: Str) -> i128? {
  (whole, rest) = word.cut('.')
  fraction = (rest else "").pad_end(2, '0')
  if not word.bytes.any(c => c.is_digit()) or not fraction.bytes.all(c => c.is_digit()) {
    return none
  }

  if fraction.bytes[2..].any(c => c != '0') { return none }
  i128.parse(whole + fraction[..2]) catch _ { return none }
}

// A total can be too large for a Decimal.
pub fn text(cents: i128) -> Text {
  claim result == fixed_point_text(cents, 2)

  "{if cents < 0 { "-" } else { "" }}{cents.abs() / 100}.{Int(cents.abs() % 100).zero_pad(2)}"
}
