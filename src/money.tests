test cents_of {
  "12"                    => 1_200
  "-12.5"                 => -1_250
  "+.05"                  => 5
  "007."                  => 700
  "1.2500"                => 125
  "-92233720368547758.08" => Int.min_value()
}

test "a number with an exponent is refused, even if it comes to whole cents" {
  expect cents_of(each("1e3", "1.23457E+11", "125e-2", "0E0")) is none
}

test "signs and points alone don't make a number" {
  expect cents_of(each("", "-", ".", "-.", "--1", "1-", ".-5", "1.2.3", "2027-01-08")) is none
}

test "an amount is written as a Decimal would be" (cents: Int) {
  expect text(cents) == "{Amount.units(cents)}"
}

expect text(-5) == "-0.05"
expect text(i128(Int.max_value()) * 1_000 + 1) == "92233720368547758070.01"

test "any total reads back exactly" (high: Int, low: Int) {
  cents = i128(high) * Int.max_value() + low
  expect total_of(text(cents)) == cents
}

test "a total is spelled just as an amount is" (picks: List<u8>) {
  var word = ""
  for pick in picks.first_items(6) {
    word.add(["0", "0", "1", "7", ".", ".", "-", "+", "e", "_", " ", "é"][pick % 12])
  }

  expect total_of(word) == cents_of(word).map(cents => i128(cents))
}

expect total_of("9".repeat(40)) is none
