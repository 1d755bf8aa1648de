type Amount = Decimal(2)

test "an amount is written as a Decimal would be" (cents: Int) {
  expect amount(cents) == "{Amount.units(cents)}"
}

expect amount(-5) == "-0.05"
expect amount(i128(Int.max_value()) * 1_000 + 1) == "92233720368547758070.01"
