import sha256

type Amount = Decimal(2)

fn expected_for(bytes: [u8], rows: listing.RowCount) -> Expected {
  Expected {
    block: Block { region: 0, rows, size: bytes.size, sha256: sha256.sha256(bytes) },
    region: "North",
    columns: Columns { region: 0, amount: 2, count: 3 },
    cutoff: none,
    ends_file: false,
  }
}

fn check(bytes: [u8], rows: listing.RowCount) -> Tally {
  check_block(bytes, expected_for(bytes, rows))
}

test "amounts are added to the cent, whatever else the rows hold" {
  block = "North,\"Smith, \"\"J\"\"\nNorth,x,99\",0.10\r\n\n\"North\",,0.2\nNorth,refund,-7\n"
  expect check(block, 3).cents == -670
}

test "any amount reads back exactly" (cents: Int) {
  expect check("North,,{Amount.units(cents)}\n", 1).cents == cents
}

test "a block has to be the one that was listed" {
  other = each("North,,2\n", "North,,1\n\n", "")
  expect check_block(other, expected_for("North,,1\n", 1)) fails Refusal.checksum
}

test "a block has to hold what its listing says" {
  expect check("North,,1\nSouth,,1\n", 2) fails Refusal.region
  expect check("North,,1\nNorth,,1\n", each(1, 3)) fails Refusal.row_count
  expect check("\n", 1) fails Refusal.row_count
}

test "an amount is never rounded or guessed" {
  amount = each("", "1.005", "$5", " 5", "\"1,000\"", "NaN", "1e3", "92233720368547758.08")
  expect check("North,,{amount}\n", 1) fails Refusal.amount
}

test "rows have to be whole, and as wide as the header" {
  block = each("North,1\n", "North,,1,000\n", "North,\"open,1\n", "North,,1", "\u{feff}North,,1\n")
  expect check(block, 1) fails Refusal.csv
  expect check(concat(["North,", [0xff], ",1\n"]), 1) fails Refusal.csv
}

test "only the file's last row may lack its line ending" {
  expect check_block("North,,1", Expected { ..expected_for("North,,1", 1), ends_file: true }).cents
    == 100
}
