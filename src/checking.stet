// Checks a block's bytes against the listing, and adds up its amounts.
import csv
import sha256
import ./listing { Block, Columns, RegionName }
import ./money
import ./refusal { Refusal }
import ./sample { Tally }

pub const byte_order_mark = "\u{feff}"

// All that the listing says about one block.
pub data Expected { block: Block, region: RegionName, columns: Columns, ends_file: Bool }

pub fn check_block(bytes: [u8], expected: Expected) -> Tally {
  claim if succeeds {
    bytes.size == expected.block.size and sha256.sha256(bytes) == expected.block.sha256
  }

  claim if succeeds { result.rows == expected.block.rows }

  if not expected.block.is_of(bytes) { fail Refusal.checksum }
  text = bytes.utf8() else fail Refusal.csv

  // Alone, a block has to read as it will in the whole file. There, a row with no line ending would
  // run on into the next block, and a byte-order mark would be part of a cell.
  if not (text.ends_with("\n") or expected.ends_file) or text.starts_with(byte_order_mark) {
    fail Refusal.csv
  }

  var rows = csv.reader(text, ','), amounts = List<Int>()
  rows.max_cells = expected.columns.count
  while (rows.next() catch _ { fail Refusal.csv }) {
    amounts.push(cents_in(rows.row, expected.columns))
    if rows.row[expected.columns.region] != expected.region { fail Refusal.region }
  }

  if amounts.size != expected.block.rows { fail Refusal.row_count }
  Tally.of(amounts)
}

// A row with the wrong number of cells is refused, since its amount may be in another column.
pub fn cents_in(row: [Text], columns: Columns) -> Int {
  if row.size != columns.count { fail Refusal.csv }
  money.cents_of(row[columns.amount]) else fail Refusal.amount
}
