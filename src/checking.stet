// Checks a block's bytes against the listing, and adds up its amounts.
import csv
import ./large { Cutoff, reaches }
import ./listing { Block, Columns, RegionName }
import ./money
import ./refusal { Refusal }
import ./sample { Tally }

pub const byte_order_mark = "\u{feff}"

// All that the listing says about one block.
pub data Expected {
  block: Block,
  region: RegionName,
  columns: Columns,
  cutoff: Cutoff?,
  ends_file: Bool,
}

// Whether these bytes are the block that was listed, and each of its rows has an amount. `table_of`
// is the CSV library's definition of a text's rows and cells.
spec fn Expected.describes(self, bytes: [u8]) -> Bool {
  rows = csv.table_of(bytes, ',')
  @block.matches(bytes)
    and rows.size == @block.rows
    and (every row in rows { @allows(row) })
    and @block.large.rows == @amounts(rows).count(amount => reaches(amount, @cutoff))
    and @block.large.cents
      == @amounts(rows).sum(amount => if reaches(amount, @cutoff) { amount } else { 0 })
}

spec fn Expected.amounts(self, rows: [List<List<u8>>]) -> [Int] {
  rows.map(row => amount_in(row, @columns) else 0)
}

spec fn Expected.allows(self, row: [List<u8>]) -> Bool {
  row.size == @columns.count
    and row[@columns.region] == @region
    and amount_in(row, @columns) is not none
}

// The size is tested only because a proof's cells, unlike real ones, can be of any size.
spec fn amount_in(row: [List<u8>], columns: Columns) -> Int? {
  cell = try row.get(columns.amount)
  if cell.size <= Size.max_items() { money.cents_of(cell) } else { none }
}

// Whether these bytes are the block that was listed, and `tally` adds up their rows.
pub spec fn Expected.adds_up(self, bytes: [u8], tally: Tally) -> Bool {
  rows = csv.table_of(bytes, ',')
  @describes(bytes)
    and tally.rows == rows.size
    and tally.cents == rows.sum(row => amount_in(row, @columns) else 0)
    and tally.large == @block.large
}

// A block that has passed its check. Only these can be counted.
pub type Checked {
  pub readonly expected: Expected,
  pub readonly tally: Tally,
  pub readonly bytes: ProofOnly<List<u8>>,
}
  claim @expected.adds_up(@bytes, @tally)

pub fn Checked.new(bytes: [u8], expected: Expected) -> Checked {
  claim if succeeds { result.bytes == bytes and result.expected == expected }

  Checked { expected, tally: check_block(bytes, expected), bytes: proof_only(bytes) }
}

fn check_block(bytes: [u8], expected: Expected) -> Tally {
  // **To the cent.** A block's cents are the sum of its rows' amounts, with none left out.
  claim if succeeds { expected.adds_up(bytes, result) }

  // No row runs on into the next block, and no cell's start is taken for a byte-order mark.
  claim if succeeds {
    (bytes.ends_with("\n") or expected.ends_file) and not bytes.starts_with(byte_order_mark)
  }

  // A block that is as listed, and is whole rows of UTF-8 CSV, is never refused.
  spec is_csv = csv.is_table(bytes, ',', expected.columns.count)
  claim if expected.describes(bytes)
      and is_csv
      and bytes.utf8() is not none
      and (bytes.ends_with("\n") or expected.ends_file)
      and not bytes.starts_with(byte_order_mark) {
    succeeds
  }

  if not expected.block.is_of(bytes) { fail Refusal.checksum }
  text = bytes.utf8() else fail Refusal.csv

  // Alone, a block has to read as it will in the whole file. There, a row with no line ending would
  // run on into the next block, and a byte-order mark would be part of a cell.
  if not (text.ends_with("\n") or expected.ends_file) or text.starts_with(byte_order_mark) {
    fail Refusal.csv
  }

  var rows = csv.reader(text, ','), amounts = List<Int>()
  rows.max_cells = expected.columns.count
  spec var done: [List<List<u8>>] = []
  spec table = csv.table_of(bytes, ',')
  spec var left = table
  while (rows.next() catch _ { fail Refusal.csv }) {
    invariant rows.separator_byte() == ',' and not rows.is_exact()
    invariant table == done + left and left == csv.table_of(rows.remaining(), ',')
    invariant not rows.has_failed()
      and rows.names.is_empty()
      and rows.max_cells == expected.columns.count
    invariant if is_csv { csv.is_table(rows.remaining(), ',', expected.columns.count) }

    // Each row so far is as listed, and has given just its own amount.
    invariant every row in done { expected.allows(row) }
    invariant amounts == expected.amounts(done)

    amounts.push(cents_in(rows.row, expected.columns))
    if rows.row[expected.columns.region] != expected.region { fail Refusal.region }
    spec done += [left[0]]
    spec left = left[1..]
  }

  if amounts.size != expected.block.rows { fail Refusal.row_count }
  tally = Tally.of(amounts, expected.cutoff)
  if tally.large != expected.block.large { fail Refusal.large }
  tally
}

// A row with the wrong number of cells is refused, since its amount may be in another column.
pub fn cents_in(row: [Text], columns: Columns) -> Int {
  if row.size != columns.count { fail Refusal.csv }
  money.cents_of(row[columns.amount]) else fail Refusal.amount
}
