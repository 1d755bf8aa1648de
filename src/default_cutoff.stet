// Chooses the default cutoff, in a pass over the file that comes before it's cut into blocks.
import csv
import ./cutting
import ./large { Cutoff }
import ./money

// At most one row in this many is large.
const rows_per_large_row = 20

// 1.00, 2.00, 5.00, 10.00 and so on, as far as an amount can go.
const candidates: List<Cutoff> = List.filled_by(51, i => [100, 200, 500][i % 3] * 10.pow(i / 3))

// For each width in bits, how many candidates are narrower.
const narrower: List<Size> =
  List.filled_by(64, width => candidates.count(cutoff => cutoff.bit_width() < width))

// At position n, how many amounts are large under just the first n candidates.
pub type Histogram { counts: List<Size> = List.filled(candidates.size + 1, 0) }

pub fn Histogram.new() -> Histogram { Histogram {} }

// Each candidate is at least twice the last, so only one can be as wide as the amount. A search
// here would make listing take over twice as long as it does in one pass.
pub fn Histogram.add(edit self, amount: Int) {
  // The lowest amount has no absolute value, but it's large under the same candidates as the next.
  size = max(amount, -Int.max_value()).abs()
  passed = narrower[size.bit_width()]
  @counts[passed + Int(large.is_large(size, candidates.get(passed)))] += 1
}

// Returns the smallest candidate that makes few enough rows large, unless it makes none large.
pub fn Histogram.cutoff(self) -> Cutoff? {
  rows = @counts.sum()
  for i, candidate in candidates {
    large_rows = @counts[i + 1..].sum()
    if large_rows * rows_per_large_row <= rows {
      return if large_rows > 0 { candidate } else { none }
    }
  }

  none
}

// Reads only the amounts, so that it's quicker than a Cutter. It stops at one that it can't read,
// and leaves it to the Cutter to refuse the file and say why.
pub unique type Chooser {
  amount_name: Text,
  reader: csv.LineReader,
  column: Size? = none,  // This is none until the header has been read.
  amounts: Histogram = Histogram.new(),
}

pub fn Chooser.new(amount_name: Str) -> Chooser {
  Chooser { amount_name, reader: cutting.row_reader() }
}

// The line comes with its ending. Returns false if the file is bad.
pub fn Chooser.add_line(edit self, line: [u8]) -> Bool {
  // Most rows have no quotes, and so needn't have all their cells copied out by the CSV reader.
  if @column is some(column) and not @reader.is_mid_row() and not line.has('"') {
    row = line.trim_end()
    return row.is_empty()
      or @add_cents(money.cents_of(row.split(',').get(column) else return false))
  }

  @follow(@reader.add_line(line))
}

pub fn Chooser.finish(edit self) -> Cutoff? {
  _ = @follow(@reader.end())
  @amounts.cutoff()
}

fn Chooser.follow(edit self, outcome: csv.LineResult) -> Bool {
  if outcome is not :row { return outcome is :need_input }
  column = @column else {
    @column = @reader.row.find_where(cell => cell == @amount_name)
    return @column is not none
  }

  @add_cents(money.cents_of(@reader.row.get(column) else return false))
}

fn Chooser.add_cents(edit self, amount: Int?) -> Bool {
  @amounts.add(amount else return false)
  true
}
