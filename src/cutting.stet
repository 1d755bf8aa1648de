// Cuts a sender's file into blocks and lists them. Every row is checked here, so that a bad one is
// found now and not hours into the upload.
import csv
import sha256 { Sha256 }
import ./checking
import ./large { Cutoff, is_large, Large }
import ./listing { BlockSize, Listing, max_block_size, RegionName }

pub data ColumnNames { region: Text, amount: Text }

pub data BadFile { line: Int, problem: Text }

pub BadFile is Shown {
  fn text(self) -> LogLine { "line {@line}: {@problem}" }
}

// Aims for 2,000 blocks, within sizes that are quick to send and to save, but uses larger ones if
// there would otherwise be too many to list.
pub fn usual_block_size(file_size: Size) -> BlockSize {
  comfortable = (file_size / 2_000).clamp(4 << 10, 1 << 20)
  min(max(comfortable, file_size / (listing.max_blocks / 2)), max_block_size)
}

pub fn row_reader() -> csv.LineReader {
  csv.line_reader_with(csv.Options { max_row_bytes: max_block_size })
}

type OpenBlock {
  region: RegionName,
  rows: Int = 0,
  size: Int = 0,
  large: Large = Large {},
  hash: Sha256 = Sha256.new(),
}

pub unique type Cutter {
  names: ColumnNames,
  block_size: BlockSize,
  cutoff: Cutoff?,
  reader: csv.LineReader,
  unplaced: List<u8> = [],  // The lines since the last whole row.
  listed: Listing? = none,  // This is none until the header has been read.
  block: OpenBlock? = none,

  // The latest row. It's added to `block` only once it's known whether blank lines go with it.
  held: List<u8> = [],
  held_amount: Int = 0,
}

pub fn Cutter.new(names: ColumnNames, block_size: BlockSize, cutoff: Cutoff?) -> Cutter {
  Cutter { names, block_size, cutoff, reader: row_reader() }
}

// The line comes with its ending.
pub fn Cutter.add_line(edit self, line: [u8]) {
  @unplaced.extend(line)
  @follow(@reader.add_line(line))
}

pub fn Cutter.finish(edit self) -> Listing {
  @follow(@reader.end())
  listed = @listed else fail BadFile { line: 1, problem: "the file has no header" }

  // Blank lines at the end go with whatever came before them.
  block = @block else {
    header = listed.header + @unplaced.utf8_lossy()
    return @listing_for(header, listed.columns.region, listed.columns.amount)
  }

  // If they'd overfill the last block, its last row starts another, since a block needs a row.
  @held.extend(@unplaced)
  if block.rows > 0 and block.size + @held.size > max_block_size { @start_block(block.region) }
  @place_held_row()
  @close_block()
  @listed else panic("the header has been read")
}

fn Cutter.follow(edit self, outcome: csv.LineResult) {
  match outcome {
    :need_input => {}
    :invalid(kind) => fail BadFile { line: @reader.error_line(), problem: kind.message().text() }
    :row => if @listed?.columns is some(columns) { @add_row(columns) } else { @add_header() }
  }
}

fn Cutter.bad(self, problem: Str) -> BadFile { BadFile { line: @reader.line, problem } }

fn Cutter.add_header(edit self) {
  @listed = @listing_for(@unplaced.utf8_lossy(), @column(@names.region), @column(@names.amount))
  @unplaced.clear()
}

fn Cutter.listing_for(self, header: Str, region: Size, amount: Size) -> Listing {
  if header.size > listing.max_header_size { fail @bad("the header is over 64 KiB") }
  Listing(header, region, amount, @cutoff) catch refusal { fail @bad(refusal.message) }
}

fn Cutter.column(self, name: Str) -> Size {
  if @reader.row.count(cell => cell == name) > 1 { fail @bad("two columns are named {name}") }
  @reader.row.find_where(cell => cell == name) else fail @bad("no column is named {name}")
}

fn Cutter.add_row(edit self, columns: listing.Columns) {
  amount = checking.cents_in(@reader.row, columns) catch refusal { fail @bad(refusal.message) }
  if @unplaced.starts_with(checking.byte_order_mark) {
    fail @bad("a row begins with a byte-order mark")
  }

  @place_held_row()
  fits = @block is some(block)
    and block.region == @reader.row[columns.region]
    and block.size + @unplaced.size <= @block_size
  if not fits {
    region = RegionName.of(@reader.row[columns.region])
      else fail @bad("a region's name is over 200 bytes, or has a control character")
    @start_block(region)
  }

  swap(edit @held, edit @unplaced)
  @held_amount = amount
}

fn Cutter.place_held_row(edit self) {
  edit block = @block else return  // No row has been read yet.
  block.hash.add(@held)
  block.size += @held.size
  block.rows += 1
  if is_large(@held_amount, @cutoff) { block.large.add(@held_amount) }
  @held.clear()
}

fn Cutter.start_block(edit self, region: RegionName) {
  @close_block()
  @block = OpenBlock { region }
}

fn Cutter.close_block(edit self) {
  block = @block.take() else return
  line = @reader.line
  size = BlockSize.of(block.size)
    else fail BadFile { line, problem: "a block would be over 16 MiB" }
  edit listed = @listed else panic("the header comes before any block")
  listed.add_block(block.region, block.rows, size, block.hash.digest(), block.large) catch refusal {
    advice = if refusal is :too_many_blocks {
      ", so sort it by region or use larger blocks"
    } else {
      ""
    }

    fail BadFile { line, problem: "{refusal.message}{advice}" }
  }
}
