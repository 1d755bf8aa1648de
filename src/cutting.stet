// Cuts a sender's file into blocks and lists them. Every row is checked here, so that a bad one is
// found now and not hours into the upload.
import csv
import sha256
import ./checking
import ./large { Cutoff, is_large, Large }
import ./listing { BlockSize, Listing, max_block_size, RegionName }

pub data ColumnNames { region: Text, amount: Text }

pub data BadFile { line: Int, problem: Text }

pub BadFile is Shown {
  fn text(self) -> LogLine { "line {@line}: {@problem}" }
}

// Aims for 2,000 blocks, within sizes that are quick to send and to save, but uses larger ones if
// there would otherwise be too many to list.
pub fn usual_block_size(file_size: Size) -> BlockSize {
  comfortable = (file_size / 2_000).clamp(4 << 10, 1 << 20)
  min(max(comfortable, file_size / (listing.max_blocks / 2)), max_block_size)
}

pub fn row_reader() -> csv.LineReader {
  csv.line_reader_with(csv.Options { max_row_bytes: max_block_size })
}

// A block that isn't listed yet. A row's size includes any blank lines before it.
type OpenBlock {
  region: RegionName,
  size: Size = 0,
  amounts: List<Int> = [],  // One for each row.
  last_row_at: Size = 0,
}

fn OpenBlock.add_row(edit self, size: Size, amount: Int) {
  @last_row_at = @size
  @size += size
  @amounts.push(amount)
}

// Moves the last row to a block of its own.
fn OpenBlock.split_off_last_row(edit self) -> OpenBlock {
  size = @size - @last_row_at
  @size = @last_row_at
  OpenBlock { region: @region, size, amounts: @amounts.split_off(@amounts.size - 1) }
}

fn OpenBlock.large(self, cutoff: Cutoff?) -> Large {
  var found = Large {}
  for amount in @amounts {
    if is_large(amount, cutoff) { found.add(amount) }
  }

  found
}

pub unique type Cutter {
  names: ColumnNames,
  block_size: BlockSize,
  cutoff: Cutoff?,
  reader: csv.LineReader,
  unlisted: List<u8> = [],   // The bytes of `block`, and then the lines since its last row.
  listed: Listing? = none,   // This is none until the header has been read.
  block: OpenBlock? = none,  // This is none until a row has been read.
}

pub fn Cutter.new(names: ColumnNames, block_size: BlockSize, cutoff: Cutoff?) -> Cutter {
  Cutter { names, block_size, cutoff, reader: row_reader() }
}

// The line comes with its ending.
pub fn Cutter.add_line(edit self, line: [u8]) {
  @unlisted.extend(line)
  @follow(@reader.add_line(line))
}

pub fn Cutter.finish(edit self) -> Listing {
  @follow(@reader.end())
  @place_last_blank_lines()
  @close_block()
  @listed else fail BadFile { line: 1, problem: "the file has no header" }
}

// No row follows them, so they go with what came before: the last row, or else the header.
fn Cutter.place_last_blank_lines(edit self) {
  if edit @block is some(block) {
    block.size = @unlisted.size
  } else if @listed is some(listed) {
    header = listed.header + @unlisted.utf8_lossy()
    @listed = @listing_for(header, listed.columns.region, listed.columns.amount)
  }
}

fn Cutter.follow(edit self, outcome: csv.LineResult) {
  match outcome {
    :need_input => {}
    :invalid(kind) => fail BadFile { line: @reader.error_line(), problem: kind.message().text() }
    :row => if @listed?.columns is some(columns) { @add_row(columns) } else { @add_header() }
  }
}

fn Cutter.bad(self, problem: Str) -> BadFile { BadFile { line: @reader.line, problem } }

fn Cutter.add_header(edit self) {
  @listed = @listing_for(@unlisted.utf8_lossy(), @column(@names.region), @column(@names.amount))
  @unlisted.clear()
}

fn Cutter.listing_for(self, header: Str, region: Size, amount: Size) -> Listing {
  if header.size > listing.max_header_size { fail @bad("the header is over 64 KiB") }
  Listing(header, region, amount, @cutoff) catch refusal { fail @bad(refusal.message) }
}

fn Cutter.column(self, name: Str) -> Size {
  if @reader.row.count(cell => cell == name) > 1 { fail @bad("two columns are named {name}") }
  @reader.row.find_where(cell => cell == name) else fail @bad("no column is named {name}")
}

fn Cutter.add_row(edit self, columns: listing.Columns) {
  amount = checking.cents_in(@reader.row, columns) catch refusal { fail @bad(refusal.message) }
  row_at = @block?.size else 0
  row_size = @unlisted.size - row_at
  if @unlisted[row_at..].starts_with(checking.byte_order_mark) {
    fail @bad("a row begins with a byte-order mark")
  }

  fits = @block is some(block)
    and block.region == @reader.row[columns.region]
    and block.size + row_size <= @block_size
  if not fits {
    region = RegionName.of(@reader.row[columns.region])
      else fail @bad("a region's name is over 200 bytes, or has a control character")
    @close_block()
    @block = OpenBlock { region }
  }

  edit block = @block else panic("a block is open by now")
  block.add_row(row_size, amount)
}

fn Cutter.close_block(edit self) {
  var block = @block.take() else return

  // The file's last blank lines can overfill a block. They can't start another without a row.
  if block.size > max_block_size and block.amounts.size > 1 {
    last = block.split_off_last_row()
    @list(block)
    block = last
  }

  @list(block)
}

fn Cutter.list(edit self, block: OpenBlock) {
  line = @reader.line
  size = BlockSize.of(block.size)
    else fail BadFile { line, problem: "a block would be over 16 MiB" }
  (hash, large) = (sha256.sha256(@unlisted[..size]), block.large(@cutoff))
  @unlisted.remove_range(0, size)
  edit listed = @listed else panic("the header comes before any block")
  listed.add_block(block.region, block.amounts.size, size, hash, large) catch refusal {
    advice = if refusal is :too_many_blocks {
      ", so sort it by region or use larger blocks"
    } else {
      ""
    }

    fail BadFile { line, problem: "{refusal.message}{advice}" }
  }
}
