// Reads and writes the protocol's lines. README.md describes them.
import codec
import ./block_files { UploadId }
import ./large { Cutoff, Large }
import ./listing { BlockSize, Listing, RegionName, RowCount }
import ./money
import ./refusal { Refusal }

pub const max_line_size = 512

pub type UploadName = Text where is_upload_name(it), "has to be 1 to 100 letters, digits or . _ -"

fn is_upload_name(text: Str) -> Bool {
  1 <= text.size <= 100
    and text.bytes.all(c => c.is_letter() or c.is_digit() or c is '.' | '_' | '-')
}

// The upload that a request is about. A name passes to another upload once the first is dropped, so
// a client that means one in particular gives its id too.
pub data Target { name: UploadName, id: UploadId? }

pub fn Target.word(self) -> Text {
  if @id is some(id) { "{@name}@{Text(id)}" } else { @name }
}

// The line that begins a listing. The header's bytes follow it, and then a line for each block.
pub data ListingStart {
  region_column: Size,
  amount_column: Size,
  header_size: Size,
  blocks: Size,
  cutoff: Cutoff?,
}

pub type Request =
  | upload(name: UploadName, start: ListingStart)
  | id(name: UploadName)
  | next(target: Target)
  | put(target: Target, block: Size, size: BlockSize)
  | estimate(target: Target)
  | large(target: Target)
  | watch(target: Target)
  | fetch(target: Target, skip: Size)
  | drop(target: Target)

// Returns the token in a connection's first line.
pub fn parse_sign_in(line: [u8]) -> Str {
  line.utf8()?.strip_prefix("SIGNIN ") else fail Refusal.token
}

pub fn parse_request(line: [u8]) -> Request {
  text = line.utf8() else fail Refusal.syntax
  match text.split(' ').list()[..] {
    ["UPLOAD", name, region_column, amount_column, header_size, blocks] => :upload(
      parse_name(name),
      parse_listing_start(region_column, amount_column, header_size, blocks, none),
    )
    ["UPLOAD", name, region_column, amount_column, header_size, blocks, cutoff] => :upload(
      parse_name(name),
      parse_listing_start(
        region_column,
        amount_column,
        header_size,
        blocks,
        parse_cutoff(cutoff) else fail Refusal.syntax,
      ),
    )
    ["ID", name] => :id(parse_name(name))
    ["NEXT", target] => :next(parse_target(target))
    ["PUT", target, block, size] =>
      :put(parse_target(target), parse_number(block), parse_block_size(size))
    ["ESTIMATE", target] => :estimate(parse_target(target))
    ["LARGE", target] => :large(parse_target(target))
    ["WATCH", target] => :watch(parse_target(target))
    ["FETCH", target] => :fetch(parse_target(target), 0)
    ["FETCH", target, skip] => :fetch(parse_target(target), parse_number(skip))
    ["DROP", target] => :drop(parse_target(target))
    else => fail Refusal.syntax
  }
}

fn parse_listing_start(
  region: Str,
  amount: Str,
  header_size: Str,
  blocks: Str,
  cutoff: Cutoff?,
) -> ListingStart {
  start = ListingStart {
    region_column: parse_number(region),
    amount_column: parse_number(amount),
    header_size: parse_number(header_size),
    blocks: parse_number(blocks),
    cutoff,
  }

  if start.header_size > listing.max_header_size { fail Refusal.syntax }
  if start.blocks > listing.max_blocks { fail Refusal.too_many_blocks }
  start
}

pub fn upload_request(name: UploadName, listed: Listing) -> Text {
  columns = listed.columns
  var request =
    "UPLOAD {name} {columns.region} {columns.amount} {listed.header.size} {listed.blocks.size}"
  if listed.cutoff is some(cutoff) { request.add(" {money.text(cutoff)}") }
  request.add("\n{listed.header}")
  for block in listed.blocks {
    request.add("{block.rows} {block.size} {codec.hex(block.sha256)} ")
    if listed.cutoff is not none {
      request.add("{block.large.rows} {money.text(block.large.cents)} ")
    }

    request.add("{listed.regions[block.region]}\n")
  }

  request
}

// Adds the block that a line "ROWS SIZE SHA256 REGION" describes. If there's a cutoff, the block's
// large figures come before its region.
pub fn add_block_line(edit listed: Listing, line: [u8]) {
  text = line.utf8() else fail Refusal.syntax
  [rows, size, hash, _, ..] = text.split(' ').list()[..] else fail Refusal.syntax
  rest = text[rows.size + size.size + hash.size + 3..]
  (large, region) = if listed.cutoff is none {
    (Large {}, rest)
  } else {
    parse_large(rest) else fail Refusal.syntax
  }

  listed.add_block(
    RegionName.of(region) else fail Refusal.syntax,
    RowCount.of(parse_number(rows)) else fail Refusal.syntax,
    parse_block_size(size),
    parse_hash(hash),
    large,
  )
}

pub fn parse_cutoff(word: Str) -> Cutoff? { Cutoff.of(try money.cents_of(word)) }

// Reads "LARGE_ROWS LARGE_TOTAL REGION".
pub fn parse_large(text: Str) -> (Large, Str)? {
  [rows, total, _, ..] = text.split(' ').list()[..] else return none
  large = Large { rows: try Size.of(try rows.parse_digits(10)), cents: try money.total_of(total) }
  (large, text[rows.size + total.size + 2..])
}

fn parse_name(word: Str) -> UploadName { UploadName.of(word) else fail Refusal.syntax }

fn parse_target(word: Str) -> Target {
  (name, rest) = word.cut('@')
  id = rest else return Target { name: parse_name(name), id: none }
  Target { name: parse_name(name), id: block_files.parse_upload_id(id) else fail Refusal.syntax }
}

fn parse_number(word: Str) -> Size {
  Size.of(word.parse_digits(10) else fail Refusal.syntax) else fail Refusal.syntax
}

fn parse_block_size(word: Str) -> BlockSize {
  BlockSize.of(parse_number(word)) else fail Refusal.syntax
}

fn parse_hash(word: Str) -> [u8; 32] {
  bytes = codec.from_hex(word) else fail Refusal.syntax
  if bytes.size != 32 { fail Refusal.syntax }
  var hash: [u8; 32] = [0; 32]
  for i, byte in bytes { hash[i] = byte }
  hash
}

// Asks for these blocks. None is wanted once all have arrived.
pub fn want_reply(blocks: [Size]) -> Text {
  claim (result == "DONE\n") == blocks.is_empty()

  if blocks.is_empty() { "DONE\n" } else { "WANT {blocks.map(block => "{block}").join(" ")}\n" }
}

pub fn parse_want_reply(line: Str) -> List<Size>? {
  var blocks = List<Size>()
  if line == "DONE" { return blocks }
  for word in (try line.strip_prefix("WANT ")).split(' ') {
    blocks.push(try Size.of(try word.parse_digits(10)))
  }

  blocks
}
