// What a sender says about a file before it sends any rows. The file is the header followed by the
// blocks, in the order that they're listed.
import csv
import sha256
import server/store
import ./estimate { Extent }
import ./large { Cutoff, Large }
import ./refusal { Refusal }

// These limits protect the server. Together they allow a file of 1.6 TB.
pub const max_blocks = 100_000
pub const max_regions = 1_000
pub const max_block_size = 16 << 20
pub const max_header_size = 64 << 10
pub const max_region_name_size = 200

pub type BlockSize = Int where 1 <= it <= max_block_size
pub type RowCount = Int where 1 <= it <= max_block_size
pub type RegionName = Text where is_region_name(it)

// A name ends a line of the protocol, so it may have spaces but no control characters.
fn is_region_name(text: Str) -> Bool {
  text.size <= max_region_name_size and text.bytes.all(c => c >= ' ' and c != 0x7f)
}

// `region` is a position in the listing's `regions`.
pub data Block {
  region: Size,
  rows: RowCount,
  size: BlockSize,
  sha256: [u8; 32],
  large: Large = Large {},
}

pub spec fn Block.matches(self, bytes: [u8]) -> Bool {
  bytes.size == @size and sha256.sha256(bytes) == @sha256
}

pub fn Block.is_of(self, bytes: [u8]) -> Bool {
  bytes.size == @size and sha256.sha256(bytes) == @sha256
}

// The two columns that matter, counting from 0, and how many cells each row has.
pub data Columns { region: Size, amount: Size, count: Size }
  where region < count and amount < count and region != amount

pub type Listing {
  pub readonly header: Text,
  pub readonly columns: Columns,
  pub readonly regions: List<RegionName> = [],  // In the order that they first appear.
  pub readonly blocks: List<Block> = [],
  pub readonly cutoff: Cutoff? = none,
}

pub Listing is store.Row

pub fn Listing.new(
  header: Str,
  region_column: Size,
  amount_column: Size,
  cutoff: Cutoff? = none,
) -> Listing {
  // A second row in the header would be delivered without being counted.
  rows = csv.rows(header, ',') catch _ { fail Refusal.header }
  [names] = rows[..] else fail Refusal.header
  if not header.ends_with("\n") { fail Refusal.header }

  count = names.size
  if region_column >= count or amount_column >= count or region_column == amount_column {
    fail Refusal.columns
  }

  Listing {
    header,
    columns: Columns { region: region_column, amount: amount_column, count },
    cutoff,
  }
}

pub fn Listing.add_block(
  edit self,
  region_name: RegionName,
  rows: RowCount,
  size: BlockSize,
  sha256: [u8; 32],
  large: Large = Large {},
) {
  if large.rows > rows or not large.is_in_range() { fail Refusal.syntax }
  is_new_region = not @regions.has(region_name)
  if is_new_region and @regions.size >= max_regions { fail Refusal.too_many_regions }
  if @blocks.size >= max_blocks { fail Refusal.too_many_blocks }

  if is_new_region { @regions.push(region_name) }
  region = @regions.find(region_name) else panic("the region is listed by now")
  @blocks.push(Block { region, rows, size, sha256, large })
}

// The size of the whole file, in bytes.
pub fn Listing.file_size(self) -> Int { @header.size + @blocks.sum(block => block.size) }

// Where each block begins in the file.
pub fn Listing.offsets(self) -> List<Int> {
  var offsets = List<Int>(), at = @header.size
  for block in @blocks {
    offsets.push(at)
    at += block.size
  }

  offsets
}

// The numbers of a region's blocks, among the first `count` in the file.
pub spec fn Listing.blocks_in(self, region: Int, count: Int) -> [Int] {
  range_list(0, count).filter(number => @blocks.get(number)?.region == region)
}

// What those blocks add up to, if `cents` has what each of the file's blocks is worth.
pub spec fn Listing.sum_in(self, region: Int, cents: [i128], count: Int) -> Int {
  @blocks_in(region, count).sum(number => cents.get(number) else 0)
}

pub spec fn Listing.large_rows_in(self, region: Int) -> Int {
  @blocks.sum(block => if block.region == region { block.large.rows } else { 0 })
}

pub spec fn Listing.large_cents_in(self, region: Int) -> Int {
  @blocks.sum(block => if block.region == region { block.large.cents } else { 0 })
}

// Whether this is what was listed for a region.
pub spec fn Listing.has_extent(self, region: Int, extent: Extent) -> Bool {
  extent.blocks == @blocks.count(block => block.region == region)
    and extent.rows == @blocks.sum(block => if block.region == region { block.rows } else { 0 })
    and extent.cutoff == @cutoff
    and extent.large.rows == @large_rows_in(region)
    and extent.large.cents == @large_cents_in(region)
    and extent.all_large_blocks
      == @blocks.count(block => block.region == region and block.large.rows == block.rows)
}

// What each region's blocks add up to.
pub fn Listing.extents(self) -> List<Extent> {
  claim result.size == @regions.size
  claim every region, extent in result { @has_extent(region, extent) }

  var extents = List.filled(@regions.size, Extent { blocks: 0, rows: 0, cutoff: @cutoff })
  for block in @blocks {
    edit extent = extents[block.region]
    extent.blocks += 1
    extent.rows += block.rows
    extent.large = extent.large.plus(block.large)
    if block.large.rows == block.rows { extent.all_large_blocks += 1 }
  }

  extents
}

// For each region, the most rows that any of its blocks has.
pub fn Listing.full_block_rows(self) -> List<RowCount> {
  claim result.size == @regions.size
  claim every block in @blocks { block.rows <= result[block.region] }
  claim every region, rows in result {
    rows == 1 or @blocks.any(block => block.region == region and block.rows == rows)
  }

  var most: List<RowCount> = List.filled(@regions.size, 1)
  for block in @blocks { most[block.region] = max(most[block.region], block.rows) }

  most
}
