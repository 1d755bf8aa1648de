fn add(edit listing: Listing, region: RegionName) { listing.add_block(region, 1, 10, [0; 32]) }

test "a header is one whole row" {
  expect Listing("region,\"two\nlines\",amount\r\n", 0, 2).columns.count == 3
  header = each("", "\n", "a,b", "a,b\nNorth,5\n", "a,\"b\n")
  expect Listing(header, 0, 1) fails Refusal.header
}

test "the columns are two different ones that the header has" {
  (region, amount) = each((0, 0), (0, 2), (2, 0))
  expect Listing("a,b\n", region, amount) fails Refusal.columns
}

test "a region's blocks needn't be neighbors" {
  var listing = Listing("a,b\n", 0, 1)
  for region in ["North", "South", "North"] { add(edit listing, region) }
  expect listing.regions == ["North", "South"]
  expect listing.blocks.map(block => block.region) == [0, 1, 0]
  expect listing.extents() == [Extent { blocks: 2, rows: 2 }, Extent { blocks: 1, rows: 1 }]
  expect listing.file_size() == 34 and listing.offsets() == [4, 14, 24]
}

test "each region has its own largest block" {
  var listing = Listing("a,b\n", 0, 1)
  for (region, rows) in [("North", 2), ("South", 1), ("North", 7), ("North", 3)] {
    listing.add_block(region, rows, 100, [0; 32])
  }

  expect listing.full_block_rows() == [7, 1]
}

test "a listing has at most 1,000 regions and 100,000 blocks" {
  var listing = Listing("a,b\n", 0, 1)
  for i in 0..1_000 { add(edit listing, "{i}") }
  expect add(edit listing, "another") fails Refusal.too_many_regions
  for _ in 1_000..100_000 { add(edit listing, "0") }
  expect add(edit listing, "0") fails Refusal.too_many_blocks
}
