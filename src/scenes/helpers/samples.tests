// Files that several scenes upload.
import ../../listing

pub const header = "region,amount\n"

// Blocks of one row each. The first half are from the north, and block i is worth i dollars.
pub fn numbered_blocks(count: Size) -> List<Text> {
  List.filled_by(count, i => "{if i < count / 2 { "North" } else { "South" }},{i}\n")
}

pub const three_regions: List<listing.RegionName> = ["North", "South", "West"]

pub const tiny_blocks: List<Text> = ["North,12.50\n", "South,3.00\n"]
pub const tiny_file = "region,amount\nNorth,12.50\nSouth,3.00\n"
pub const tiny_hash = "3c8696dc399db35f4fab0b3caaa16c8966ec301348786ff7fd2129d339e6e941"

// ## With large payments

pub const north_blocks: List<Text> = [
  "North,10.00\nNorth,99.99\nNorth,100.00\n",
  "North,10.00\nNorth,99.99\nNorth,-500.00\n",
  "North,10.00\nNorth,99.99\nNorth,9000.00\n",
]

pub const north_figures: List<Text> = ["1 100.00", "1 -500.00", "1 9000.00"]

pub const with_south: List<Text> = north_blocks + ["South,700.00\n"]
