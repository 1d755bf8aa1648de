// Why a request was refused.
pub table Refusal  | message: Str {
  syntax           | "that isn't a request, or a value in it is out of range"
  token            | "begin with SIGNIN and a valid token"
  header           | "the header has to be one row of UTF-8 CSV, with its line ending"
  columns          | "the region and the amount have to be two of the header's columns"
  too_many_regions | "a file can have at most 1,000 regions"
  too_many_blocks  | "a file can have at most 100,000 blocks"
  exists           | "another upload has that name"
  missing          | "no upload has that name, or the one that had it was dropped"
  not_yours        | "that upload is another sender's"
  quota            | "you have too many uploads, or too many bytes in them, so drop one first"
  not_drawn        | "that block hasn't been asked for"
  checksum         | "the block doesn't have the size and SHA-256 that were listed"
  csv              | "a block has to be whole rows of UTF-8 CSV, each with as many cells as the header"
  amount           | "an amount has to be a plain number of whole cents, such as -1234.50"
  region           | "a row isn't from the block's region"
  row_count        | "the block doesn't have the number of rows that was listed"
  large            | "the block's large rows don't have the number and total that were listed"
  incomplete       | "some blocks haven't arrived yet"
  damaged          | "the server's copy is damaged, so its sender has to drop the upload and send it again"
  down             | "the server is busy or can't use its disk, so try again later"
}

pub fn Refusal.reply(self) -> Text { "ERR {@name} {@message}\n" }
