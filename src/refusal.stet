// Why a request was refused. The client gets "ERR", the case's name and the message.
pub table Refusal  | message: Str {
  syntax           | "that isn't a request, or a value in it is out of range"
  header           | "the header has to be one row of UTF-8 CSV, with its line ending"
  columns          | "the region and the amount have to be two of the header's columns"
  too_many_regions | "a file can have at most 1,000 regions"
  too_many_blocks  | "a file can have at most 100,000 blocks"
  exists           | "another upload has that name"
}
