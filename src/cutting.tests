import ./checking { Checked, Expected }

fn cut(file: Str, block_size: BlockSize = 1_000, cutoff: Cutoff? = none) -> Listing {
  var cutter = Cutter(ColumnNames { region: "region", amount: "amount" }, block_size, cutoff)
  var rest = file
  while not rest.is_empty() {
    size = (rest.find('\n') else rest.size - 1) + 1
    cutter.add_line(rest[..size])
    rest = rest[size..]
  }

  cutter.finish()
}

test "a block ends where its region does, or where it would grow too large" {
  listed = cut("amount,region\n1,a\n2,a\n3,a\n4,b\n1234567890,b\n5,a\n", 8)
  expect listed.regions == ["a", "b"] and listed.columns.region == 1
  expect listed.blocks.map(block => (block.region, block.rows, block.size))
    == [(0, 2, 8), (0, 1, 4), (1, 1, 4), (1, 1, 13), (0, 1, 4)]
}

test "a bad file is refused with the line that's at fault" {
  (file, line) = each(
    ("", 1),
    ("region,cost\n", 1),
    ("region,amount,amount\n", 1),
    ("region,amount\na,1\n\na,$2\n", 4),
    ("region,amount\na,1\na,1.23457E+11\n", 3),
    ("region,amount\na,1\na,1,000\n", 3),
    ("region,amount\na,1\n\"a,1\na,2\n", 3),
    ("region,amount\n\"a\nb\",1\n", 2),
    ("region,amount\na,1\n\u{feff}a,1\n", 3),
  )
  found = cut(file) catch e {
    expect e.line == line
    return
  }

  panic("{found.blocks.size} blocks were listed")
}

test "a file whose regions keep changing is refused with advice" {
  _ = cut("region,amount\n" + "a,1\nb,1\n".repeat(50_001)) catch e {
    expect e.problem.contains("sort it by region")
    return
  }

  panic("it was listed")
}

// Adds up a file as the server would. It fails the test unless the listing covers the file.
fn checked_total(file: Str, listed: Listing) -> i128 {
  expect listed.file_size() == file.size and file.starts_with(listed.header)
  var at = listed.header.size, total: i128 = 0
  for block in listed.blocks {
    region = listed.regions[block.region]
    expected = Expected {
      block,
      region,
      columns: listed.columns,
      cutoff: listed.cutoff,
      ends_file: at + block.size == file.size,
    }

    total += Checked(file.bytes[at..at + block.size], expected).tally.cents
    at += block.size
  }

  total
}

type Amount = Decimal(2)

data Row { region: Bool, note: Text, cents: i32, ends_in_crlf: Bool, has_blank_line: Bool }

test "the blocks cover the file, the server accepts each, and they add up" (
  rows: List<Row>,
  size: u8,
  has_mark: Bool,
  is_trimmed: Bool,
  least: u16?,
) {
  var file = "{if has_mark { "\u{feff}" } else { "" }}note,region,amount\n"
  for row in rows {
    file.add("\"{row.note.replace("\"", "\"\"")}\",{row.region},{Amount.units(row.cents)}")
    file.add(
      (if row.ends_in_crlf { "\r\n" } else { "\n" }).repeat(if row.has_blank_line { 2 } else { 1 })
    )
  }

  if is_trimmed and not rows.is_empty() { file = file.trim_end() } else { file.add("\n") }

  listed = cut(file, Int(size) + 1, least.map(cents => Int(cents) + 1))
  expect checked_total(file, listed) == rows.sum(row => Int(row.cents))
}

test "however full the last block is, blank lines may follow it, and it's split only if it must be" {
  set_time_limit(120s)
  spare = each(0, 1, 2)
  blank_lines = each("", "\n", "\r\n", "\n\n\n")
  (last_row, last_cents) = each(("a,2,\n", 200), ("\r\na,900,\n", 90_000))
  first_rows = "a,700,\na,1,"
  note = "x".repeat(max_block_size - spare - first_rows.size - 1 - last_row.size)
  file = "region,amount,note\n{first_rows}{note}\n{last_row}{blank_lines}"

  listed = cut(file, max_block_size, 50_000)
  expect checked_total(file, listed) == 70_100 + last_cents
  expect listed.blocks.size == if blank_lines.size <= spare { 1 } else { 2 }
}

test "the usual block size leaves room in the listing for a file of any size up to 800 GB" {
  size = each(0, 1 << 20, 1 << 30, 60 << 30, 800_000_000_000)
  expect size / usual_block_size(size) <= 50_000
}
