fn cutoff_of(amounts: [Int]) -> Cutoff? {
  var histogram = Histogram()
  for amount in amounts { histogram.add(amount) }
  histogram.cutoff()
}

// The rule as README.md words it, with no limit on how high it looks.
fn plain_cutoff(amounts: [Int]) -> i128? {
  var power: i128 = 100
  loop {
    for digit in [1, 2, 5] {
      large_rows = amounts.count(amount => i128(amount).abs() >= power * digit)
      if large_rows == 0 { return none }
      if large_rows <= amounts.size / 20 { return power * digit }
    }

    power *= 10
  }
}

test "the cutoff is the smallest that makes at most one row in twenty large" (
  drawn: List<(i8, u8)>,
  small_rows: u8,
) {
  // Round amounts and their neighbors meet the candidates exactly.
  round = drawn.map(((digits, pick)) => Int(digits) * 10.pow(pick % 17) + Int(pick) % 3 - 1)
  amounts = round + List.filled(small_rows, 150)
  expect cutoff_of(amounts).map(cutoff => i128(cutoff)) == plain_cutoff(amounts)
}

test "there's no cutoff if it would make no row large" {
  expect cutoff_of([]) is none
  expect cutoff_of(List.filled(18, 5) + [70_000]) is none
  expect cutoff_of(List.filled(19, 5) + [70_000]) == 100
  expect cutoff_of(List.filled(100, each(0, 99, 100, 12_345, Int.min_value()))) is none
}

test "the highest cutoff is the last that an amount can reach" {
  amounts = List.filled(19, 2_000_000_000_000_000_000) + [each(Int.min_value(), Int.max_value())]
  expect cutoff_of(amounts) == 5_000_000_000_000_000_000
}

data Row { note: Text, cents: i32, is_quoted: Bool, ends_in_crlf: Bool, has_blank_line: Bool }

test "each row is counted once, however it's written" (
  rows: List<Row>,
  is_last: Bool,
  is_trimmed: Bool,
) {
  var file = "\u{feff}{if is_last { "note,cost" } else { "cost,note" }}\n", expected = Histogram()
  for row in rows {
    note = if row.is_quoted { "\"{row.note.replace("\"", "\"\"")}\n9,9\n\"" } else { "9" }
    amount = money.text(row.cents)
    file.add(if is_last { "{note},{amount}" } else { "{amount},{note}" })
    file.add((if row.ends_in_crlf { "\r\n" } else { "\n" }).repeat(1 + Int(row.has_blank_line)))
    expected.add(row.cents)
  }

  var chooser = Chooser("cost"), rest = if is_trimmed { file.trim_end() } else { file[..] }
  while not rest.is_empty() {
    size = (rest.find('\n') else rest.size - 1) + 1
    expect chooser.add_line(rest[..size])
    rest = rest[size..]
  }

  expect chooser.finish() == expected.cutoff() and chooser.amounts == expected
}
