// Shows an upload's estimates as they improve, and then saves the file.
import unicode
import server/listener { Connection }
import ./client { Failure, LargePayments, Server }
import ./download { Download }
import ./listing
import ./money
import ./protocol { Target, UploadName }

// One line of a report, with its figures as the server wrote them.
data Line {
  region: Text?,  // This is none for the overall line.
  counted_blocks: Size,
  blocks: Size,
  rows: Text,
  total: Text,
  margin: Text,
}

fn Line.is_exact(self) -> Bool { @counted_blocks == @blocks }
fn Line.has_margin(self) -> Bool { not @is_exact() and @margin != "unknown" }

data Printed { counted_blocks: Size, at: MonotonicTime }

pub fn watch(take server: Server, name: UploadName, out: Path?) {
  var is_exact = false, download = out.map(path => Download(path))
  server.call(name, work: (connection, target) => {
    if not is_exact { show_reports(edit connection, target) }
    is_exact = true
    if edit download is some(file) {
      Console.print("saved the file, whose SHA-256 is {file.finish(edit connection, target)}")
    }
  })
}

fn show_reports(edit connection: Connection, target: Target) {
  connection.send("LARGE {target.word()}\nWATCH {target.word()}\n")
  large = client.read_large(edit connection)
  var last_shown: Printed? = none
  loop {
    lines = read_report(edit connection)
    if large is some(listed) and listed.totals.size != lines.size - 1 { fail Failure.garbled }
    overall = lines[lines.size - 1]
    now = Clock.monotonic()
    if is_worth_showing(overall, last_shown, now) {
      Console.print(table_of(lines, large) + note_under(lines, large))
      last_shown = Printed { counted_blocks: overall.counted_blocks, at: now }
    }

    if overall.is_exact() { return client.expect_reply(edit connection, "DONE") }
  }
}

// Reports can come several times a second for hours. One is shown when the sample has grown by
// half or by a tenth of the file, or has grown at all since a table that's a minute old. The server
// repeats its report while an upload is stalled, so the latest one is always shown in the end.
fn is_worth_showing(overall: Line, last_shown: Printed?, now: MonotonicTime) -> Bool {
  before = last_shown else return true
  growth = overall.counted_blocks - before.counted_blocks
  overall.is_exact()
    or growth > min(before.counted_blocks / 2, overall.blocks / 10)
    or (growth > 0 and now - before.at >= 1m)
}

// The last line is the overall one.
fn read_report(edit connection: Connection) -> List<Line> {
  var lines = List<Line>()
  while lines.size <= listing.max_regions {
    line = parse_line(client.read_reply(edit connection)) else fail Failure.garbled
    is_overall = line.region is none
    lines.push(line)
    if is_overall { return lines }
  }

  fail Failure.garbled
}

// Reads "REGION blocks rows total margin region", or "OVERALL" and the same figures.
fn parse_line(reply: Str) -> Line? {
  words = reply.split(' ').list()
  [kind, share, rows, total, margin, ..] = words[..] else return none
  [counted_blocks, blocks] =
    share.split('/').filter_map(word => Size.of(try word.to_int()))[..] else return none
  region: Text? = if kind == "OVERALL" { none } else { words[5..].join(" ") }
  Line { region, counted_blocks, blocks, rows, total, margin }
}

// ## The table

// An upload with a cutoff has a column for its large totals.
fn table_of(lines: [Line], large: LargePayments?) -> Text {
  var headings: List<Text> = ["region", "rows counted", "total", "margin"]
  if large is not none { headings.push("of which large") }
  large_totals = large.map(listed => listed.totals + [listed.totals.sum()])
  rows = List.filled_by(lines.size, i => lines[i].cells(large_totals.map(totals => totals[i])))
  unicode.format_table([headings] + rows, [:left, :right, :right, :right, :right])
}

fn Line.cells(self, large_total: i128?) -> List<Text> {
  margin = if @is_exact() { "exact" } else { @margin.with_commas() }
  var cells: List<Text> = [@label(), @rows, @total.with_commas(), margin]
  if large_total is some(cents) {
    cells.push(if @total == "unknown" { "unknown" } else { money.text(cents).with_commas() })
  }

  cells
}

fn Line.label(self) -> Text {
  name = @region else return "overall"
  if name.is_empty() { "(blank)" } else { name }
}

// Skewed amounts miss their margins far more often than one time in twenty, and the server can't
// tell when they will (README.md). So the table promises no level of confidence.
const caution = "A huge payment that hasn't been drawn can put a total far outside its margin.\n"

// Returns the line that goes under a table, or nothing.
fn note_under(lines: [Line], large: LargePayments?) -> Text {
  listed = large else return if lines.any(line => line.has_margin()) { caution } else { "" }
  if lines[lines.size - 1].is_exact() { return "" }
  cutoff = money.text(listed.cutoff).with_commas()
  "Payments of {cutoff} or more are on the sender's word until their blocks are counted.\n"
}
