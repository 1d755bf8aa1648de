// Shows an upload's estimates as they improve, and then saves the file.
import unicode
import server/listener { Connection }
import ./client { Failure, LargePayments, Server }
import ./download { Download }
import ./listing
import ./money
import ./protocol { Target, UploadName }

// One line of a report, with its figures as the server wrote them.
data Line { label: Text, counted_blocks: Size, blocks: Size, rows: Text, total: Text, margin: Text }

fn Line.is_exact(self) -> Bool { @counted_blocks == @blocks }

data Printed { counted_blocks: Size, at: MonotonicTime }

pub fn watch(take server: Server, name: UploadName, out: Path?) {
  var is_exact = false, download = out.map(path => Download(path))
  server.call(name, work: (connection, target) => {
    if not is_exact { show_reports(edit connection, target) }
    is_exact = true
    if edit download is some(file) {
      Console.print("saved the file, whose SHA-256 is {file.finish(edit connection, target)}")
    }
  })
}

fn show_reports(edit connection: Connection, target: Target) {
  connection.send("LARGE {target.word()}\nWATCH {target.word()}\n")
  large = client.read_large(edit connection)
  var last_shown: Printed? = none
  loop {
    lines = read_report(edit connection)
    if large is some(listed) and listed.totals.size != lines.size - 1 { fail Failure.garbled }
    overall = lines[lines.size - 1]
    now = Clock.monotonic()
    if is_worth_showing(overall, last_shown, now) {
      Console.print(
        if large is some(listed) { table_with_large(lines, listed) } else { table_of(lines) }
      )
      last_shown = Printed { counted_blocks: overall.counted_blocks, at: now }
    }

    if overall.is_exact() { return client.expect_reply(edit connection, "DONE") }
  }
}

// Reports can come several times a second for hours. One is shown when the sample has grown by
// half or by a tenth of the file, or has grown at all since a table that's a minute old. The server
// repeats its report while an upload is stalled, so the latest one is always shown in the end.
fn is_worth_showing(overall: Line, last_shown: Printed?, now: MonotonicTime) -> Bool {
  before = last_shown else return true
  growth = overall.counted_blocks - before.counted_blocks
  overall.is_exact()
    or growth > min(before.counted_blocks / 2, overall.blocks / 10)
    or (growth > 0 and now - before.at >= 1m)
}

// The last line is the overall one.
fn read_report(edit connection: Connection) -> List<Line> {
  var lines = List<Line>()
  while lines.size <= listing.max_regions {
    reply = client.read_reply(edit connection)
    [kind, blocks, rows, total, margin, ..] = reply.split(' ').list()[..] else fail Failure.garbled
    [counted, all] =
      blocks.split('/').filter_map(word => Size.of(try word.to_int()))[..] else fail Failure.garbled
    region = reply.split(' ').list()[5..].join(" ")
    label = if kind == "OVERALL" {
      "overall"
    } else if region.is_empty() {
      "(blank)"
    } else {
      region[..]
    }

    lines.push(Line { label, counted_blocks: counted, blocks: all, rows, total, margin })
    if kind == "OVERALL" { return lines }
  }

  fail Failure.garbled
}

// Skewed amounts miss their margins far more often than one time in twenty, and the server can't
// tell when they will (README.md). So the table promises no level of confidence.
const caution = "A huge payment that hasn't been drawn can put a total far outside its margin.\n"

fn cells_of(lines: [Line]) -> List<List<Text>> {
  var rows: List<List<Text>> = [["region", "rows counted", "total", "margin"]]
  for line in lines {
    margin = if line.margin == "0.00" { "exact" } else { line.margin.with_commas() }
    rows.push([line.label, line.rows, line.total.with_commas(), margin])
  }

  rows
}

fn table_of(lines: [Line]) -> Text {
  aligned = unicode.format_table(cells_of(lines), [:left, :right, :right, :right])
  has_margin = lines.any(line => line.margin is not "0.00" | "unknown")
  if has_margin { aligned + caution } else { aligned }
}

fn table_with_large(lines: [Line], large: LargePayments) -> Text {
  var rows = cells_of(lines)
  rows[0].push("of which large")
  totals = large.totals + [large.totals.sum()]
  for i, line in lines {
    rows[i + 1].push(
      if line.total == "unknown" { "unknown" } else { money.text(totals[i]).with_commas() }
    )
  }

  aligned = unicode.format_table(rows, [:left, :right, :right, :right, :right])
  if lines[lines.size - 1].is_exact() { return aligned }
  cutoff = money.text(large.cutoff).with_commas()
  aligned
    + "Payments of {cutoff} or more are on the sender's word until their blocks are counted.\n"
}
