// Reads the parts of a report, and the whole ones that are saved in reports/.

const saved_reports = embed "reports/"

// A test first expects the lines that it's about, and then compares every other figure with this.
pub fn saved(name: Str) -> Text {
  (_, text) = saved_reports.first_where(((file, _)) => file == "{name}.txt")
    else panic("the test names a file in reports/")
  text.utf8_lossy()
}

// The other cells of the first row that begins with this one.
pub fn cells_after(first: Str, report: Str) -> List<Text> {
  for row in report.lines() {
    cells = row.split_text("  ").map(cell => "{cell.trim()}").filter(cell => cell != "")
    if cells.first() == first { return cells[1..] }
  }

  panic("the report has that row")
}

// The first and last probes of each spell, in a report that has no clock.
pub fn listed_spells(report: Str) -> List<(Int, Int)> {
  report.lines().filter_map(row => {
    (try row.words().get(0)?.to_int(), try row.words().get(1)?.to_int())
  })
}
