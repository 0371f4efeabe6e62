// A field's cells are kept as runs, since neighbors usually have the same history.
import ./history { History }
import ./shape { Span }

// Cells that are side by side in one row, and have the same history.
pub data Run { span: Span, history: History }

pub fn Run.cells(self) -> Size { @span.end - @span.start }

// Adds the cells of `span`, whose row has these histories, as the longest possible runs.
pub fn add_runs(span: Span, row: [History], edit runs: List<Run>) {
  require span.end <= row.size

  var start = span.start
  for end in span.start + 1..=span.end {
    if end == span.end or row[end] != row[start] {
      runs.push(Run { span: Span { row: span.row, start, end }, history: row[start] })
      start = end
    }
  }
}
