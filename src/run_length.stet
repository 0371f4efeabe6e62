// A field's cells are kept as runs, since neighbors usually have the same history.
import ./history { History }
import ./shape { Span }

// Cells that are side by side in one row, and have the same history.
pub data Run { span: Span, history: History }

pub fn Run.cells(self) -> Size { @span.end - @span.start }

// The history of each cell in some runs. The rules for a field are stated on a list like this.
pub spec fn histories(runs: [Run]) -> [History] {
  claim result.size == runs.sum(run => run.cells())

  last = runs.last() else return []
  histories(runs[..runs.size - 1]) + copies(last.history, last.cells())
}

pub spec fn copies(cell: History, count: Int) -> [History] {
  claim result.size == max(count, 0)
  claim every copied in result { copied == cell }

  if count <= 0 { [] } else { copies(cell, count - 1) + [cell] }
}

// Cells can be counted a run at a time.
pub proof fn count_by_runs(runs: [Run], is_counted: fn(History) -> Bool) {
  claim histories(runs).count(is_counted)
    == runs.sum(run => if is_counted(run.history) { run.cells() } else { 0 })

  if runs.last() is some(last) {
    count_by_runs(runs[..runs.size - 1], is_counted)
    prove copies(last.history, last.cells()).count(is_counted)
      == if is_counted(last.history) { last.cells() } else { 0 }
  }
}

// Adds the cells of `span`, whose row has these histories, as the longest possible runs.
pub fn add_runs(span: Span, row: [History], edit runs: List<Run>) {
  require span.end <= row.size

  var start = span.start
  for end in span.start + 1..=span.end {
    if end == span.end or row[end] != row[start] {
      runs.push(Run { span: Span { row: span.row, start, end }, history: row[start] })
      start = end
    }
  }
}
