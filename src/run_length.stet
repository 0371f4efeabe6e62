// A field's cells are kept as runs, since neighbors usually have the same history.
import ./history { History }
import ./shape { Cell, Span, cells_in_row }

// Cells that are side by side in one row, and have the same history.
pub data Run { span: Span, history: History }

pub fn Run.cells(self) -> Size { @span.end - @span.start }

// The history of each cell in some runs. The rules for a field are stated on a list like this.
pub spec fn histories(runs: [Run]) -> [History] {
  claim result.size == runs.sum(run => run.cells())

  last = runs.last() else return []
  histories(runs[..runs.size - 1]) + copies(last.history, last.cells())
}

// Where each of those cells is.
pub spec fn cells_of(runs: [Run]) -> [Cell] {
  claim result.size == histories(runs).size

  Span { row, start, end } = runs.last()?.span else return []
  cells_of(runs[..runs.size - 1]) + cells_in_row(row, start, end)
}

spec fn copies(cell: History, count: Int) -> [History] {
  claim result.size == max(count, 0)
  claim every copied in result { copied == cell }

  if count <= 0 { [] } else { copies(cell, count - 1) + [cell] }
}

// Cells can be counted a run at a time.
pub proof fn count_by_runs(runs: [Run], is_counted: fn(History) -> Bool) {
  claim histories(runs).count(is_counted)
    == runs.sum(run => if is_counted(run.history) { run.cells() } else { 0 })

  if runs.last() is some(last) {
    count_by_runs(runs[..runs.size - 1], is_counted)
    prove copies(last.history, last.cells()).count(is_counted)
      == if is_counted(last.history) { last.cells() } else { 0 }
  }
}

// Adds the cells of `span`, which have these histories, as the longest possible runs.
pub fn add_runs(span: Span, cells: [History], edit runs: List<Run>) {
  require cells.size == span.end - span.start
  claim cells_of(runs) == cells_of(old runs) + cells_in_row(span.row, span.start, span.end)
  claim histories(runs) == histories(old runs) + cells

  var start = 0
  for end in 1..cells.size + 1 {
    invariant 0 <= start < end and (start == cells.size) == (end > cells.size)
    invariant every at in start..min(end, cells.size) { cells[at] == cells[start] }
    invariant histories(runs) == histories(old runs) + cells[..start]
    invariant cells_of(runs)
      == cells_of(old runs) + cells_in_row(span.row, span.start, span.start + start)

    if end == cells.size or cells[end] != cells[start] {
      prove cells_in_row(span.row, span.start, span.start + end)
        == cells_in_row(span.row, span.start, span.start + start)
          + cells_in_row(span.row, span.start + start, span.start + end)
      part = Span { row: span.row, start: span.start + start, end: span.start + end }
      runs.push(Run { span: part, history: cells[start] })
      start = end
    }
  }
}
