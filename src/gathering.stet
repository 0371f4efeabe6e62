// Collects a large field's cells as a sweep crosses it.
import ./run_length { Run, cells_of, histories }
import ./shape { Cell, Polygon, Span, cells_in }
import ./window { Window }

pub type Gathering { pub readonly spans: List<Span>, pub readonly runs: List<Run>, done: Size = 0 }
  claim @done <= @spans.size and cells_of(@runs) == cells_in(@spans[..@done])

// It reuses the memory of `spare`.
pub fn Gathering.new(polygons: [Polygon], take spare: List<Run>) -> Gathering {
  claim result.runs.is_empty() and shape.are_in_reading_order(cells_in(result.spans))
  claim every cell: Cell {
    cells_in(result.spans).has(cell)
      == (shape.is_on_map(cell) and any polygon in polygons { shape.is_inside(polygon, cell) })
  }

  var runs = spare
  runs.clear()
  Gathering { spans: shape.spans_inside(polygons), runs }
}

pub fn Gathering.add_row(edit self, row: Size, woven: Window) {
  claim @spans == old @spans and @spans.get(@done)?.row != row

  // Each new cell gets the history that was woven for it, and the others keep theirs.
  claim are_added(old @runs, @runs, woven)

  while @spans.get(@done) is some(span) and span.row == row {
    run_length.add_runs(span, woven.row(row)[span.start..span.end], edit @runs)
    @done += 1
  }
}

spec fn are_added(before: [Run], runs: [Run], woven: Window) -> Bool {
  histories(before).is_prefix_of(histories(runs))
    and every at in histories(before).size..histories(runs).size {
      histories(runs)[at] == woven.history(cells_of(runs)[at])
    }
}

pub fn Gathering.is_whole(self) -> Bool {
  claim result == (cells_of(@runs) == cells_in(@spans))

  prove every n in @done + 1..@spans.size + 1 { cells_in(@spans[..n]).size > cells_of(@runs).size }
  @done == @spans.size
}

pub fn Gathering.into_runs(take self) -> List<Run> { @runs }
