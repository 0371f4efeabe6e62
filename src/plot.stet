// A small field's histories, side by side in reading order, so that vectors can work through them.
import ./footprint { Footprint }
import ./history { History }
import ./run_length { Run }
import ./shape { Span }

pub const block_cells = 64

// After the field's `size` cells, `cells` has a block of others that were never seen.
pub data Plot { footprint: Footprint, size: Size, cells: [History] }
  where cells.size == size + block_cells

// The same cells, as the plain code takes them.
pub fn Plot.runs(self) -> List<Run> {
  var runs = List<Run>(), at = 0
  for Span { row, start, end } in @footprint.spans() {
    first = runs.size
    run_length.add_runs(Span { row, start: 0, end: end - start }, @cells[at..], edit runs)
    for edit run in runs[first..] {
      run.span = Span { row, start: start + run.span.start, end: start + run.span.end }
    }

    at += end - start
  }

  runs
}
