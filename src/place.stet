// Says where some cells are, for a report.
import ./shape { Position, Span }

// How many cells there are, and the box around them. `bottom` and `right` are just outside it.
pub data Place { cells: Int, top: Position, bottom: Position, left: Position, right: Position }

pub fn Place.new(span: Span) -> Place {
  Place {
    cells: span.end - span.start,
    top: span.row,
    bottom: span.row + 1,
    left: span.start,
    right: span.end,
  }
}

pub fn Place.add(edit self, span: Span) {
  @cells += span.end - span.start
  (@top, @bottom) = (min(@top, span.row), max(@bottom, span.row + 1))
  (@left, @right) = (min(@left, span.start), max(@right, span.end))
}
