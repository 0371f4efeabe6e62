// The cells of a small field, in two bytes for each row.
import ./shape { Position, Span }

// The most rows or columns that a small field can have.
pub const max_extent = 255

pub type Extent = Int where 0 <= it <= max_extent

// The box around a small field's cells.
pub data Frame { top: u32 = 0, left: u32 = 0, rows: u8 = 0, columns: u8 = 0 }

pub fn Frame.bottom(self) -> Size { Int(@top) + Int(@rows) }

// A strip is a span that's measured from the frame's corner. It's kept as its start and its end if
// it's the first in its row, and otherwise the other way around. An empty row has two zeros.
pub data Footprint { frame: Frame, strips: [u8] }

// Passes on each strip's row, start and end, in reading order. A strip may be empty.
pub inline fn Footprint.each_strip(self, handle: fn(Int, Extent, Extent)) {
  var row = -1
  for n in 0..@strips.size / 2 {
    (a, b) = (Int(@strips[2 * n]), Int(@strips[2 * n + 1]))
    row += Int(a <= b)
    handle(row, min(a, b), max(a, b))
  }
}

pub fn Footprint.spans(self) -> List<Span> {
  var spans = List<Span>()
  (top, left) = (Int(@frame.top), Int(@frame.left))
  @each_strip((row, start, end) => {
    if start < end {
      spans.push(Span { row: top + row, start: left + start, end: left + end })
    }
  })

  spans
}

// Adds the strips for these spans, which are in reading order. Adds nothing if they're too large.
pub fn pack(spans: [Span], edit strips: List<u8>) -> Frame? {
  (some(first), some(last)) = (spans.first(), spans.last()) else return Frame {}
  var left: Position = first.start, right: Position = first.end
  for span in spans {
    (left, right) = (min(left, span.start), max(right, span.end))
  }

  frame = Frame {
    top: u32(first.row),
    left: u32(left),
    rows: try u8.of(last.row + 1 - first.row),
    columns: try u8.of(right - left),
  }

  var next_row = Int(first.row)
  for span in spans {
    (start, end) = (u8(span.start - left), u8(span.end - left))
    strips.grow_by(2 * max(span.row - next_row, 0), 0)
    strips.extend(if span.row >= next_row { [start, end] } else { [end, start] })
    next_row = span.row + 1
  }

  frame
}
