// The cells of a small field, in two bytes for each row.
import masks
import ./shape { Position, Span, cell_units, first_center_from, half_cell }

// The most rows or columns that a small field can have.
pub const max_extent = 255

pub type Extent = Int where 0 <= it <= max_extent

// The box around a small field's cells.
pub data Frame { top: u32 = 0, left: u32 = 0, rows: u8 = 0, columns: u8 = 0 }

pub fn Frame.bottom(self) -> Size { Int(@top) + Int(@rows) }

// A strip is a span that's measured from the frame's corner. It's kept as its start and its end if
// it's the first in its row, and otherwise the other way around. An empty row has two zeros.
pub data Footprint { frame: Frame, strips: [u8] }

// Passes on each strip's row, start and end, in reading order. A strip may be empty.
pub inline fn Footprint.each_strip(self, handle: fn(Int, Extent, Extent)) {
  var row = -1
  for n in 0..@strips.size / 2 {
    (a, b) = (Int(@strips[2 * n]), Int(@strips[2 * n + 1]))
    row += Int(a <= b)
    handle(row, min(a, b), max(a, b))
  }
}

pub fn Footprint.spans(self) -> List<Span> {
  var spans = List<Span>()
  (top, left) = (Int(@frame.top), Int(@frame.left))
  @each_strip((row, start, end) => {
    if start < end {
      spans.push(Span { row: top + row, start: left + start, end: left + end })
    }
  })

  spans
}

// Adds the strips for these spans, which are in reading order. Adds nothing if they're too large.
pub fn pack(spans: [Span], edit strips: List<u8>) -> Frame? {
  (some(first), some(last)) = (spans.first(), spans.last()) else return Frame {}
  var left: Position = first.start, right: Position = first.end
  for span in spans {
    (left, right) = (min(left, span.start), max(right, span.end))
  }

  frame = Frame {
    top: u32(first.row),
    left: u32(left),
    rows: try u8.of(last.row + 1 - first.row),
    columns: try u8.of(right - left),
  }

  var next_row = Int(first.row)
  for span in spans {
    (start, end) = (u8(span.start - left), u8(span.end - left))
    strips.grow_by(2 * max(span.row - next_row, 0), 0)
    strips.extend(if span.row >= next_row { [start, end] } else { [end, start] })
    next_row = span.row + 1
  }

  frame
}

const lanes = 8

// Like `pack` of the cells inside one ring, whose points each have an x and then a y. The frame may
// have a margin. Adds nothing if the ring has over 63 columns, or over `max_rows` rows.
pub simd fn trace_ring(ring: [i32], max_rows: Extent, edit strips: List<u8>) -> Frame? {
  var least_x = ring[0], least_y = ring[1], most_x = ring[0], most_y = ring[1]
  for n in 0..ring.size / 2 {
    (least_x, most_x) = (min(least_x, ring[2 * n]), max(most_x, ring[2 * n]))
    (least_y, most_y) = (min(least_y, ring[2 * n + 1]), max(most_y, ring[2 * n + 1]))
  }

  (top, left) = (first_center_from(least_y), first_center_from(least_x))
  (rows, columns) = (first_center_from(most_y) - top, first_center_from(most_x) - left)
  if rows > max_rows or columns > 63 { return none }
  if rows == 0 { return Frame {} }

  // An edge flips the bit of the first cell after it, in each row that it crosses. Here points are
  // measured from the center of the frame's first one.
  var crossings = [u64(0); max_extent + lanes]
  (first_x, first_y) = (left * cell_units + half_cell, top * cell_units + half_cell)
  for n in 1..ring.size / 2 {
    (x, y) = (ring[2 * n - 2] - first_x, ring[2 * n - 1] - first_y)
    (to_x, to_y) = (ring[2 * n] - first_x, ring[2 * n + 1] - first_y)
    (from, to) = ((min(y, to_y) + cell_units - 1) >> 10, (max(y, to_y) + cell_units - 1) >> 10)
    slope = F64(to_x - x) / F64(to_y - y)
    at_from = (F64(x) + F64(from * cell_units - y) * slope) / F64(cell_units) + almost_one
    for row in from..to by lanes {
      for k in 0..lanes {
        column = (at_from + (F64(row - from) + F64(k)) * slope).to_int_clamped(0, 63)
        crossings[row + k] ^= if k < to - row { u64(1) << column } else { 0 }
      }
    }
  }

  for crossed in crossings[..rows] {
    var rest = crossed
    (start, end) = take_two(edit rest)
    strips.put_le16(start | (end << 8))
    while rest != 0 {
      (next_start, next_end) = take_two(edit rest)
      strips.put_le16(next_end | (next_start << 8))
    }
  }

  Frame { top: u32(top), left: u32(left), rows: u8(rows), columns: u8(columns) }
}

// Adding this and dropping the fraction rounds a crossing up, exactly. One that isn't on a center
// is over 2^-28 of a cell from it, and the floats are off by less than 2^-40.
const almost_one = 1.0 - 1.0 / F64(1 << 30)

// Clears the two lowest bits that are set, and returns where they were, or zeros if there are none.
inline fn take_two(edit bits: u64) -> (u16, u16) {
  rest = masks.clear_first_set_bit(bits)
  found = (u16(bits.trailing_zeros() % 64), u16(rest.trailing_zeros() % 64))
  bits = masks.clear_first_set_bit(rest)
  found
}
