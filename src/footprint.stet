// The cells of a small field, in two bytes for each row.
part proofs/footprint

import masks
import ./grid { max_side }
import ./shape { Cell, Position, Span, cell_units, cells_in, cells_in_row, first_center_from }

// The most rows or columns that a small field can have.
pub const max_extent = 255

pub type Extent = Int where 0 <= it <= max_extent

// The box around a small field's cells.
pub data Frame { top: u32 = 0, left: u32 = 0, rows: u8 = 0, columns: u8 = 0 }

pub fn Frame.bottom(self) -> Size { Int(@top) + Int(@rows) }

// A strip is a span that's measured from the frame's corner. It's kept as its start and its end if
// it's the first in its row, and otherwise the other way around. An empty row has two zeros.
pub type Footprint { pub readonly frame: Frame, pub readonly strips: [u8] }
  claim fits(@frame, @strips)

pub spec data Strip { row: Int, start: Int, end: Int }

// How many of the first `count` strips start a row.
pub spec fn rows_started(strips: [u8], count: Int) -> Int {
  if count <= 0 or 2 * count > strips.size { return 0 }
  rows_started(strips, count - 1) + Int(strips[2 * count - 2] <= strips[2 * count - 1])
}

pub spec fn strip_at(strips: [u8], n: Int) -> Strip {
  (a, b) = (Int(strips.get(2 * n) else 0), Int(strips.get(2 * n + 1) else 0))
  Strip { row: rows_started(strips, n + 1) - 1, start: min(a, b), end: max(a, b) }
}

// Whether a strip is inside the frame, and after the one before it.
pub spec fn strip_fits(frame: Frame, strips: [u8], n: Int) -> Bool {
  (strip, before) = (strip_at(strips, n), strip_at(strips, n - 1))
  0 <= strip.row < frame.rows
    and strip.end <= frame.columns
    and (before.row < strip.row or before.end < strip.start)
}

pub spec fn fits(frame: Frame, strips: [u8]) -> Bool {
  frame.top + frame.rows <= max_side
    and frame.left + frame.columns <= max_side
    and every n in 0..strips.size / 2 { strip_fits(frame, strips, n) }
}

// The cells of the first `count` strips.
pub spec fn cells_before(frame: Frame, strips: [u8], count: Int) -> [Cell] {
  if count <= 0 { return [] }
  Strip { row, start, end } = strip_at(strips, count - 1)
  cells_before(frame, strips, count - 1)
    + cells_in_row(frame.top + row, frame.left + start, frame.left + end)
}

// The field's cells, in reading order.
pub spec fn Footprint.cells(self) -> [Cell] { cells_before(@frame, @strips, @strips.size / 2) }

// `trace_ring` isn't proved, so all strips are checked here before anything relies on them.
pub fn Footprint.of(frame: Frame, strips: [u8]) -> Footprint? {
  claim (result is not none) == fits(frame, strips)
  claim if result is some(made) { made.frame == frame and made.strips == strips }

  if frame.bottom() > max_side or Int(frame.left) + Int(frame.columns) > max_side { return none }
  var row = -1, last_end = 0
  for n in 0..strips.size / 2 {
    invariant row == rows_started(strips, n) - 1 and last_end == strip_at(strips, n - 1).end

    (a, b) = (Int(strips[2 * n]), Int(strips[2 * n + 1]))
    row += Int(a <= b)
    is_fitting = 0 <= row < frame.rows and max(a, b) <= frame.columns and (a <= b or last_end < b)
    if not is_fitting { return none }
    last_end = max(a, b)
  }

  Footprint { frame, strips }
}

// Passes on each strip's row, start and end, in reading order. A strip may be empty.
pub inline fn Footprint.each_strip(self, handle: fn(Int, Extent, Extent)) {
  var row = -1
  for n in 0..@strips.size / 2 {
    invariant row == rows_started(@strips, n) - 1

    (a, b) = (Int(@strips[2 * n]), Int(@strips[2 * n + 1]))
    row += Int(a <= b)
    handle(row, min(a, b), max(a, b))
  }
}

pub fn Footprint.spans(self) -> List<Span> {
  claim cells_in(result) == @cells()

  var spans = List<Span>()
  (top, left) = (Int(@frame.top), Int(@frame.left))
  spec var done = 0
  @each_strip((row, start, end) => {
    // The spans so far have the cells of the strips so far.
    invariant cells_in(spans) == cells_before(@frame, @strips, done)

    spec done += 1
    if start < end {
      spans.push(Span { row: top + row, start: left + start, end: left + end })
    }
  })

  spans
}

// Adds the strips for these spans, which are in reading order. Adds nothing if they're too large.
pub fn pack(spans: [Span], edit strips: List<u8>) -> Frame? {
  proved require shape.are_in_order(spans)
  claim (old strips).is_prefix_of(strips)
  claim if result is some(frame) {
    added = strips[old strips.size..]
    fits(frame, added) and cells_before(frame, added, added.size / 2) == cells_in(spans)
  }

  (some(first), some(last)) = (spans.first(), spans.last()) else return Frame {}
  var left: Position = first.start, right: Position = first.end
  for n, span in spans {
    invariant left < right and every done in spans[..n] { left <= done.start and done.end <= right }

    (left, right) = (min(left, span.start), max(right, span.end))
  }

  frame = Frame {
    top: u32(first.row),
    left: u32(left),
    rows: try u8.of(last.row + 1 - first.row),
    columns: try u8.of(right - left),
  }

  prove every n in 0..spans.size { spans[spans.size - 1 - n].row <= last.row }
  var next_row = Int(first.row)
  for n, span in spans {
    spec added = strips[old strips.size..]

    invariant if n == 0 {
      next_row == first.row
    } else {
      next_row == spans[n - 1].row + 1
        and strip_at(added, added.size / 2 - 1).end == spans[n - 1].end - left
    }

    spec before = strips[old strips.size..]
    (start, end) = (u8(span.start - left), u8(span.end - left))
    strips.grow_by(2 * max(span.row - next_row, 0), 0)
    spec padded = strips[old strips.size..]
    proof empty_rows_are_packed(
      frame,
      before,
      padded,
      cells_in(spans[..n]),
      next_row,
      max(span.row - next_row, 0),
    )
    strips.extend(if span.row >= next_row { [start, end] } else { [end, start] })
    proof strip_is_packed(
      frame,
      padded,
      strips[old strips.size..],
      cells_in(spans[..n]),
      max(next_row, span.row),
    )
    next_row = span.row + 1
  }

  frame
}

const lanes = 8

// A ring is read a vector of points at a time, so its last point is repeated for this many more
// coordinates.
pub const spare_coordinates = 2 * lanes

// Like `pack` of the cells inside one ring, whose points each have an x and then a y. The frame may
// have a margin. Adds nothing if the ring has over 63 columns, or over `max_rows` rows.
pub simd fn trace_ring(ring: [i32], max_rows: Extent, edit strips: List<u8>) -> Frame? {
  require ring.size >= spare_coordinates + 2

  edges = (ring.size - spare_coordinates) / 2 - 1
  var least_x = ring[0], least_y = ring[1], most_x = ring[0], most_y = ring[1]
  for n in 0..edges.round_up(lanes) {
    (x, y) = (ring[2 * n], ring[2 * n + 1])
    (least_x, most_x) = (min(least_x, x), max(most_x, x))
    (least_y, most_y) = (min(least_y, y), max(most_y, y))
  }

  (top, left) = (first_center_from(least_y), first_center_from(least_x))
  (rows, columns) = (first_center_from(most_y) - top, first_center_from(most_x) - left)
  if rows > max_rows or columns > 63 { return none }
  if rows == 0 { return Frame {} }

  // An edge flips the bit of the first cell after it, in each row that it crosses.
  var crossings = [u64(0); max_extent + lanes]
  (first_x, first_y) = (F64(left) + 0.5, F64(top) + 0.5)
  for first in 0..edges by lanes {
    points = ring[2 * first..2 * first + 2 * lanes + 2]
    var first_rows = [i32(0); lanes], counts = [i32(0); lanes]
    var starts = [0.0; lanes], slopes = [0.0; lanes]
    for k in 0..lanes {
      // These are in cells, from the center of the frame's first one.
      (x, y) = (in_cells(points[2 * k]) - first_x, in_cells(points[2 * k + 1]) - first_y)
      (to_x, to_y) = (in_cells(points[2 * k + 2]) - first_x, in_cells(points[2 * k + 3]) - first_y)
      (from, to) =
        ((if y < to_y { y } else { to_y }).ceil(), (if y < to_y { to_y } else { y }).ceil())
      slopes[k] = (to_x - x) / (to_y - y)
      starts[k] = x + (from - y) * slopes[k] + almost_one
      first_rows[k] = i32(from.to_int(0, max_extent) else panic("it's in the frame"))
      counts[k] = i32((to - from).to_int(0, max_extent) else panic("it's in the frame"))
    }

    var crossing = masks.bitmask_x16(k => k < lanes and counts[k % lanes] > 0)
    while crossing != 0 {
      edge = crossing.trailing_zeros()
      crossing &= crossing - 1
      var done = 0
      loop {
        edit some_rows = crossings[first_rows[edge] + done..first_rows[edge] + done + lanes]

        // The lanes past the edge's end may be outside the frame, and are left out.
        for k in 0..lanes {
          column = (starts[edge] + (F64(done) + F64(k)) * slopes[edge]).to_int_clamped(0, 63)
          some_rows[k] ^= if k < counts[edge] - done { u64(1) << column } else { 0 }
        }

        done += lanes
        if done >= counts[edge] { break }
      }
    }
  }

  var at = strips.size
  strips.grow_by(2 * rows, 0)
  for crossed in crossings[..rows] {
    var rest = crossed
    (start, end) = take_two(edit rest)
    strips.store_le16(at, start | (end << 8))
    at += 2
    while rest != 0 {
      (next_start, next_end) = take_two(edit rest)
      strips.put_le16(0)
      strips.store_le16(at, next_end | (next_start << 8))
      at += 2
    }
  }

  Frame { top: u32(top), left: u32(left), rows: u8(rows), columns: u8(columns) }
}

inline fn in_cells(coordinate: i32) -> F64 { F64(coordinate) / F64(cell_units) }

// Adding this and dropping the fraction rounds a crossing up, exactly. One that isn't on a center
// is over 2^-28 of a cell from it, and the floats are off by less than 2^-40.
const almost_one = 1.0 - 1.0 / F64(1 << 30)

// Clears the two lowest bits that are set, and returns where they were, or zeros if there are none.
inline fn take_two(edit bits: u64) -> (u16, u16) {
  rest = masks.clear_first_set_bit(bits)
  found = (u16(bits.trailing_zeros() % 64), u16(rest.trailing_zeros() % 64))
  bits = masks.clear_first_set_bit(rest)
  found
}
