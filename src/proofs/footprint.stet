// Where a footprint's cells are, and how each new strip adds to them.
part of footprint

pub proof fn Footprint.cells_are_in_frame(self, count: Int) {
  require 0 <= count <= @strips.size / 2
  claim every cell in cells_before(@frame, @strips, count) {
    @frame.top <= cell.row < @frame.top + @frame.rows
      and @frame.left <= cell.column < @frame.left + @frame.columns
  }
}

pub proof fn Footprint.cells_are_in_order(self, count: Int) {
  spec (cells, last) = (cells_before(@frame, @strips, count), strip_at(@strips, count - 1))

  require 0 <= count <= @strips.size / 2

  claim shape.are_in_reading_order(cells)
  claim every cell in cells {
    (cell.row, cell.column) < (@frame.top + last.row, @frame.left + last.end)
  }

  if count > 0 { @cells_are_in_order(count - 1) }
}

// Whether the strips have just these cells, and have started every row above `next_row`.
spec fn is_packed(frame: Frame, strips: [u8], cells: [Cell], next_row: Int) -> Bool {
  strips.size % 2 == 0
    and fits(frame, strips)
    and cells_before(frame, strips, strips.size / 2) == cells
    and frame.top + rows_started(strips, strips.size / 2) == next_row
}

proof fn strip_is_packed(frame: Frame, before: [u8], strips: [u8], cells: [Cell], next_row: Int) {
  spec (a, b) = (Int(strips.get(before.size) else 0), Int(strips.get(before.size + 1) else 0))
  spec row = if a <= b { next_row } else { next_row - 1 }

  require is_packed(frame, before, cells, next_row),
    before.is_prefix_of(strips),
    strips.size == before.size + 2
  require frame.top <= row < frame.top + frame.rows, max(a, b) <= frame.columns
  require a <= b or strip_at(before, before.size / 2 - 1).end < b

  claim is_packed(
    frame,
    strips,
    cells + cells_in_row(row, frame.left + min(a, b), frame.left + max(a, b)),
    row + 1,
  )
  claim strip_at(strips, strips.size / 2 - 1).end == max(a, b)
}

proof fn empty_rows_are_packed(
  frame: Frame,
  before: [u8],
  strips: [u8],
  cells: [Cell],
  next_row: Int,
  count: Int,
) {
  require is_packed(frame, before, cells, next_row),
    frame.top <= next_row,
    next_row + count <= frame.top + frame.rows
  require count >= 0, before.is_prefix_of(strips), strips.size == before.size + 2 * count
  require every at in before.size..strips.size { strips[at] == 0 }
  decreases count
  claim is_packed(frame, strips, cells, next_row + count)

  if count > 0 {
    fewer = strips[..strips.size - 2]
    empty_rows_are_packed(frame, before, fewer, cells, next_row, count - 1)
    strip_is_packed(frame, fewer, strips, cells, next_row + count - 1)
  }
}
