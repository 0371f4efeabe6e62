// The histories of the last few rows that a sweep has woven.
part proofs/window

import ./flags { lanes }
import ./footprint { Footprint, Frame, Strip, cells_before, strip_at }
import ./history { History, max_years, never_seen }
import ./plot { block_cells }
import ./shape { Cell }
import ./weave { Lookup, is_woven_from }

// Cells are copied this many at a time, whatever the size of their strip.
const step = 32

// It holds the rows `top..bottom`. Once it has `depth` of them, each new one replaces the oldest.
pub type Window {
  pub readonly top: Size,
  pub readonly bottom: Size,
  pub readonly columns: Size,
  depth: Size,
  stride: Size,
  cells: List<History>,
} where depth >= 1
  claim @top <= @bottom <= @top + @depth
  claim @columns <= @stride and @cells.size == @depth * @stride + step

// The first row that's woven into it will be `top`.
pub fn Window.new(columns: Size, depth: Size, top: Size) -> Window {
  stride = columns.round_up(lanes)  // So that each row starts a cache line.
  cells = List.filled(depth * stride + step, never_seen)
  Window { top, bottom: top, columns, depth, stride, cells }
}

pub spec fn Window.history(self, cell: Cell) -> History {
  @cells.get(cell.row % @depth * @stride + cell.column) else never_seen
}

pub fn Window.row(self, row: Size) -> [History] {
  require @top <= row < @bottom
  claim result.size == @columns
  claim every column, cell in result { cell == @history(Cell { row, column }) }

  start = row % @depth * @stride
  @cells[start..start + @columns]
}

pub fn Window.weave_next(edit self, rows: [[u8]; max_years], lookups: [Lookup; max_years]) {
  claim if succeeds {
    @bottom == old @bottom + 1 and every column in 0..@columns {
      is_woven_from(@history(Cell { row: old @bottom, column }), rows, lookups, column)
    }
  }

  // The rows that it still holds are as they were woven.
  claim @top >= old @top
  claim every row in @top..old @bottom {
    every column in 0..@columns {
      @history(Cell { row, column }) == (old self).history(Cell { row, column })
    }
  }

  @top = max(@top, @bottom + 1 - @depth)
  start = @bottom % @depth * @stride

  weave.weave_row(rows, lookups, edit @cells[start..start + @columns])
  @bottom += 1
}

// Copies a field's cells to `buffer`.
pub fn Window.gather(self, footprint: Footprint, edit buffer: List<History>) -> Size {
  require @top <= footprint.frame.top and footprint.frame.bottom() <= @bottom
  require footprint.frame.left + footprint.frame.columns <= @columns

  // It gets the woven history of each cell in the footprint, and then the padding for a Plot.
  claim result == footprint.cells().size and result + block_cells <= buffer.size
  claim every at, cell in footprint.cells() { buffer[at] == @history(cell) }
  claim every at in result..result + block_cells { buffer[at] == never_seen }

  frame = footprint.frame
  buffer.grow_to(Int(frame.rows) * Int(frame.columns) + block_cells, never_seen)
  first = frame.top % @depth * @stride + frame.left
  size = copy_strips(@cells, first, @stride, @depth * @stride, footprint, edit buffer)
  prove every at, cell in footprint.cells() { buffer[at] == @history(cell) } by {
    footprint.cells_are_in_frame(footprint.strips.size / 2)
  }

  size
}

simd fn copy_strips(
  cells: [History],
  first: Size,
  stride: Size,
  wrap: Size,
  footprint: Footprint,
  edit out: [History],
) -> Size {
  claim result == footprint.cells().size and result + block_cells <= out.size
  claim is_copied(out, footprint.cells(), cells, first, stride, wrap, footprint.frame)
  claim every at in result..result + block_cells { out[at] == never_seen }

  var size: Size = 0
  spec var done = 0
  footprint.each_strip((row, start, end) => {
    spec copied = cells_before(footprint.frame, footprint.strips, done)

    // A step may write past its strip's end, but never over the cells that were copied before.
    invariant size == copied.size
    invariant is_copied(out, copied, cells, first, stride, wrap, footprint.frame)

    prove strip_at(footprint.strips, done) == Strip { row, start, end }
    spec done += 1
    unwrapped = first + row * stride
    var from = start + if unwrapped >= wrap { unwrapped - wrap } else { unwrapped }, to = size
    size += end - start
    loop {
      spec shift = strip_start(first, row, stride, wrap) + start - copied.size

      invariant copied.size <= to <= out.size and from == to + shift
      invariant is_copied(out, copied, cells, first, stride, wrap, footprint.frame)
      invariant every at in copied.size..to { cells.get(at + shift) == out[at] }

      // The window doesn't fit in a core's own cache, and the next field is often just to the east.
      for line in 0..step / lanes { cells.prefetch(from + step + lanes * line) }
      source = cells[from..from + step]
      edit target = out[to..to + step]
      var some_cells = [never_seen; step]
      for k in 0..step { some_cells[k] = source[k] }
      for k in 0..step { target[k] = some_cells[k] }

      (from, to) = (from + step, to + step)
      if to >= size { break }
    }
  })

  edit padding = out[size..size + block_cells]
  for k in 0..block_cells { padding[k] = never_seen }
  size
}
