// The histories of the last few rows that a sweep has woven.
import ./flags { lanes }
import ./footprint { Footprint }
import ./history { History, never_seen }
import ./plot { block_cells }

// Cells are copied this many at a time, whatever the size of their strip.
const step = 32

pub type Window {
  pub readonly depth: Size,  // How many rows it holds. Each new one replaces the oldest.
  columns: Size,
  stride: Size,
  cells: List<History>,
} where depth >= 1

pub fn Window.new(columns: Size, depth: Size) -> Window {
  stride = columns.round_up(lanes)  // So that each row starts a cache line.
  Window { depth, columns, stride, cells: List.filled(depth * stride + step, never_seen) }
}

pub fn Window.row(self, row: Size) -> [History] {
  start = row % @depth * @stride
  @cells[start..start + @columns]
}

pub fn Window.row_to_edit(edit self, row: Size) -> edit [History] {
  start = row % @depth * @stride
  @cells[start..start + @columns]
}

// Copies a field's cells to `buffer`. All of its rows have to be in the window.
pub fn Window.gather(self, footprint: Footprint, edit buffer: List<History>) -> Size {
  buffer.grow_to(Int(footprint.frame.rows) * Int(footprint.frame.columns) + block_cells, never_seen)
  first = footprint.frame.top % @depth * @stride + footprint.frame.left
  copy_strips(@cells, first, @stride, @depth * @stride, footprint, edit buffer)
}

simd fn copy_strips(
  cells: [History],
  first: Size,
  stride: Size,
  wrap: Size,
  footprint: Footprint,
  edit out: [History],
) -> Size {
  var size: Size = 0
  footprint.each_strip((row, start, end) => {
    unwrapped = first + row * stride
    var from = start + if unwrapped >= wrap { unwrapped - wrap } else { unwrapped }, to = size
    size += end - start
    loop {
      // The window doesn't fit in a core's own cache, and the next field is often just to the east.
      for line in 0..step / lanes { cells.prefetch(from + step + lanes * line) }
      source = cells[from..from + step]
      edit target = out[to..to + step]
      var some_cells = [never_seen; step]
      for k in 0..step { some_cells[k] = source[k] }
      for k in 0..step { target[k] = some_cells[k] }

      (from, to) = (from + step, to + step)
      if to >= size { break }
    }
  })

  edit padding = out[size..size + block_cells]
  for k in 0..block_cells { padding[k] = never_seen }
  size
}
