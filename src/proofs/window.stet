// Where a window keeps each row.
part of window

spec fn strip_start(first: Int, row: Int, stride: Int, wrap: Int) -> Int {
  unwrapped = first + row * stride
  if unwrapped >= wrap { unwrapped - wrap } else { unwrapped }
}

spec fn is_copied(
  out: [History],
  copied: [Cell],
  cells: [History],
  first: Int,
  stride: Int,
  wrap: Int,
  frame: Frame,
) -> Bool {
  copied.size <= out.size and every at, cell in copied {
    cells.get(strip_start(first, cell.row - frame.top, stride, wrap) + cell.column - frame.left)
      == out[at]
  }
}
