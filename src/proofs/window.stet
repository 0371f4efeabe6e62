// Where a window keeps each row.
part of window

spec fn strip_start(first: Int, row: Int, stride: Int, wrap: Int) -> Int {
  unwrapped = first + row * stride
  if unwrapped >= wrap { unwrapped - wrap } else { unwrapped }
}

spec fn is_copied(
  out: [History],
  copied: [Cell],
  cells: [History],
  first: Int,
  stride: Int,
  wrap: Int,
  frame: Frame,
) -> Bool {
  copied.size <= out.size and every at, cell in copied {
    cells.get(strip_start(first, cell.row - frame.top, stride, wrap) + cell.column - frame.left)
      == out[at]
  }
}

proof fn rows_are_apart(row: Int, later: Int, depth: Int, stride: Int) {
  require 0 <= row < later < row + depth, stride >= 0
  claim row % depth * stride + stride <= later % depth * stride
    or later % depth * stride + stride <= row % depth * stride

  prove row % depth != later % depth
}

proof fn row_wraps(top: Int, down: Int, left: Int, depth: Int, stride: Int) {
  require top >= 0, 0 <= down < depth, 0 <= left < stride
  claim strip_start(top % depth * stride + left, down, stride, depth * stride)
    == (top + down) % depth * stride + left

  prove (top + down) % depth
    == top % depth + down - if top % depth + down >= depth { depth } else { 0 }
}
