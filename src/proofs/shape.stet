// Why pairing off the sorted crossings gives the cells that have an odd number of edges on their
// left.
part of shape

spec fn holds(span: Span, cell: Cell) -> Bool {
  span.row == cell.row and span.start <= cell.column < span.end
}

spec fn covers(spans: [Span], cell: Cell) -> Bool {
  any span in spans { holds(span, cell) }
}

proof fn cells_are_covered(spans: [Span]) {
  require are_in_order(spans)
  claim every cell: Cell { cells_in(spans).has(cell) == covers(spans, cell) }
  claim are_in_reading_order(cells_in(spans))
  claim every cell in cells_in(spans) {
    spans.last() is some(last) and (cell.row, cell.column) < (Int(last.row), Int(last.end))
  }

  if spans.last() is some(last) {
    rest = spans[..spans.size - 1]
    row = cells_in_row(last.row, last.start, last.end)
    cells_are_covered(rest)
    prove every cell: Cell { row.has(cell) == holds(last, cell) } by {
      if holds(last, cell) { prove row[cell.column - last.start] == cell }
    }
  }
}

// Whether all of the spans' cells come before this one, in reading order.
spec fn are_passed(spans: [Span], row: Int, column: Int) -> Bool {
  every span in spans { (Int(span.row), Int(span.end)) <= (row, column) }
}

// This allows the column before the first, whose crossings are those of the rows above.
spec fn is_near_map(cell: Cell) -> Bool {
  0 <= cell.row <= max_side and -1 <= cell.column <= max_side
}

spec fn key_of(cell: Cell) -> Int { cell.row * row_stride + cell.column }

spec fn crossed(crossings: [Int], cell: Cell) -> Int {
  crossings.count(crossing => crossing <= key_of(cell))
}

spec fn are_on_map(crossings: [Int]) -> Bool {
  every crossing in crossings { 0 <= crossing < max_side * row_stride }
}

// How many rows have their centers above both a point and a cell.
spec fn rows_above(point: Point, cell: Cell) -> Int {
  min(Int(first_center_from(point.y)), cell.row)
}

proof fn quotient_is_exact(n: Int, d: Int, limit: Int) {
  require d > 0
  claim (n.ceil_div(d) <= limit) == (n <= limit * d)
}

spec fn are_crossings_of(crossings: [Int], ring: Ring) -> Bool {
  are_on_map(crossings)
    and (every j in 0..crossings.size {
      every i in 0..j { crossings[i] <= crossings[j] }
    })
    and every cell: Cell {
      if is_near_map(cell) { (crossed(crossings, cell) % 2 == 1) == encloses(ring, cell) }
    }
}

proof fn sorting_keeps_crossings(unsorted: [Int], crossings: [Int], ring: Ring) {
  require is_permutation(unsorted, crossings), are_on_map(unsorted)
  require every j in 0..crossings.size {
    every i in 0..j { crossings[i] <= crossings[j] }
  }

  require every cell: Cell {
    if is_near_map(cell) {
      (crossed(unsorted, cell) + edges_left_of(ring, cell)) % 2 == 0
    }
  }

  claim are_crossings_of(crossings, ring)
}

proof fn crossed_come_first(crossings: [Int], cell: Cell) {
  require every j in 0..crossings.size {
    every i in 0..j { crossings[i] <= crossings[j] }
  }

  claim every at, crossing in crossings {
    (crossing <= key_of(cell)) == (at < crossed(crossings, cell))
  }

  if crossings.size > 0 { crossed_come_first(crossings[..crossings.size - 1], cell) }
}

proof fn rows_start_outside(crossings: [Int], ring: Ring, row: Int) {
  spec start = Cell { row, column: -1 }

  require are_crossings_of(crossings, ring), 0 <= row <= max_side

  claim crossed(crossings, start) % 2 == 0
}

proof fn pair_is_in_one_row(crossings: [Int], ring: Ring, pair: Int) {
  require are_crossings_of(crossings, ring), 0 <= pair < crossings.size / 2
  claim crossings[2 * pair] / row_stride == crossings[2 * pair + 1] / row_stride

  row = crossings[2 * pair + 1] / row_stride
  crossed_come_first(crossings, Cell { row, column: -1 })
}

spec fn is_between_pair(crossings: [Int], pairs: Int, cell: Cell) -> Bool {
  any pair in 0..min(pairs, crossings.size / 2) {
    crossings[2 * pair] <= key_of(cell) < crossings[2 * pair + 1]
  }
}

proof fn pairs_hold_inside(crossings: [Int], ring: Ring, cell: Cell) {
  require are_crossings_of(crossings, ring), is_on_map(cell)
  claim is_between_pair(crossings, crossings.size / 2, cell) == encloses(ring, cell)

  rows_start_outside(crossings, ring, max_side)
  crossed_come_first(crossings, cell)
  count = crossed(crossings, cell)
  if count % 2 == 1 {
    prove crossings[2 * (count / 2)] <= key_of(cell) < crossings[2 * (count / 2) + 1]
  }
}
