// Finds the cells inside a boundary. The arithmetic is exact, so neighbors that share an edge never
// both get a cell, and never both miss one.
part proofs/shape

import ./grid { max_side }

// Points are measured in 1,024ths of a cell, right and down from the map's top left corner.
pub const cell_units = 1024
pub const half_cell = cell_units / 2

pub type Coordinate = Int where -half_cell < it < max_side * cell_units + half_cell
pub data Point { x: Coordinate, y: Coordinate }

// A ring ends at the point where it starts. A polygon is an outer ring and any holes.
pub type Ring = List<Point> where it.first() == it.last()
pub type Polygon = List<Ring>

// The number of a row or a column, or the one after the last.
pub type Position = Int where 0 <= it <= max_side

// The cells of one row in the columns `start..end`.
pub data Span { row: Position, start: Position, end: Position } where row < max_side and start < end

// Where a cell is on the map.
pub spec data Cell { row: Int, column: Int }

pub spec fn cells_in_row(row: Int, start: Int, end: Int) -> [Cell] {
  claim result.size == max(end - start, 0)
  claim every at, cell in result { cell == Cell { row, column: start + at } }

  range_list(start, end).map(column => Cell { row, column })
}

pub spec fn cells_in(spans: [Span]) -> [Cell] {
  last = spans.last() else return []
  cells_in(spans[..spans.size - 1]) + cells_in_row(last.row, last.start, last.end)
}

pub spec fn are_in_reading_order(cells: [Cell]) -> Bool {
  every j in 0..cells.size {
    every i in 0..j {
      (cells[i].row, cells[i].column) < (cells[j].row, cells[j].column)
    }
  }
}

// Whether the spans are in reading order, and no two of them touch.
pub spec fn are_in_order(spans: [Span]) -> Bool {
  every i in 1..spans.size {
    (spans[i - 1].row, spans[i - 1].end) < (spans[i].row, spans[i].start)
  }
}

// The first row or column whose center is at or after a coordinate.
pub fn first_center_from(at: Coordinate) -> Position { (at + half_cell - 1) / cell_units }

// Whether an edge passes through a cell's center, or on its left. An edge has its upper end, and
// not its lower one.
spec fn is_left_of(from: Point, to: Point, cell: Cell) -> Bool {
  (x, y) = (cell.column * cell_units + half_cell, cell.row * cell_units + half_cell)
  (upper, lower) = if from.y <= to.y { (from, to) } else { (to, from) }
  upper.y <= y < lower.y
    and (y - upper.y) * (lower.x - upper.x) <= (x - upper.x) * (lower.y - upper.y)
}

spec fn edges_left_of(points: [Point], cell: Cell) -> Int {
  last = points.size - 1
  if last < 1 { return 0 }
  edges_left_of(points[..last], cell) + Int(is_left_of(points[last - 1], points[last], cell))
}

spec fn encloses(ring: Ring, cell: Cell) -> Bool { edges_left_of(ring, cell) % 2 == 1 }

// A polygon has the cells that are inside its first ring, and inside none of its holes.
pub spec fn is_inside(polygon: Polygon, cell: Cell) -> Bool {
  polygon.size > 0
    and encloses(polygon[0], cell)
    and every hole in polygon[1..] { not encloses(hole, cell) }
}

pub spec fn is_on_map(cell: Cell) -> Bool {
  0 <= cell.row <= max_side and 0 <= cell.column <= max_side
}

// Returns the cells whose centers are inside any of the polygons, in reading order. No two of the
// spans touch. A center that's exactly on an edge belongs to the area on its right, or below it.
pub fn spans_inside(polygons: [Polygon]) -> List<Span> {
  claim every cell: Cell {
    cells_in(result).has(cell)
      == (is_on_map(cell) and any polygon in polygons { is_inside(polygon, cell) })
  }

  claim are_in_order(result) and are_in_reading_order(cells_in(result))

  // A hole never adds a cell.
  claim every cell in cells_in(result) {
    any polygon in polygons { polygon.size > 0 and encloses(polygon[0], cell) }
  }

  var spans = List<Span>()
  for n, polygon in polygons {
    invariant every cell: Cell {
      covers(spans, cell)
        == (is_on_map(cell) and any done in polygons[..n] { is_inside(done, cell) })
    }

    if polygon.size == 1 {
      add_spans(polygon[0], edit spans)
    } else if polygon.size > 1 {
      add_difference(enclosed_by(polygon[..1]), enclosed_by(polygon[1..]), edit spans)
    }
  }

  joined = union_of(spans)
  proof cells_are_covered(joined)
  joined
}

// The cells that any of the rings encloses.
fn enclosed_by(rings: [Ring]) -> List<Span> {
  claim are_in_order(result)
  claim every cell: Cell {
    covers(result, cell) == (is_on_map(cell) and any ring in rings { encloses(ring, cell) })
  }

  var spans = List<Span>()
  for n, ring in rings {
    invariant every cell: Cell {
      covers(spans, cell) == (is_on_map(cell) and any done in rings[..n] { encloses(done, cell) })
    }

    add_spans(ring, edit spans)
  }

  union_of(spans)
}

// Sorts the spans, and joins those that touch or overlap.
fn union_of(take unsorted: List<Span>) -> List<Span> {
  claim are_in_order(result)
  claim every cell: Cell { covers(result, cell) == covers(old unsorted, cell) }

  var spans = unsorted
  spans.sort_by(span => (span.row, span.start))

  var joined = List<Span>()
  for n, span in spans {
    invariant are_in_order(joined)
      and every cell: Cell { covers(joined, cell) == covers(spans[..n], cell) }
    invariant if joined.last() is some(last) {
      n > 0 and (last.row, last.start) <= (spans[n - 1].row, spans[n - 1].start)
    }

    if edit joined.last() is some(last) and last.row == span.row and span.start <= last.end {
      last.end = max(last.end, span.end)
    } else {
      joined.push(span)
    }
  }

  joined
}

// Adds the cells that are in `whole` and not in `holes`.
fn add_difference(whole: [Span], holes: [Span], edit spans: List<Span>) {
  proved require are_in_order(whole) and are_in_order(holes)
  claim every cell: Cell {
    covers(spans, cell)
      == (covers(old spans, cell) or (covers(whole, cell) and not covers(holes, cell)))
  }

  var next: Size = 0  // The holes before this one have been passed.
  for n, span in whole {
    invariant n == whole.size or are_passed(holes[..next], whole[n].row, whole[n].start)

    // What's outside the holes has been added, for the spans so far.
    invariant every cell: Cell {
      covers(spans, cell)
        == (covers(old spans, cell) or (covers(whole[..n], cell) and not covers(holes, cell)))
    }

    spec before = spans
    Span { row, start, end } = span
    var from = start
    while from < end {
      invariant every cell: Cell {
        is_done = holds(span, cell) and cell.column < from
        covers(spans, cell) == (covers(before, cell) or (is_done and not covers(holes, cell)))
      }

      while holes.get(next) is some(hole) and (hole.row, hole.end) <= (row, from) {
        invariant next <= holes.size and are_passed(holes[..next], row, from)

        next += 1
      }

      // The cells are clear as far as `to`, and then in a hole as far as `after`.
      (to, after) = if holes.get(next) is some(hole) and hole.row == row {
        (min(hole.start, end), min(hole.end, end))
      } else {
        (end, end)
      }

      if from < to { spans.push(Span { row, start: from, end: to }) }
      from = after
    }
  }
}

fn add_spans(ring: Ring, edit spans: List<Span>) {
  claim every cell: Cell {
    covers(spans, cell) == (covers(old spans, cell) or (is_on_map(cell) and encloses(ring, cell)))
  }

  // A crossing is the first cell after an edge. It's packed into one number, to sort quickly.
  var crossings = List<Int>()
  for i in 1..ring.size {
    invariant are_on_map(crossings) and every cell: Cell {
      if is_near_map(cell) and ring.size > 0 {
        (
          crossed(crossings, cell) + edges_left_of(ring[..i], cell) + rows_above(ring[0], cell)
            + rows_above(ring[i - 1], cell)
        ) % 2 == 0
      }
    }

    invariant ring.size > 0 or crossings.is_empty()

    add_crossings(ring[i - 1], ring[i], edit crossings)
  }

  // A closed ring crosses each row an even number of times, going in and then out.
  spec unsorted = crossings
  crossings.sort()
  prove are_crossings_of(crossings, ring) by { sorting_keeps_crossings(unsorted, crossings, ring) }

  for i in 0..crossings.size / 2 {
    invariant every cell: Cell {
      covers(spans, cell)
        == (covers(old spans, cell) or (is_on_map(cell) and is_between_pair(crossings, i, cell)))
    }

    (enter, leave) = (crossings[2 * i], crossings[2 * i + 1])
    proof pair_is_in_one_row(crossings, ring, i)
    if enter < leave {
      spans.push(Span {
        row: enter / row_stride,
        start: enter % row_stride,
        end: leave % row_stride,
      })
    }
  }

  prove every cell: Cell {
    if is_on_map(cell) {
      is_between_pair(crossings, crossings.size / 2, cell) == encloses(ring, cell)
    }
  } by {
    pairs_hold_inside(crossings, ring, cell)
  }
}

const row_stride = max_side + 1

fn add_crossings(from: Point, to: Point, edit crossings: List<Int>) {
  claim if are_on_map(old crossings) { are_on_map(crossings) }
  claim every cell: Cell {
    if is_near_map(cell) {
      crossed(crossings, cell)
        == crossed(old crossings, cell)
          + Int(is_left_of(from, to, cell))
          + (rows_above(from, cell) - rows_above(to, cell)).abs()
    }
  }

  (upper, lower) = if from.y <= to.y { (from, to) } else { (to, from) }
  for row in first_center_from(upper.y)..first_center_from(lower.y) {
    invariant every cell: Cell {
      if is_near_map(cell) {
        crossed(crossings, cell)
          == crossed(old crossings, cell)
            + Int(cell.row < row and is_left_of(from, to, cell))
            + min(row, cell.row)
            - rows_above(upper, cell)
      }
    }

    down = row * cell_units + half_cell - upper.y
    x = upper.x + (down * (lower.x - upper.x)).ceil_div(lower.y - upper.y)
    crossings.push(row * row_stride + first_center_from(x))
    prove every cell: Cell {
      if cell.row == row {
        is_left_of(from, to, cell) == (x <= cell.column * cell_units + half_cell)
      }
    } by {
      quotient_is_exact(
        down * (lower.x - upper.x),
        lower.y - upper.y,
        cell.column * cell_units + half_cell - upper.x,
      )
    }
  }
}
