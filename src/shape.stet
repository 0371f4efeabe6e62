// Finds the cells inside a boundary. The arithmetic is exact, so neighbors that share an edge never
// both get a cell, and never both miss one.
import ./grid { max_side }

// Points are measured in 1,024ths of a cell, right and down from the map's top left corner.
pub const cell_units = 1024
pub const half_cell = cell_units / 2

pub type Coordinate = Int where -half_cell < it < max_side * cell_units + half_cell
pub data Point { x: Coordinate, y: Coordinate }

// A ring ends at the point where it starts. A polygon is an outer ring and any holes.
pub type Ring = List<Point>
pub type Polygon = List<Ring>

// The number of a row or a column, or the one after the last.
pub type Position = Int where 0 <= it <= max_side

// The cells of one row in the columns `start..end`.
pub data Span { row: Position, start: Position, end: Position } where start < end

// Where a cell is on the map.
pub spec data Cell { row: Int, column: Int }

pub spec fn cells_in_row(row: Int, start: Int, end: Int) -> [Cell] {
  claim result.size == max(end - start, 0)
  claim every at, cell in result { cell == Cell { row, column: start + at } }

  range_list(start, end).map(column => Cell { row, column })
}

pub spec fn cells_in(spans: [Span]) -> [Cell] {
  last = spans.last() else return []
  cells_in(spans[..spans.size - 1]) + cells_in_row(last.row, last.start, last.end)
}

pub spec fn are_in_reading_order(cells: [Cell]) -> Bool {
  every j in 0..cells.size {
    every i in 0..j {
      (cells[i].row, cells[i].column) < (cells[j].row, cells[j].column)
    }
  }
}

// Whether the spans are in reading order, and no two of them touch.
pub spec fn are_in_order(spans: [Span]) -> Bool {
  every i in 1..spans.size {
    (spans[i - 1].row, spans[i - 1].end) < (spans[i].row, spans[i].start)
  }
}

// The first row or column whose center is at or after a coordinate.
pub fn first_center_from(at: Coordinate) -> Position { (at + half_cell - 1) / cell_units }

// Returns the cells whose centers are inside any of the polygons, in reading order. No two of the
// spans touch. A center that's exactly on an edge belongs to the area on its right, or below it.
pub fn spans_inside(polygons: [Polygon]) -> List<Span> {
  var spans = List<Span>()
  for polygon in polygons { add_spans(polygon, edit spans) }
  if polygons.size > 1 { spans.sort_by(span => (span.row, span.start)) }

  var joined = List<Span>()
  for span in spans {
    if edit joined.last() is some(last) and last.row == span.row and span.start <= last.end {
      last.end = max(last.end, span.end)
    } else {
      joined.push(span)
    }
  }

  joined
}

fn add_spans(polygon: Polygon, edit spans: List<Span>) {
  // A crossing is the first cell after an edge. It's packed into one number, to sort quickly.
  var crossings = List<Int>()
  for ring in polygon {
    for i in 1..ring.size { add_crossings(ring[i - 1], ring[i], edit crossings) }
  }

  // A closed ring crosses each row an even number of times, going in and then out.
  crossings.sort()
  for i in 0..crossings.size / 2 {
    (enter, leave) = (crossings[2 * i], crossings[2 * i + 1])
    if enter < leave {
      spans.push(Span {
        row: enter / row_stride,
        start: enter % row_stride,
        end: leave % row_stride,
      })
    }
  }
}

const row_stride = max_side + 1

fn add_crossings(from: Point, to: Point, edit crossings: List<Int>) {
  (upper, lower) = if from.y <= to.y { (from, to) } else { (to, from) }
  for row in first_center_from(upper.y)..first_center_from(lower.y) {
    down = row * cell_units + half_cell - upper.y
    x = upper.x + (down * (lower.x - upper.x)).ceil_div(lower.y - upper.y)
    crossings.push(row * row_stride + first_center_from(x))
  }
}
