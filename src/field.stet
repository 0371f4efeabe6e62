// The fields and their boundaries, from fields.csv. A boundary is in well-known text (WKT).
import csv
import scan
import ./grid { Grid }
import ./shape { Point, Polygon, Position, Ring, cell_units, half_cell }
import ./sheet { Mistake }

// All of the field's cells are in the rows `top..bottom`.
pub data Field { name: Text, polygons: List<Polygon>, top: Position, bottom: Position }

data FieldRow is csv.Csv { field: Text, boundary: Text }

const letters = ascii_set_where(c => c.is_letter())
const number_chars = ascii_set("0123456789+-.eE")

pub fn parse_fields(text: Str, layout: Grid) -> List<Field> {
  var fields = List<Field>(), names = Set<Text>()
  sheet.each_record<FieldRow>(text, row => {
    if row.field.is_empty() { fail Mistake { message: "a field needs a name" } }
    if not names.add(row.field) { fail Mistake { message: "{row.field} is listed twice" } }
    polygons = parse_boundary(row.boundary, layout) catch e {
      fail Mistake { message: "the boundary of {row.field}: {e.message}" }
    }

    fields.push(Field.new(row.field, polygons))
  })

  fields
}

pub fn Field.new(name: Str, take polygons: List<Polygon>) -> Field {
  var top: Position = grid.max_side, bottom: Position = 0
  for polygon in polygons {
    for ring in polygon {
      for point in ring {
        row = shape.first_center_from(point.y)
        (top, bottom) = (min(top, row), max(bottom, row))
      }
    }
  }

  Field { name, polygons, top, bottom }
}

pub fn parse_boundary(text: Str, layout: Grid) -> List<Polygon> {
  var scanner = scan.new(text)
  polygons: List<Polygon> = match scanner.eat_word(letters).upper_ascii() {
    "POLYGON" => [parse_polygon(edit scanner, layout)]
    "MULTIPOLYGON" => parse_list(edit scanner, (edit inner) => parse_polygon(edit inner, layout))
    else => fail scanner.error("expected POLYGON or MULTIPOLYGON")
  }

  scanner.expect_end()
  polygons
}

// Reads one or more items, between parentheses and separated by commas.
fn parse_list<T: Owned>(
  edit scanner: scan.Scanner,
  parse_item: fn(edit scan.Scanner) -> T fails scan.ParseError,
) -> List<T> {
  scanner.expect_token("(")
  var items: List<T> = [parse_item(edit scanner)]
  while scanner.eat_token(",") { items.push(parse_item(edit scanner)) }
  scanner.expect_token(")")
  items
}

fn parse_polygon(edit scanner: scan.Scanner, layout: Grid) -> Polygon {
  parse_list(edit scanner, (edit inner) => parse_ring(edit inner, layout))
}

fn parse_ring(edit scanner: scan.Scanner, layout: Grid) -> Ring {
  ring = parse_list(edit scanner, (edit inner) => parse_point(edit inner, layout))
  if ring.size < 4 or ring.first() != ring.last() {
    fail scanner.error("a ring needs at least 4 points, and has to end where it starts")
  }

  ring
}

fn parse_point(edit scanner: scan.Scanner, layout: Grid) -> Point {
  x = parse_number(edit scanner)
  y = parse_number(edit scanner)
  on_map(x, y, layout) else fail scanner.error("the point {x} {y} is off the map")
}

fn parse_number(edit scanner: scan.Scanner) -> F64 {
  scanner.eat_word(number_chars).to_float() else fail scanner.error("expected a number")
}

// A point may hang over the map's edge, but not as far as the center of a cell that isn't mapped.
// Otherwise a field could be judged on just a part of its cells.
fn on_map(x: F64, y: F64, layout: Grid) -> Point? {
  Point {
    x: try coordinate((x - layout.left) / layout.cell_size, layout.columns),
    y: try coordinate((layout.top - y) / layout.cell_size, layout.rows),
  }
}

fn coordinate(cells: F64, side: Position) -> shape.Coordinate? {
  (cells * F64(cell_units)).round().to_int(1 - half_cell, side * cell_units + half_cell - 1)
}
