import ./shape { Span }

// 10 by 10 cells of 30 m, so x runs from 1000 to 1300, and y from 4700 to 5000.
const small_grid = Grid { columns: 10, rows: 10, left: 1000.0, top: 5000.0, cell_size: 30.0 }

fn field_with(boundary: Str) -> Field {
  parse_fields("field,boundary\na,\"{boundary}\"\n", small_grid)[0]
}

fn mistake_in(rows: Str) -> Text {
  _ = parse_fields("field,boundary\n{rows}", small_grid) catch e { return e.message }
  "accepted"
}

test "a boundary is placed on the grid, with north at the top" {
  found = field_with("POLYGON ((1030 4940, 1120.0 4940, 1.12e3 4880, 1030 4880, 1030 4940))")
  expect (found.top, found.bottom) == (2, 4)
  expect shape.spans_inside(found.polygons)
    == [Span { row: 2, start: 1, end: 4 }, Span { row: 3, start: 1, end: 4 }]
}

test "a field may have several pieces, and holes" {
  found = field_with(
    "MultiPolygon(((1000 4730,1090 4730,1090 4700,1000 4700,1000 4730),"
      + "(1035 4725,1055 4725,1045 4705,1035 4725)),"
      + "((1270 5000,1300 5000,1300 4970,1270 4970,1270 5000)))"
  )
  expect (found.top, found.bottom) == (0, 10)
  expect shape.spans_inside(found.polygons).map(span => (Int(span.row), span.start, span.end))
    == [(0, 9, 10), (9, 0, 1), (9, 2, 3)]
}

test "a boundary may hang over the map by less than half a cell" {
  found = field_with("POLYGON ((986 5014, 1314 5014, 1314 4686, 986 4686, 986 5014))")
  expect shape.spans_inside(found.polygons)
    == List.filled_by(10, row => Span { row, start: 0, end: 10 })

  point = each("985 4900", "1315 4900", "1100 5015", "1100 4685")
  expect mistake_in("a,POLYGON (({point}))")
    == "the boundary of a: the point {point} is off the map, on line 2"
}

test "mistakes in a boundary" {
  open_ring = "a ring needs at least 4 points, and has to end where it starts"
  (boundary, message) = each(
    ("POINT (1000 5000)", "expected POLYGON or MULTIPOLYGON"),
    ("POLYGON ((1000 north))", "expected a number"),
    ("POLYGON ((1000 5000, 1030 5000, 1000 5000))", open_ring),
    ("POLYGON ((1000 5000, 1030 5000, 1030 4970, 1000 4970))", open_ring),
  )
  expect mistake_in("a,\"{boundary}\"") == "the boundary of a: {message}, on line 2"
  expect field_with(
    each("POLYGON EMPTY", "POLYGON ((1e999 5000))", "POLYGON ((1000 5000 7))")
  ) fails Mistake { .. }
}

test "each field needs a name of its own" {
  boundary = `"POLYGON ((1000 5000, 1030 5000, 1030 4970, 1000 5000))"`
  expect mistake_in(",{boundary}") == "a field needs a name, on line 2"
  expect mistake_in("a,{boundary}\na,{boundary}") == "a is listed twice, on line 3"
}
