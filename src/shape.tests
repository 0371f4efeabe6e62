// Corners fall on half cells, so that edges often pass exactly through centers.
type Halves = Int where 0 <= it <= 16
type Nudge = Int where -1 <= it <= 1
data Corner { x: Halves, y: Halves, nudge: Nudge = 0 }

fn ring_of(corners: [Corner]) -> Ring {
  points = corners.map(c => Point { x: c.x * 512 + c.nudge, y: c.y * 512 - c.nudge })
  points + points.first_items(1)
}

fn square(from: Halves, to: Halves) -> Ring {
  ring_of([(from, from), (to, from), (to, to), (from, to)].map(((x, y)) => Corner { x, y }))
}

fn cells_of(spans: [Span]) -> List<(Int, Int)> {
  spans.flat_map(
    span => List.filled_by(span.end - span.start, i => (Int(span.row), span.start + i))
  )
}

// The plain version counts the edges on the left of one cell's center, with no division.
fn plain_encloses(ring: Ring, row: Int, column: Int) -> Bool {
  (x, y) = (column * 1024 + 512, row * 1024 + 512)
  var edges = 0
  for i in 1..ring.size {
    (a, b) = (ring[i - 1], ring[i])
    side = (x - a.x) * (b.y - a.y) - (b.x - a.x) * (y - a.y)
    if (a.y <= y < b.y and side >= 0) or (b.y <= y < a.y and side <= 0) { edges += 1 }
  }

  edges % 2 == 1
}

fn plain_is_inside(polygon: Polygon, row: Int, column: Int) -> Bool {
  [outer, ..] = polygon[..] else return false
  plain_encloses(outer, row, column) and not polygon[1..].any(h => plain_encloses(h, row, column))
}

test "any polygons have the plain version's cells, once each" (corners: List<List<List<Corner>>>) {
  polygons = corners.map(rings => rings.map(ring => ring_of(ring)))
  expected = List
    .filled_by(81, i => (i / 9, i % 9))
    .filter(((row, column)) => polygons.any(polygon => plain_is_inside(polygon, row, column)))
  spans = spans_inside(polygons)
  expect cells_of(spans) == expected
  for i in 1..spans.size {
    expect spans[i - 1].row < spans[i].row or spans[i - 1].end < spans[i].start
  }
}

test "one more hole never adds a cell, wherever it's drawn" (
  outer: List<Corner>,
  holes: List<List<Corner>>,
) {
  var polygon: Polygon = [each(ring_of(outer), square(2, 14))]
  for hole in holes {
    before = cells_of(spans_inside([polygon]))
    polygon.push(ring_of(hole))
    expect cells_of(spans_inside([polygon])).all(cell => before.has(cell))
  }
}

test "four fields that meet at any point share out a square exactly" (middle: Corner) {
  if middle.x is 0 | 16 or middle.y is 0 | 16 { return }
  corners = [(0, 0), (16, 0), (16, 16), (0, 16), (0, 0)].map(((x, y)) => Corner { x, y })
  var cells = List<(Int, Int)>()
  for i in 0..4 {
    cells += cells_of(spans_inside([[ring_of([corners[i], corners[i + 1], middle])]]))
  }

  expect cells.sorted() == List.filled_by(64, i => (i / 8, i % 8))
}

test "a hole is left out" {
  expect cells_of(spans_inside([[square(0, 6), square(2, 4)]]))
    == [(0, 0), (0, 1), (0, 2), (1, 0), (1, 2), (2, 0), (2, 1), (2, 2)]
}

test "a center on the top left edges is inside, and one on the bottom right is outside" {
  expect spans_inside([[square(1, 3)]]) == [Span { row: 0, start: 0, end: 1 }]
}

test "the widest boundary doesn't overflow" {
  far = max_side * 1024 + 511
  ring = [(-511, far - 1024), (far, far - 1024), (far, far), (-511, far), (-511, far - 1024)]
  expect spans_inside([[ring.map(((x, y)) => Point { x, y })]])
    == [Span { row: max_side - 1, start: 0, end: max_side }]
}
