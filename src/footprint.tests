import random
import ./shape { half_cell }

fn unpacked(spans: [Span]) -> List<Span>? {
  var strips = List<u8>()
  frame = try pack(spans, edit strips)
  (try Footprint.of(frame, strips)).spans()
}

type Step = Int where 0 <= it <= 3

test "any small field's spans are kept exactly" (steps: List<(Step, Step, Step)>) {
  var spans = List<Span>(), row = 1000, end = 70_000
  for (down, gap, size) in steps.first_items(30) {
    start = gap + if down == 0 { end + 1 } else { 70_000 }
    (row, end) = (row + down, start + 1 + size)
    spans.push(Span { row, start, end })
  }

  expect unpacked(spans) == spans
}

test "a small field has up to 255 rows and columns" {
  corner = Span { row: 5, start: 7, end: 8 }
  largest = [corner, Span { row: 5, start: 9, end: 262 }, Span { row: 259, start: 7, end: 262 }]
  expect unpacked(largest) == copy largest[..]
  expect unpacked([corner, Span { row: 260, start: 7, end: 8 }]) is none
  expect unpacked([corner, Span { row: 6, start: 9, end: 263 }]) is none
}

test "strips that don't fit their frame are refused" {
  frame = Frame { rows: 2, columns: 9 }
  expect Footprint.of(frame, [0, 3, 9, 4, 0, 0]) is not none
  strips: List<u8> = each([0, 10], [3, 0], [0, 3, 9, 3], [0, 1, 0, 1, 0, 1])
  expect Footprint.of(frame, strips) is none
}

// Corners are on or beside half cells, so that edges often pass through centers, or just miss them.
fn any_coordinate(edit rng: random.Rng, first: Int, cells: Int) -> Int {
  nudge = [0, 0, 0, 1, -1, rng.below(512)][rng.below(6)]
  first * cell_units + half_cell * rng.below(2 * cells) + nudge
}

fn traced(ring: shape.Ring, max_rows: Extent = max_extent) -> List<Span>? {
  var strips = List<u8>()
  padded = ring + List.filled(spare_coordinates / 2, ring[0])
  frame =
    try trace_ring(padded.flat_map(point => [i32(point.x), i32(point.y)]), max_rows, edit strips)
  spans = (Footprint.of(frame, strips) else panic("the strips fit")).spans()
  expect spans.all(span => span.row < frame.bottom() and span.end <= frame.left + frame.columns)
  spans
}

test "any ring has the plain version's cells" (seed: u64) {
  var rng = random.new(seed)
  (first, rows, columns) =
    ([0, 999_700][rng.below(2)], [1, 9, 255][rng.below(3)], 1 + rng.below(63))
  points = List.filled_by(3 + rng.below(6), _ => shape.Point {
    x: any_coordinate(edit rng, first, columns),
    y: any_coordinate(edit rng, first, rows),
  })

  ring = points + points.first_items(1)
  expect traced(ring) == shape.spans_inside([[ring]])
}

fn triangle(x: Int, y: Int, right: Int, bottom: Int) -> shape.Ring {
  [(x, y), (right, y), (right, bottom), (x, y)].map(((x_at, y_at)) => shape.Point {
    x: x_at,
    y: y_at,
  })
}

test "the longest and flattest edges are exact" {
  ring = each(
    triangle(-511, -511, 63 * 1024 + 512, 255 * 1024 + 512),
    triangle(512, 511, 513, 255 * 1024 + 512),
    triangle(513, 511, 512, 255 * 1024 + 512) + triangle(513, 511, 9000, 511),
    triangle(512, 254 * 1024 + 511, 63 * 1024 + 512, 254 * 1024 + 514)
      + triangle(512, 0, 512, 0)
      + [shape.Point { x: 512, y: 254 * 1024 + 511 }],
  )

  expect traced(ring) == shape.spans_inside([[ring]])
}

test "a ring that's too wide or too tall isn't traced" {
  expect traced(triangle(0, 0, 64 * 1024, 1024)) is none
  expect traced(triangle(0, 0, 1024, 9 * 1024), 8) is none
}

test "a nearly flat edge that passes through a center is exact" (seed: u64) {
  var rng = random.new(seed)
  (x, y) = (31 * 1024 + 512, (200 + rng.below(54)) * 1024 + 512)
  (run, rise, before, after) = (rng.below(8000), 1 + rng.below(7), rng.below(4), 1 + rng.below(3))
  ring = [
    (0, 0),
    (x - before * run, y - before * rise),
    (x + after * run, y + after * rise),
    (0, 0),
  ].map(((x_at, y_at)) => shape.Point { x: x_at, y: y_at })
  expect traced(ring) == shape.spans_inside([[ring]])
}
