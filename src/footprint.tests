fn unpacked(spans: [Span]) -> List<Span>? {
  var strips = List<u8>()
  frame = try pack(spans, edit strips)
  Footprint { frame, strips }.spans()
}

type Step = Int where 0 <= it <= 3

test "any small field's spans are kept exactly" (steps: List<(Step, Step, Step)>) {
  var spans = List<Span>(), row = 1000, end = 70_000
  for (down, gap, size) in steps.first_items(30) {
    start = gap + if down == 0 { end + 1 } else { 70_000 }
    (row, end) = (row + down, start + 1 + size)
    spans.push(Span { row, start, end })
  }

  expect unpacked(spans) == spans
}

test "a small field has up to 255 rows and columns" {
  corner = Span { row: 5, start: 7, end: 8 }
  largest = [corner, Span { row: 5, start: 9, end: 262 }, Span { row: 259, start: 7, end: 262 }]
  expect unpacked(largest) == copy largest[..]
  expect unpacked([corner, Span { row: 260, start: 7, end: 8 }]) is none
  expect unpacked([corner, Span { row: 6, start: 9, end: 263 }]) is none
}
