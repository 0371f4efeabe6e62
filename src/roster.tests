import random
import system { FakeDisk }
import ./shape { Span }

with Fs, Disk, FileInfo, FileControl = FakeDisk.new()

const wide_grid = Grid { columns: 400, rows: 400, left: -300.0, top: 9000.0, cell_size: 30.0 }

// Each field's name and cells, or else the mistake.
type Outcome = fields(List<(Text, List<Span>)>) | mistake(Text)

fn described(found: field.Field) -> (Text, List<Span>) {
  (found.name, shape.spans_inside(found.polygons))
}

fn plain_outcome(text: Str) -> Outcome {
  found = field.parse_fields(text, wide_grid) catch e { return :mistake("fields.csv: {e.message}") }
  :fields(found.map(described))
}

fn listed(pages: [Page]) -> Outcome {
  :fields(pages.flat_map(each => List.filled_by(each.size(), index => {
    if not each.is_small(index) { return described(each.large_field(index)) }
    (copy each.name(index), each.footprint(index).spans())
  })))
}

fn outcome(text: Str, piece_bytes: PieceBytes) -> Outcome {
  Fs.files["s/fields.csv"] = copy text.bytes
  listed(read_pages(io.open("s/fields.csv"), wide_grid, 40, piece_bytes) catch Mistake(e) {
    return :mistake(e.message)
  })
}

const triangle = `"POLYGON ((0 9000, 90 9000, 90 8910, 0 9000))"`
const wide = `"POLYGON ((0 9000, 9000 9000, 9000 8910, 0 9000))"`
const tall = `"POLYGON ((0 9000, 90 9000, 90 0, 0 9000))"`

test "an ordinary file is read in pieces, wherever they end" {
  text = each(
    "field,boundary\na,{triangle}\n\"b, c\",{wide}\n\n\u{feff}é ,{tall}\n,\nd,{triangle}",
    "\u{feff}field,boundary\r\n{"a".repeat(5000)},{triangle}\r\nb,{triangle}\r\n",
    "boundary,note,field\n{triangle},\"say \"\"hi\"\"\",a\n{triangle},,b\n",
    "field,boundary",
    "field,boundary\n" + List.filled_by(9, n => "\"{n}, north\",{triangle}").join("\n"),
  )

  Fs.files["s/fields.csv"] = copy text.bytes
  expect listed(read_in_pieces(io.open("s/fields.csv"), wide_grid, 40, each(7, 48, 49, 50, 4000)))
    == plain_outcome(text)
}

const odd_lines: List<Text> = [
  "",
  "\r",
  ",",
  "field,boundary",
  "a,{triangle}",
  " a ,{triangle}",
  "\"a\",{triangle}",
  "b,{triangle}\r",
  "c,{wide}",
  "q,\"POLYGON ((0 9000, 90 9000, 90 8910, 0 9000)) \"",
  "\" r\r\n\",\" polygon ((0 9000, 90 9000, 90 8910, 0 9000))\"",
  "\"s\"\"\",{triangle}",
  "t,\"\"",
  "\u{a0},{triangle}",
  "d,{tall}",
  "\"e\nf,\",{triangle}",
  "\"\ng,\"{triangle}\"\n\",{wide}",
  "h,\"POLYGON ((0 9000,\n90 9000, 90 8910, 0 9000))\"",
  "i,{triangle},",
  "j,\"",
  "k,POLYGON",
  ",{triangle}",
  "l\",{triangle}",
  "m\rn,{triangle}",
  "o,{triangle} ",
  "\tp\t,{triangle}",
  "u,{triangle}v,{triangle}",
]

test "any file gives the plain version's fields, or its mistake" (seed: u64) {
  var rng = random.new(seed)
  header = ["field,boundary\n", "field,boundary\n", "field,boundary\n", "\n", ""][rng.below(5)]
  text = header + List.filled_by(rng.below(5), _ => odd_lines[rng.below(odd_lines.size)]).join("\n")
  expect outcome(text, 1 + rng.below(120)) == plain_outcome(text)
}

test "so does each odd line, at the end of a file or before another" {
  text = "field,boundary\n{odd_lines[each(0..odd_lines.size)]}{each("", "\n", "\nz,{triangle}")}"
  expect outcome(text, 4000) == plain_outcome(text)
}

// A slip there only sends the file to the plain reader, so no answer would show it.
test "the usual lines are read without the plain reader" {
  ending = each("\n", "\r\n")
  lines = "a,{triangle}{ending}\"b, c\",{wide}{ending} d ,{tall}{each("", ending)}"
  found = parse_usual_lines(lines, wide_grid, 40) else panic("they're usual")
  expect listed([found]) == plain_outcome("field,boundary\n{lines}")
}

test "a name is refused if it was in an earlier piece" {
  expect outcome("field,boundary\na,{triangle}\nb,{wide}\n\"a\",{each(triangle, tall)}\n", 20)
    == :mistake("fields.csv: a is listed twice, on line 4")
}
