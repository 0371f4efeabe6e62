// Reads fields.csv on all cores, a piece at a time, without ever holding its text.
import cores
import io
import xxh
import sorted/numbers
import ./field
import ./footprint { Extent }
import ./grid { Grid }
import ./outline { Outline }
import ./page { Page }
import ./sheet { Mistake }
import ./study

const usual_piece_bytes = 128 * 1024

type PieceBytes = Int where 1 <= it <= usual_piece_bytes

// Returns every field, in order, if the file doesn't change meanwhile.
pub fn read_pages(
  file: io.File,
  layout: Grid,
  max_rows: Extent,
  piece_bytes: PieceBytes = usual_piece_bytes,
) -> List<Page> {
  // Reading a pipe could keep the run waiting. A folder fails by itself.
  if file.stat().kind is not :file | :folder { fail file.error(:not_file) }

  // A piece doesn't know its line numbers, and may have begun inside a quoted cell. So if anything
  // goes wrong, the file is read again from the top, which finds the first real mistake, if any.
  read_in_pieces(file, layout, max_rows, piece_bytes) catch _ {
    text = file.read_all().into_text() else fail file.error(:not_utf8)
    fields = study.parse_sheet("fields.csv", text, whole => field.parse_fields(whole, layout))
    fields.chunks(256).map(some_fields => page_of(some_fields, max_rows))
  }
}

// The file can't be read in pieces.
data Irregular {}

fn page_of(fields: [field.Field], max_rows: Extent) -> Page {
  var found = Page(max_rows)
  for each_field in fields { found.add(each_field) }
  found.shrink()
  found
}

fn read_in_pieces(
  file: io.File,
  layout: Grid,
  max_rows: Extent,
  piece_bytes: PieceBytes,
) -> List<Page> {
  // Each piece is read as a file with the same header, so that has to be the first line, whole.
  (first_line, _) = lines_starting_in(file, 0, 1)
  header = first_line.utf8() else fail Irregular {}
  if not header.contains("boundary") { fail Irregular {} }
  _ = field.parse_fields(header, layout)

  count = max(file.size() - header.size, 0).ceil_div(piece_bytes)
  var roll = cores.fold(
    List.filled_by(count, n => header.size + n * piece_bytes),
    :in_order,
    Roll {},
    from => {
      (bytes, start) = lines_starting_in(file, from, from + piece_bytes)
      parse_page(header, bytes[start..], layout, max_rows)
    },
    (edit all, take next) => all.add(next),
  )

  // Names with the same hash are almost surely the same, and reading the file whole will tell.
  numbers.sort_u64s(edit roll.name_hashes)
  for n in 1..roll.name_hashes.size {
    if roll.name_hashes[n - 1] == roll.name_hashes[n] { fail Irregular {} }
  }

  take roll.pages
}

type Roll { pages: List<Page> = [], name_hashes: List<u64> = [] }

fn Roll.add(edit self, take next: Page) {
  for index in 0..next.size() { @name_hashes.push(xxh.xxh64(next.name(index))) }
  @pages.push(next)
}

// How much is read past a piece at first, to find the end of its last line.
const spare_bytes = 2048

// Reads the whole of each line whose first byte is at an offset in `from..to`. Returns some bytes
// that end with those lines, and where the first one starts.
fn lines_starting_in(file: io.File, from: Size, to: Size) -> (List<u8>, Size) {
  require from < to

  at = max(from - 1, 0)
  var bytes = List.filled(to - at + spare_bytes, u8(0))
  var size = file.read_at(at, edit bytes)
  start = if from == 0 { 0 } else { 1 + (bytes[..to - 1 - at].find('\n') else return ([], 0)) }

  var searched = min(to - 1 - at, size)
  while size == bytes.size and not bytes[searched..size].has('\n') {
    searched = size
    bytes.grow_by(size, 0)
    size += file.read_at(at + size, edit bytes[size..])
  }

  bytes.truncate(min(searched + bytes[searched..size].find_or_end('\n') + 1, size))
  (bytes, start)
}

fn parse_page(header: Str, lines: [u8], layout: Grid, max_rows: Extent) -> Page {
  is_usual = header.trim_prefix("\u{feff}").trim_suffix("\n").trim_suffix("\r") == "field,boundary"
  if is_usual and take parse_usual_lines(lines, layout, max_rows) is some(found) { return found }

  text = lines.utf8() else fail Irregular {}
  page_of(field.parse_fields("{header}{text}", layout), max_rows)
}

// Returns none unless each line is just a name and a quoted boundary, with no mistake.
fn parse_usual_lines(lines: [u8], layout: Grid, max_rows: Extent) -> Page? {
  var found = Page(max_rows), reader = Outline(layout), at: Size = 0
  while at < lines.size {
    (name, start) = try name_at(lines, at)
    var end = reader.read(lines, start) else start
    if lines.get(end) != '"' or end == start or not found.add_ring(name, reader.coordinates()) {
      end = start + try lines[start..].find('"')
      polygons = field.parse_boundary(try lines[start..end].utf8(), layout) catch _ { return none }
      found.add(field.Field(name, polygons))
    }

    ending = lines[end + 1..]
    at = end
      + 1
      + if ending.starts_with("\n") { 1 } else if ending.starts_with("\r\n") { 2 } else { 0 }
    if at == end + 1 and at < lines.size { return none }
  }

  found.shrink()
  found
}

const ends_bare_name = ascii_set(",\"\r\n")
const spaces = ascii_set(" \t")

// Returns the name at the start of a line, and where the boundary starts, after its quote.
fn name_at(lines: [u8], at: Size) -> (Str, Size)? {
  quotes = Int(lines[at] == '"')
  rest = lines[at + quotes..]
  size = if quotes == 1 { try rest.find('"') } else { try rest.find_in(ends_bare_name) }
  name = try rest[..size].trim_chars(spaces).utf8()
  if name.is_empty() or not rest[size + quotes..].starts_with(",\"") { return none }
  (name, at + size + 2 * quotes + 2)
}
