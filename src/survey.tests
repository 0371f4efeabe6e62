import io
import random
import system { FakeDisk }
import ./roster
import ./sheet { Mistake }
import ./studies { set_time }

const columns = 70
const rows = 9

// The first year's codes are crops as they are, and the second year's are one less.
fn disk_with_study() -> FakeDisk {
  var disk = FakeDisk.new()
  for (name, text) in [
    ("grid.csv", "columns,rows,left,top,cell_size\n70,9,0,9,1\n"),
    ("crops.csv", "code,crop\n1,a\n2,b\n"),
    ("legends.csv", "year,code,crop\n2001,1,a\n2001,2,b\n2002,0,a\n2002,1,b\n"),
  ] {
    disk.files["s/{name}"] = copy text.bytes
  }

  var rng = random.new(1)
  disk.files["s/maps/2001.map"] = List.filled_by(35 * 9, _ => [u8(0x11), 0x12, 0x22][rng.below(3)])
  disk.files["s/maps/2002.map"] = List.filled_by(35 * 9, _ => [u8(0), 0, 0x10][rng.below(3)])
  disk
}

with Fs, Disk, FileInfo, FileControl = disk_with_study()

fn plain_code(year: Int, row: Int, column: Int) -> u64 {
  byte = Fs.files["s/maps/{year}.map"][row * 35 + column / 2]
  if column % 2 == 0 { byte / 16 } else { byte % 16 }
}

type Column = Int where 0 <= it <= columns
type Row = Int where 0 <= it <= rows
type FewRows = Int where 1 <= it <= 10

// These may overlap, or have no cells.
data Rectangle { left: Column, right: Column, top: Row, bottom: Row }

fn Rectangle.boundary(self) -> Text {
  (north, south) = (rows - @top, rows - @bottom)
  "POLYGON (({@left} {north}, {@right} {north}, {@right} {south}, {@left} {south}, {@left} {north}))"
}

fn Rectangle.plain_cells(self) -> List<(Int, Int, u64)> {
  var cells = List<(Int, Int, u64)>()
  for row in min(@top, @bottom)..max(@top, @bottom) {
    for column in min(@left, @right)..max(@left, @right) {
      word = plain_code(2001, row, column) + 16 * (plain_code(2002, row, column) + 1)
      cells.push((row, column, word))
    }
  }

  cells
}

fn cells_of(runs: [Run]) -> List<(Int, Int, u64)> {
  var cells = List<(Int, Int, u64)>()
  for Run { span, history } in runs {
    for column in span.start..span.end { cells.push((span.row, column, u64(history))) }
  }

  cells
}

// Each field's note or text is a line that lists its cells.
fn sweep(pages: [Page], band_rows: BandRows) -> Findings {
  judge_fields(
    Study.open("s", none, none),
    pages,
    0,
    (edit _, field, edit out) => out.extend("{cells_of(field.runs())}\n"),
    (_, runs) => "{cells_of(runs)}\n",
    band_rows,
  )
}

test "each field gets just its own cells, wherever the bands end" (
  rectangles: List<Rectangle>,
  band_rows: FewRows,
  small_rows: FewRows,
) {
  study = Study.open("s", none, none)
  var text = "field,boundary\n"
  for index, rectangle in rectangles { text.add("{index},\"{rectangle.boundary()}\"\n") }
  Fs.files["s/fields.csv"] = copy text.bytes
  pages = roster.read_pages(io.open("s/fields.csv"), study.grid, small_rows, 200)
  found = sweep(pages, band_rows)
  var shown = List<Text>()
  for at, each_page in pages {
    for index in 0..each_page.size() {
      bytes: [u8] = if each_page.is_small(index) {
        found.note(at, index)
      } else {
        found.text(at, index)
      }

      shown.push(bytes.cut('\n').0.utf8_lossy())
    }
  }

  expect shown == rectangles.map(rectangle => "{rectangle.plain_cells()}")
}

test "an unlisted code is found where there's no field" {
  Fs.files["s/maps/2001.map"][35 * 9 - 1] = 0x17
  expect sweep([], each(1, 3, 4, 128)) fails Mistake {
    message: "maps/2001.map: row 8, column 69 has code 7, which legends.csv doesn't list for 2001",
  }
}

test "a map that's overwritten during a sweep stops it" {
  study = Study.open("s", none, none)
  Fs.time += 1_000_000_000
  io.open_to_write("s/maps/2001.map").write_at(0, List.filled(35 * 9, u8(0x22)))
  expect study.each_row(0, rows, 1, (_, _) => {}) fails io.Error { reason: :changed, .. }
}

type Change = overwritten | grown | cut | replaced | removed

// Changes a map in its last cell, as another program would.
fn change_map(path: Path, change: Change) {
  Fs.time += 1_000_000_000
  var bytes = io.read(path)
  bytes[bytes.size - 1] = 0x11
  match change {
    :overwritten => io.open_to_write(path).write_at(0, bytes)
    :grown => io.open_to_write(path).write_at(0, bytes + [0x11])
    :cut => io.open_to_write(path).resize(35)
    :replaced => io.save(path, bytes)
    :removed => io.remove(path)
  }
}

test "however a map changes, a sweep gives the rows as they were opened, or else it stops" {
  Fs.files["s/maps/2001.map"][35 * 9 - 1] = 0x22
  Fs.files["s/maps/2002.map"][35 * 9 - 1] = 0
  expected =
    Rectangle { left: 0, right: columns, top: 0, bottom: rows }.plain_cells().map(cell => cell.2)
  (year, change, changed_row) = (each(2001, 2002), each(Change.all), each(0..rows))
  study = Study.open("s", none, none)
  var words = List<u64>()
  for top in 0..rows by 3 {
    study.each_row(top, top + 3, 1, (row, woven) => {
      if row == changed_row { change_map("s/maps/{year}.map", change) }
      words.extend(woven.row(row).map(cell => u64(cell)))
    }) catch io.Error { reason: :changed, .. } {
      // A map that has only lost its name is still whole.
      expect change is :overwritten | :grown | :cut
      return
    }
  }

  expect words == expected
}

test "any other size or time stops a sweep, even an earlier time or a smaller size" {
  path: Path = "s/maps/{each(2001, 2002)}.map"
  change = each(Change.overwritten, :grown, :cut)
  nanoseconds = each(-86_400_000_000_000, -1_000_000_000, -1, 0, 1, 1_000_000_000)
  if change == :overwritten and nanoseconds == 0 { return }  // Nothing tells of that one.

  // The study has years with no map, and the sweep reads only the row that a cut leaves.
  set_time(path, 0)
  study = Study.open("s", 2000, 2003)
  expect study.each_row(0, 1, 1, (_, _) => {
    change_map(path, change)
    set_time(path, nanoseconds)
  }) fails io.Error { reason: :changed, .. }
}
