// Lets a test draw a field. Each cell is a word with a hex digit for each year, the earliest first.
// A cell that isn't in the field is a dot, and a slash starts the next row.
import random
import ./census { Ignored }
import ./footprint { Footprint }
import ./history { History }
import ./land { Land }
import ./plot { Plot }
import ./run_length { Run }
import ./shape { Span }

pub fn history_of(digits: Str) -> History {
  History.of_codes(digits.bytes.map(digit => u8(digit.to_digit(16) else panic("it's hex"))))
}

// Passes on the same cells as a small field, whose frame is just around them.
pub fn with_plot<T: Owned>(picture: Str, use: fn(Plot) -> T) -> T {
  runs = runs_of(picture)
  var spans = List<Span>(), strips = List<u8>(), cells = List<History>()
  for run in runs {
    cells.grow_by(run.cells(), run.history)
    if edit spans.last() is some(last) and (last.row, last.end) == (run.span.row, run.span.start) {
      last.end = run.span.end
    } else {
      spans.push(run.span)
    }
  }

  frame = footprint.pack(spans, edit strips) else panic("the picture is small")
  cells.grow_by(plot.block_cells, history.never_seen)
  use(Plot(Footprint.of(frame, strips) else panic("the strips fit"), cells))
}

// Passes on the same cells as a small field, and then as a large one.
pub fn with_land(picture: Str, use: fn(Land)) {
  with_plot(picture, field => use(:small(field)))
  runs = runs_of(picture)
  use(:large(runs))
}

// A field of up to these rows and columns, with holes. In each of its years it has one crop, or is
// split between two, and it may have specks and a cloud.
pub fn any_picture(edit rng: random.Rng, max_rows: Int, max_columns: Int) -> Text {
  (rows, columns) = (1 + rng.below(max_rows), 1 + rng.below(max_columns))
  (noise, holes) = ([0, 1, 5, 40][rng.below(4)], [0, 0, 15][rng.below(3)])
  codes = ["1", "1", "2", "8", "f", "0"]
  var cells = List.filled(rows * columns, Text(""))
  for _ in 0..[1, 3, 6, 16][rng.below(4)] {
    (west, east) = (codes[rng.below(5)], codes[rng.below(6)])
    split = if rng.below(4) == 0 { rng.below(columns) } else { columns }
    cloud = if rng.below(3) == 0 { rng.below(rows + columns) } else { 0 }
    for at, edit cell in cells {
      crop = if rng.below(100) < noise {
        codes[rng.below(6)]
      } else if at % columns < split {
        west
      } else {
        east
      }

      cell.add(if at / columns + at % columns < cloud { "0" } else { crop })
    }
  }

  for edit cell in cells {
    if rng.below(100) < holes { cell = "." }
  }

  cells.chunks(columns).map(row => row.join(" ")).join("/")
}

pub fn runs_of(picture: Str) -> List<Run> {
  var runs = List<Run>()
  for row, line in picture.split('/').list() {
    cells = line.words().list()
    histories = cells.map(cell => history_of(cell.replace(".", "")))
    var start = 0
    for end in 0..=cells.size {
      if end < cells.size and cells[end] != "." { continue }
      if start < end {
        run_length.add_runs(Span { row, start, end }, histories[start..end], edit runs)
      }

      start = end + 1
    }
  }

  runs
}

// Ignores each of these hex digits.
pub fn ignoring(digits: Str) -> Ignored {
  var ignored = [false; 16]
  for digit in digits.bytes { ignored[digit.to_digit(16) else panic("it's hex")] = true }
  ignored
}
