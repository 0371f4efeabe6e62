// Lets a test draw a field. Each cell is a word with a hex digit for each year, the earliest first.
// A cell that isn't in the field is a dot, and a slash starts the next row.
import ./history { History }
import ./run_length { Run }
import ./shape { Span }

pub fn history_of(digits: Str) -> History {
  History.of_codes(digits.bytes.map(digit => u8(digit.to_digit(16) else panic("it's hex"))))
}

pub fn runs_of(picture: Str) -> List<Run> {
  var runs = List<Run>()
  for row, line in picture.split('/').list() {
    cells = line.words().list()
    histories = cells.map(cell => history_of(cell.replace(".", "")))
    var start = 0
    for end in 0..=cells.size {
      if end < cells.size and cells[end] != "." { continue }
      if start < end {
        run_length.add_runs(Span { row, start, end }, histories, edit runs)
      }

      start = end + 1
    }
  }

  runs
}
