// Reads the analyst's CSV files, and says where their mistakes are.
import csv

// Something in a study has to be corrected before it can be used.
pub data Mistake { message: Text }

const spaces = ascii_set(" \t")

// Passes on each row after the header. A Mistake in handling one gets the row's line number.
pub fn each_record<T: csv.Csv + Owned>(text: Str, handle: fn(T) fails Mistake) {
  {
    var reader = csv.named_reader(text, ',')
    for column in csv.column_names<T>() {
      if not reader.names.any(name => name.trim_chars(spaces) == column) {
        fail Mistake {
          message: "the first line has to name the columns, and \"{column}\" is missing",
        }
      }
    }

    while reader.next() {
      // A spreadsheet saves a blank row as a line of commas.
      if reader.row.all(cell => cell.is_blank()) { continue }
      record = reader.decode<T>(csv.RecordOptions { trim_cells: true })
      handle(record) catch e {
        fail Mistake { message: "{e.message}, on line {reader.line}" }
      }
    }
  } catch e {
    fail match e {
      Mistake(mistake) => mistake
      csv.ParseError(error) => Mistake { message: "{error}" }
      csv.RecordError(error) => Mistake { message: "{error}" }
    }
  }
}
