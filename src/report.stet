// Lays out each report as CSV: a header, and then the rows for one field at a time.
import csv
import ./census { Census }
import ./legend { Crops }
import ./run_length { Run }
import ./sequence { Share }

// Names come from other people's files, so none of them may run as a spreadsheet's formula.
fn new_writer() -> csv.Writer { csv.Writer.for_people(',', line_ending: :lf) }

fn header(columns: [Text]) -> Text {
  var writer = new_writer()
  writer.write_row(columns)
  writer.take_text()
}

pub fn sequences_header(years: [Int]) -> Text {
  header(["field", "cells", "verdict", "agreeing"] + years.map(year => "{year}"))
}

pub fn sequence_row(name: Str, runs: [Run], share: Share, crops: Crops, year_count: Size) -> Text {
  counted = Census(runs)
  finding = sequence.find_sequence(runs, counted, share)

  var writer = new_writer()
  writer.write_cell(name)
  writer.write_cell("{counted.cells}")
  writer.write_cell(match finding {
    :agreed(_, _) => "agreed"
    :disputed => "mixed"
    :cloudy => "cloudy"
    :empty => "empty"
  })

  if finding is :agreed(usual, agreeing) {
    writer.write_cell("{agreeing}")
    for year in 0..year_count { writer.write_cell(crops.name(usual.code(year))) }
  } else {
    for _ in 0..1 + year_count { writer.write_cell("") }
  }

  writer.end_row()
  writer.take_text()
}
