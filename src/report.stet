// Lays out each report as CSV: a header, and then the rows for one large field at a time. Small
// fields get the same rows from printer.stet.
import csv
import ./census { Census }
import ./division { PartShare }
import ./history { unseen }
import ./land { Land }
import ./place { Place }
import ./planting { Rules }
import ./replanting { TooSoon }
import ./rotation { Intervals }
import ./run_length { Run }
import ./sequence { Share }
import ./study { Study }

// Names are written exactly as the analyst gave them, so that a report can be joined to fields.csv.
fn new_writer() -> csv.Writer { csv.Writer.for_programs(',', line_ending: :lf) }

// How a report writes this text, in a row that has other cells too.
pub fn cell(text: Str) -> Text {
  var writer = new_writer()
  writer.write_row([text, ""])
  writer.take_text().trim_suffix(",\n")
}

const never_quoted = ascii_set_where(c => c >= ' ' and c != ',' and c != '"')

pub fn add_cell(text: Str, edit out: List<u8>) {
  if text.skip(0, never_quoted) == text.size { out.extend(text) } else { out.extend(cell(text)) }
}

fn header(columns: [Text]) -> Text {
  var writer = new_writer()
  writer.write_row(columns)
  writer.take_text()
}

const place_columns: List<Text> = ["cells", "first_row", "last_row", "first_column", "last_column"]

fn end_with_place(edit writer: csv.Writer, found: Place) {
  Place { cells, top, bottom, left, right } = found
  for number in [cells, top, bottom - 1, left, right - 1] { writer.write_cell("{number}") }
  writer.end_row()
}

pub fn sequences_header(years: [Int]) -> Text {
  header(["field", "cells", "verdict", "agreeing"] + years.map(year => "{year}"))
}

pub fn sequence_row(
  name: Str,
  runs: [Run],
  study: Study,
  share: Share,
  part_share: PartShare,
) -> Text {
  counted = Census(runs)
  finding = sequence.find_sequence(runs, counted, share)

  var writer = new_writer()
  writer.write_cell(name)
  writer.write_cell("{counted.cells}")
  writer.write_cell(match finding {
    :agreed(_, _) => "agreed"
    :disputed if division.find_parts(runs, counted, share, part_share).is_empty() => "mixed"
    :disputed => "divided"
    :cloudy => "cloudy"
    :empty => "empty"
  })

  if finding is :agreed(usual, agreeing) {
    writer.write_cell("{agreeing}")
    for year in 0..study.year_count() { writer.write_cell(study.crops.name(usual.code(year))) }
  } else {
    for _ in 0..1 + study.year_count() { writer.write_cell("") }
  }

  writer.end_row()
  writer.take_text()
}

pub fn divided_header() -> Text { header(["field", "year", "crop"] + place_columns) }

pub fn divided_rows(
  name: Str,
  runs: [Run],
  study: Study,
  share: Share,
  part_share: PartShare,
) -> Text {
  counted = Census(runs)
  if sequence.find_sequence(runs, counted, share) is not :disputed { return "" }

  var writer = new_writer()
  for patch in division.find_parts(runs, counted, share, part_share) {
    writer.write_cell(name)
    writer.write_cell("{study.first_year + patch.year}")
    writer.write_cell(study.crops.name(patch.crop))
    end_with_place(edit writer, patch.place)
  }

  writer.take_text()
}

pub fn returns_header() -> Text {
  header(["field", "crop", "planted", "returned"] + place_columns)
}

pub fn return_rows(
  name: Str,
  runs: [Run],
  study: Study,
  intervals: Intervals,
  min_cells: Int,
) -> Text {
  var writer = new_writer()
  for (back, found) in rotation.find_returns(runs, intervals) {
    if found.cells < min_cells { continue }
    writer.write_cell(name)
    writer.write_cell(study.crops.name(back.crop))
    writer.write_cell("{study.first_year + back.before}")
    writer.write_cell("{study.first_year + back.again}")
    end_with_place(edit writer, found)
  }

  writer.take_text()
}

pub fn plantings_header(rules: Rules) -> Text {
  var columns: List<Text> = ["field", "year", "verdict", "crop", "cells", "field_cells"]
  if rules.intervals is not none { columns += ["too_soon", "last_planted", "repeated"] }
  header(columns)
}

pub fn planting_rows(name: Str, runs: [Run], study: Study, rules: Rules) -> Text {
  land = Land.large(runs)
  var writer = new_writer()
  for row in planting.judge_field(land, land.census(), study.year_count(), rules) {
    writer.write_cell(name)
    writer.write_cell("{study.first_year + row.year}")
    writer.write_cell(row.verdict.word)
    writer.write_cell(study.crops.name(row.crop))
    writer.write_cell(if row.crop == unseen { "" } else { "{row.cells}" })
    writer.write_cell("{row.field_cells}")
    if rules.intervals is not none {
      for text in too_soon_cells(row.too_soon, study) { writer.write_cell(text) }
    }

    writer.end_row()
  }

  writer.take_text()
}

fn too_soon_cells(too_soon: TooSoon?, study: Study) -> List<Text> {
  match too_soon {
    none => ["", "", ""]
    some(:no) => ["no", "", ""]
    some(:unknown) => ["?", "", ""]
    some(:yes(last_planted, repeated)) => ["yes", "{study.first_year + last_planted}", "{repeated}"]
  }
}
