// weaver COMMAND STUDY
//
// Reads the command line, runs one command on a study, and chooses the exit code.
import cli
import io
import system
import ./division { PartShare }
import ./field
import ./legend { CalendarYear }
import ./report
import ./run_length { Run }
import ./sequence { Share }
import ./sheet { Mistake }
import ./study { Study }
import ./survey

// Weaves yearly crop maps into a history for each cell, and finds fields' planting sequences.
data Options {
  from: CalendarYear?,  // leave out the maps before this year
  to: CalendarYear?,    // leave out the maps after this year
  command: Command,
}

type Command =
  | sequences(study: cli.File, Agreement)  // list each field's usual sequence
  | divided(study: cli.File, Agreement)    // list the parts of fields that were apparently divided
  | weave(study: cli.File, Weave)          // save each cell's history, as a 64-bit word

data Agreement {
  share: Share = 80,           // how many of a field's cells have to agree, from 51 to 100
  part_share: PartShare = 10,  // how much of a divided field its smallest part has, from 1 to 50
}

data Weave {
  out: cli.File,  // the file to save
}

Options is cli.Cli {
  from as "--from YEAR", to as "--to YEAR", command as "COMMAND"
}

Agreement is cli.Cli { share as "--share PERCENT", part_share as "--part PERCENT" }
Weave is cli.Cli { out as "-o --out FILE" }

fn open_study(folder: Path, options: Options) -> Study {
  opened = Study.open(folder, options.from, options.to)
  for year in opened.missing_years() {
    io.print_error("weaver: {year} has no map, so it counts as unseen")
  }

  opened
}

fn save_histories(folder: Path, options: Options, out: Path) {
  if io.is_within(out, folder) {
    fail Mistake { message: "--out has to be outside the study, so that it can't replace an input" }
  }

  opened = open_study(folder, options)
  var bytes = List.filled(8 * opened.grid.columns, u8(0))
  io.save_or_print(out, add => {
    opened.each_row(0, opened.grid.rows, (_, histories) => {
      for column, cell in histories { bytes.store_le64(8 * column, u64(cell)) }
      add(bytes)
    })
  })
}

// Nothing is printed until every field has been judged, so a mistake never leaves half a report.
fn print_report(folder: Path, opened: Study, header: Str, rows: concurrent fn(Str, [Run]) -> Text) {
  fields = study.read_sheet(folder, "fields.csv", text => field.parse_fields(text, opened.grid))
  texts = survey.judge_fields(opened, fields, (each_field, runs) => rows(each_field.name, runs))
  io.with_stdout(add => {
    add(header)
    for text in texts { add(text) }
  })
}

fn print_sequences(folder: Path, options: Options, agreement: Agreement) {
  opened = open_study(folder, options)
  print_report(folder, opened, report.sequences_header(opened.years()), (name, runs) => {
    report.sequence_row(name, runs, opened, agreement.share, agreement.part_share)
  })
}

fn print_divided(folder: Path, options: Options, agreement: Agreement) {
  opened = open_study(folder, options)
  print_report(folder, opened, report.divided_header(), (name, runs) => {
    report.divided_rows(name, runs, opened, agreement.share, agreement.part_share)
  })
}

fn run(options: Options) {
  match options.command {
    :sequences(folder, agreement) => print_sequences(folder.path(), options, agreement)
    :divided(folder, agreement) => print_divided(folder.path(), options, agreement)
    :weave(folder, weave) => save_histories(folder.path(), options, weave.out.path())
  }
}

fn main() -> u8 {
  options = cli.read<Options>("weaver") catch e { return cli.report(e) }
  run(options) catch failure {
    return match failure {
      Mistake(mistake) => io.report(1, "weaver: {system.unquoted_line(mistake.message)}")
      io.Error(error) => io.report(2, "weaver: {error}")
    }
  }

  0
}
