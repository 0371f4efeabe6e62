// weaver COMMAND STUDY
//
// Reads the command line, runs one command on a study, and chooses the exit code.
import cli
import io
import system
import ./legend { CalendarYear }
import ./sheet { Mistake }
import ./study { Study }

// Weaves yearly crop maps into a history for each cell, and finds fields' planting sequences.
data Options {
  from: CalendarYear?,  // leave out the maps before this year
  to: CalendarYear?,    // leave out the maps after this year
  command: Command,
}

type Command =
  | weave(study: cli.File, Weave)  // save each cell's history, as a 64-bit word

data Weave {
  out: cli.File,  // the file to save
}

Options is cli.Cli {
  from as "--from YEAR", to as "--to YEAR", command as "COMMAND"
}

Weave is cli.Cli { out as "-o --out FILE" }

fn open_study(folder: Path, options: Options) -> Study {
  opened = Study.open(folder, options.from, options.to)
  for year in opened.missing_years() {
    io.print_error("weaver: {year} has no map, so it counts as unseen")
  }

  opened
}

fn save_histories(folder: Path, options: Options, out: Path) {
  if io.is_within(out, folder) {
    fail Mistake { message: "--out has to be outside the study, so that it can't replace an input" }
  }

  opened = open_study(folder, options)
  var bytes = List.filled(8 * opened.grid.columns, u8(0))
  io.save_or_print(out, add => {
    opened.each_row(0, opened.grid.rows, (_, histories) => {
      for column, cell in histories { bytes.store_le64(8 * column, u64(cell)) }
      add(bytes)
    })
  })
}

fn run(options: Options) {
  match options.command {
    :weave(folder, weave) => save_histories(folder.path(), options, weave.out.path())
  }
}

fn main() -> u8 {
  options = cli.read<Options>("weaver") catch e { return cli.report(e) }
  run(options) catch failure {
    return match failure {
      Mistake(mistake) => io.report(1, "weaver: {system.unquoted_line(mistake.message)}")
      io.Error(error) => io.report(2, "weaver: {error}")
    }
  }

  0
}
