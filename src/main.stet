// weaver COMMAND STUDY
//
// Reads the command line, runs one command on a study, and chooses the exit code.
import cli
import cores
import file_details
import io
import system
import ./census { Ignored }
import ./division { PartShare }
import ./history { Code, unseen }
import ./input { Input }
import ./legend { CalendarYear, Crops }
import ./planting { Rules }
import ./printer { Printer }
import ./question { Question }
import ./roster
import ./rotation { Interval, Intervals }
import ./saving
import ./sequence { Share }
import ./sheet { Mistake }
import ./study { Study }
import ./survey

// Weaves yearly crop maps into a history for each cell, and finds fields' planting sequences.
data Options {
  from: CalendarYear?,  // start with this year, and not with the first map's
  to: CalendarYear?,    // end with this year, and not with the last map's
  command: Command,
}

type Command =
  | sequences(study: cli.File, Agreement)  // list each field's usual sequence
  | divided(study: cli.File, Agreement)    // list the parts of fields that were apparently divided
  | returns(study: cli.File, Rotation)     // list the places where a crop returned too soon
  | plantings(study: cli.File, Plantings)  // list what was planted on each field, year by year
  | weave(study: cli.File, Weave)          // save each cell's history, as a 64-bit word

data Agreement {
  share: Share = 80,           // how many of a field's cells have to agree
  part_share: PartShare = 10,  // how much of a field a patch needs, to count as a part
}

data Rotation {
  interval: Interval,              // the fewest years from one planting of a crop to the next
  exceptions: List<CropInterval>,  // give one crop its own interval
  min_cells: Size = 1,             // leave out a return that's on fewer of a field's cells
}

data Plantings {
  share: Share = 80,               // how much of a field a crop needs, for the year to be whole
  part_share: PartShare = 10,      // how much of a field a patch needs, to count as a planting
  interval: Interval?,             // the fewest years from one planting of a crop to the next
  exceptions: List<CropInterval>,  // give one crop its own interval
  ignored: List<Text>,             // leave out the cells of a name, such as water
} where exceptions.is_empty() or interval is not none, "--crop needs --interval"

data Weave {
  out: cli.File,  // the file to save
}

// NAME=YEARS. A name may have = in it, so the years are what follows the last one.
data CropInterval { name: Text, years: Interval }

CropInterval is Shown {
  fn text(self) -> Text { "{@name}={@years}" }
}

CropInterval is FromText {
  misfit = "takes NAME=YEARS, and YEARS has to be an integer of at least 1"

  fn read(text: Str) -> CropInterval? {
    (name, some(years)) = text.cut_last('=') else return none
    if name.is_empty() { return none }
    CropInterval { name, years: try Interval.of(try years.to_int()) }
  }
}

Options is cli.Cli {
  from as "--from YEAR", to as "--to YEAR", command as "COMMAND"
}

Agreement is cli.Cli { share as "--share PERCENT", part_share as "--part PERCENT" }

Rotation is cli.Cli {
  interval as "--interval YEARS", exceptions as "--crop NAME=YEARS"
}

Plantings is cli.Cli {
  share as "--share PERCENT",
  part_share as "--part PERCENT",
  interval as "--interval YEARS",
  exceptions as "--crop NAME=YEARS",
  ignored as "--ignore NAME"
}

Weave is cli.Cli { out as "-o --out FILE" }

fn open_study(folder: Path, options: Options) -> Study {
  study = Study.open(folder, options.from, options.to)
  for year in study.missing_years() {
    io.print_error("weaver: {year} has no map, so it counts as unseen")
  }

  study
}

fn leads_into(out: Path, folder: Path) -> Bool {
  // A save follows a link that leads to nothing yet, and `is_within` doesn't.
  found = io.stat(out) else return io.is_within(file_details.resolve_link(out), folder)

  // A pipe may have no full path to compare, and writing to one replaces nothing.
  found.kind != :pipe and io.is_within(out, folder)
}

fn save_histories(folder: Path, options: Options, out: Path) {
  if leads_into(out, folder) {
    fail Mistake { message: "--out has to be outside the study, so that it can't replace an input" }
  }

  saving.save_histories(open_study(folder, options), out)
}

// Nothing is printed until every field has been judged, so a mistake never leaves half a report.
fn print_report(folder: Path, study: Study, asked: Question) {
  // Nor until the file that the fields were read from has been found unchanged, after that.
  claim before print(_) {
    any Input.open(_) returned fields_input {
      (any roster.read_pages(file, _, _, _) returned _ { identical(file, fields_input.file) })
        and Question.survey returned _
        and after Question.survey(_, _, _) returned _ { fields_input.was_found_unchanged() }
    }
  }

  fields_csv = Input.open("{folder}/fields.csv")
  pages = roster.read_pages(fields_csv.file, study.grid, survey.max_small_rows(study.grid))
  found = asked.survey(study, pages)
  fields_csv.fail_if_changed()

  printer = Printer(study)
  print(asked.header(study))
  _ = cores.fold(
    List.filled_by(pages.size, at => at),
    :in_order,
    0,
    at => asked.page_rows(printer, pages[at], at, found),
    (edit _, take text) => print(text),
  )
}

fn print(text: [u8]) { io.with_stdout(add => add(text)) }

// The codes of the crops that a repeated option names, in the same order.
fn named_crops(option: Str, names: [Text], crops: Crops) -> List<Code> {
  var codes = List<Code>()
  for name in names {
    code = crops.code(name) else unseen
    if code == unseen {
      fail Mistake { message: "{option}: \"{name}\" isn't a crop in crops.csv" }
    }

    if codes.has(code) { fail Mistake { message: "{option}: {name} is given twice" } }
    codes.push(code)
  }

  codes
}

fn intervals_by_crop(usual: Interval, exceptions: [CropInterval], crops: Crops) -> Intervals {
  var intervals: Intervals = [usual; 16]
  for at, code in named_crops("--crop", exceptions.map(given => given.name), crops) {
    intervals[code] = exceptions[at].years
  }

  intervals
}

fn ignored_crops(names: [Text], crops: Crops) -> Ignored {
  var ignored = [false; 16]
  for code in named_crops("--ignore", names, crops) { ignored[code] = true }
  ignored
}

fn Rotation.question(self, crops: Crops) -> Question {
  :returns(intervals_by_crop(@interval, @exceptions, crops), @min_cells)
}

fn Plantings.question(self, crops: Crops) -> Question {
  intervals = @interval.map(usual => intervals_by_crop(usual, @exceptions, crops))
  ignored = ignored_crops(@ignored, crops)
  :plantings(Rules { share: @share, part_share: @part_share, intervals, ignored })
}

// Options may name crops, so a report's question can't be put until the study is open.
fn run_report(folder: Path, options: Options, ask: fn(Crops) -> Question fails Mistake) {
  study = open_study(folder, options)
  print_report(folder, study, ask(study.crops))
}

fn run(options: Options) {
  match options.command {
    :sequences(folder, given) =>
      run_report(folder.path(), options, _ => :sequences(given.share, given.part_share))
    :divided(folder, given) =>
      run_report(folder.path(), options, _ => :divided(given.share, given.part_share))
    :returns(folder, given) => run_report(folder.path(), options, crops => given.question(crops))
    :plantings(folder, given) => run_report(folder.path(), options, crops => given.question(crops))
    :weave(folder, given) => save_histories(folder.path(), options, given.out.path())
  }
}

fn main() -> u8 {
  options = cli.read<Options>("weaver") catch e { return cli.report(e) }
  run(options) catch failure {
    return match failure {
      Mistake(mistake) => io.report(1, "weaver: {system.unquoted_line(mistake.message)}")
      io.Error(error) => io.report(2, "weaver: {error}")
    }
  }

  0
}
