// What a report asks about each field. A large field is answered by the plain code, as text, and a
// small one by vector code, as a note.
import ./census { is_commonest }
import ./division { PartShare }
import ./history { History }
import ./land { Land }
import ./notes { Mark, Summary }
import ./page { Page }
import ./parts
import ./planting { Rules }
import ./plot { Plot }
import ./printer { Printer }
import ./repeats { Finder }
import ./report
import ./rotation { Intervals }
import ./run_length { Run }
import ./sequence { Finding, Share, agreeing_cells }
import ./splits { Split }
import ./study { Study }
import ./survey { Findings }
import ./tally { Tally }

pub type Question =
  | sequences(Share, PartShare)
  | divided(Share, PartShare)
  | returns(Intervals, min_cells: Size)
  | plantings(Rules)

pub fn Question.header(self, study: Study) -> Text {
  match self {
    :sequences(_, _) => report.sequences_header(study.years())
    :divided(_, _) => report.divided_header()
    :returns(_, _) => report.returns_header()
    :plantings(rules) => report.plantings_header(rules)
  }
}

fn Question.plain_rows(self, name: Str, runs: [Run], study: Study) -> Text {
  match self {
    :sequences(share, part_share) => report.sequence_row(name, runs, study, share, part_share)
    :divided(share, part_share) => report.divided_rows(name, runs, study, share, part_share)
    :returns(intervals, min_cells) => report.return_rows(name, runs, study, intervals, min_cells)
    :plantings(rules) => report.planting_rows(name, runs, study, rules)
  }
}

pub fn Question.survey(self, study: Study, pages: [Page]) -> Findings {
  survey.judge_fields(
    study,
    pages,
    Judge { question: self, years: study.year_count() },
    (edit judge, field, edit out) => judge.add_note(field, edit out),
    (name, runs) => @plain_rows(name, runs, study),
  )
}

// The report's rows for all the fields on a page, which is number `at`.
pub fn Question.page_rows(
  self,
  printer: Printer,
  page: Page,
  at: Size,
  found: Findings,
) -> List<u8> {
  var out = List<u8>()
  out.reserve(@expected_bytes(page, at, found))
  for index in 0..page.size() {
    if not page.is_small(index) {
      out.extend(found.text(at, index))
    } else if self is :sequences(_, _) {
      printer.add_summary(page.name(index), found.note(at, index), edit out)
    } else if self is :plantings(rules) {
      printer.add_plantings(page.name(index), found.note(at, index), rules, edit out)
    } else {
      printer.add_marks(page.name(index), page.frame(index), found.note(at, index), edit out)
    }
  }

  out
}

// About how much text a page has, so that it seldom has to be moved as it grows.
fn Question.expected_bytes(self, page: Page, at: Size, found: Findings) -> Size {
  if self is :sequences(_, _) { return 128 * page.size() }
  var rows: Size = 0
  for index in 0..page.size() {
    if page.is_small(index) { rows += notes.row_count(found.note(at, index)) }
  }

  64 * rows
}

// Answers a question about one small field after another, and keeps its scratch space between them.
type Judge { question: Question, years: Size, returns: List<Mark> = [], finder: Finder? = none }

fn Judge.add_note(edit self, field: Plot, edit out: List<u8>) {
  match @question {
    :sequences(share, part_share) =>
      notes.add_summary(edit out, judge_sequence(field, share, part_share).summary)
    :divided(share, part_share) => {
      judged = judge_sequence(field, share, part_share)
      notes.add_marks(edit out, judged.parts, field.footprint.frame)
    }
    :returns(intervals, min_cells) => {
      @returns.clear()
      if @finder is none { @finder = Finder(intervals, min_cells) }
      if edit @finder is some(finder) { finder.find_returns(field, edit @returns) }
      notes.add_marks(edit out, @returns, field.footprint.frame)
    }
    :plantings(rules) => {
      land = Land.small(field)
      rows = planting.judge_field(land, land.census(), @years, rules)
      notes.add_plantings(edit out, rows)
    }
  }
}

spec fn finding_in(summary: Summary) -> Finding {
  match summary.verdict {
    :agreed => :agreed(summary.sequence, summary.agreeing)
    :divided | :mixed => :disputed
    :cloudy => :cloudy
    :empty => :empty
  }
}

// What `sequences` says of a field, and the parts that `divided` lists for it.
data Judgment { summary: Summary, parts: List<Mark> }

fn judge_sequence(field: Plot, share: Share, part_share: PartShare) -> Judgment {
  claim result.summary.cells == field.size

  // The note has the one finding that the rule allows.
  claim any commonest: History {
    is_commonest(field.histories(), commonest)
      and sequence.is_judged(field.histories(), share, commonest, finding_in(result.summary))
  }

  // The note only gives a sequence that the required share of the cells agree with.
  claim if result.summary.verdict == :agreed {
    any usual: History {
      result.summary.agreeing == agreeing_cells(field.histories(), result.summary.sequence, usual)
        and 100 * result.summary.agreeing >= share * field.size
    }
  }

  // It only says divided or mixed if that many cells couldn't agree, whatever the clouds hid.
  claim if result.summary.verdict is :divided | :mixed {
    sequence.is_disputed(field.histories(), share)
  }

  // It only says divided if there are parts, and two crops were really seen in each one's year.
  claim (result.summary.verdict == :divided) == not result.parts.is_empty()
  claim parts.are_of_two_crops(result.parts, field.histories())

  // A field that's split in two isn't passed off as mixed.
  claim every split: Split {
    if parts.is_split(field, share, part_share, split) { result.summary.verdict != :mixed }
  }

  cells = u16(field.size)
  counted = Tally(field)
  var found = List<Mark>()
  summary = match tally.find_sequence(field, counted, share) {
    :agreed(usual, agreeing) => {
      Summary { verdict: :agreed, cells, agreeing: u16(agreeing), sequence: usual }
    }
    :disputed => {
      parts.find_parts(field, counted, share, part_share, edit found)
      Summary { verdict: if found.is_empty() { :mixed } else { :divided }, cells }
    }
    :cloudy => Summary { verdict: :cloudy, cells }
    :empty => Summary { verdict: :empty, cells }
  }

  Judgment { summary, parts: found }
}
