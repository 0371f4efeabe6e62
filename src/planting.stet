// Finds what was planted on a field, judging each year on its own.
part proofs/planting

import ./census { Census, Ignored, count_left, count_of, nothing_ignored }
import ./division { PartShare, is_large }
import ./history { Code, History, Year, max_years, unseen }
import ./land { Land }
import ./replanting { Query, TooSoon, cells_in_both_years }
import ./rotation { Intervals }
import ./sequence { Share, reaches }
import ./splits { Piece }

pub table Verdict | word: Str {
  empty           | "empty"
  whole           | "whole"
  patch           | "patch"  // Another planting, in a year that's whole.
  cloudy          | "cloudy"
  divided         | "divided"
  mixed           | "mixed"
}

// A planting, and all the cells that were seen with its crop. In a year with none, the crop is
// `unseen` and there are no cells.
pub data Row {
  year: Year,
  verdict: Verdict,
  crop: Code,
  cells: Int,
  field_cells: Size,  // How many of the field's cells are left in this year.
  too_soon: TooSoon? = none,
}

// With intervals, each planting is compared with the earlier ones.
pub data Rules {
  share: Share,
  part_share: PartShare,
  intervals: Intervals? = none,
  ignored: Ignored = nothing_ignored,
}

// How many of the cells that are left in a year were seen with a crop.
spec fn count_kept(cells: [History], year: Year, crop: Code, rules: Rules) -> Int {
  if rules.ignored[crop] { 0 } else { count_of(cells, year, crop) }
}

// Whether too few of the boundary's cells are left in a year, even with the cloudy ones.
spec fn is_empty_year(cells: [History], year: Year, rules: Rules) -> Bool {
  cells.is_empty() or 100 * count_left(cells, year, rules.ignored) < rules.part_share * cells.size
}

// Whether enough of the boundary's cells were seen with names that aren't ignored, for the year to
// have a planting.
spec fn is_seen_enough(cells: [History], year: Year, rules: Rules) -> Bool {
  seen = count_left(cells, year, rules.ignored) - count_of(cells, year, unseen)
  seen > 0 and 100 * seen >= rules.part_share * cells.size
}

spec fn is_whole(cells: [History], year: Year, crop: Code, rules: Rules) -> Bool {
  left = count_left(cells, year, rules.ignored)
  crop != unseen
    and is_seen_enough(cells, year, rules)
    and 100 * count_kept(cells, year, crop, rules) >= rules.share * left
}

spec fn may_be_whole(cells: [History], year: Year, rules: Rules) -> Bool {
  any crop: Code {
    crop != unseen
      and 100 * (count_kept(cells, year, crop, rules) + count_of(cells, year, unseen))
        >= rules.share * count_left(cells, year, rules.ignored)
  }
}

spec fn is_large_planting(land: Land, year: Year, rules: Rules, piece: Piece) -> Bool {
  left = count_left(land.histories(), year, rules.ignored)
  is_seen_enough(land.histories(), year, rules)
    and not rules.ignored[piece.crop]
    and land.has_large_piece(year, left, rules.part_share, piece)
}

spec fn is_planting(land: Land, year: Year, crop: Code, rules: Rules) -> Bool {
  is_whole(land.histories(), year, crop, rules) or any piece: Piece {
    piece.crop == crop and is_large_planting(land, year, rules, piece)
  }
}

// Whether a row has the right counts and the right verdict, apart from telling divided from mixed.
spec fn Row.is_right(self, cells: [History], rules: Rules) -> Bool {
  has_whole = any crop: Code { is_whole(cells, @year, crop, rules) }
  (if @crop == unseen {
    @cells == 0
  } else {
    @cells > 0
      and @cells == count_of(cells, @year, @crop)
      and not rules.ignored[@crop]
      and is_seen_enough(cells, @year, rules)
  })
    and @field_cells == count_left(cells, @year, rules.ignored)
    and (@verdict == :empty) == is_empty_year(cells, @year, rules)
    and match @verdict {
      :empty => @crop == unseen
      :whole => is_whole(cells, @year, @crop, rules)
      :patch => has_whole and @crop != unseen and not is_whole(cells, @year, @crop, rules)
      :cloudy => not has_whole and may_be_whole(cells, @year, rules)
      :divided => is_seen_enough(cells, @year, rules) and not may_be_whole(cells, @year, rules)
      :mixed => not may_be_whole(cells, @year, rules)
    }
}

// A row with no planting is its year's only one.
spec fn Row.is_before(self, next: Row) -> Bool {
  @year < next.year
    or (@year == next.year and next.crop != unseen and (-@cells, @crop) < (-next.cells, next.crop))
}

spec fn has_row(rows: [Row], year: Year, crop: Code) -> Bool {
  any row in rows { row.year == year and row.crop == crop }
}

// Whether these are right, in order, and leave out no year in `from..to` and no planting in one.
spec fn are_the_rows(rows: [Row], land: Land, from: Int, to: Int, rules: Rules) -> Bool {
  (every row in rows {
    from <= row.year < to and row.is_right(land.histories(), rules)
  })
    and (every j in 0..rows.size {
      every i in 0..j { rows[i].is_before(rows[j]) }
    })
    and (every year in from..to {
      any row in rows { row.year == year }
    })
    and every year: Year, crop: Code {
      if from <= year < to and is_planting(land, year, crop, rules) { has_row(rows, year, crop) }
    }
}

// Whether each planting has the rule's answer if there are intervals, and no other row has one.
spec fn are_compared(rows: [Row], cells: [History], rules: Rules) -> Bool {
  every row in rows {
    if rules.intervals is some(intervals) and row.crop != unseen {
      asked = replanting.query(cells, row, intervals[row.crop], rules)
      row.too_soon is some(answer) and asked.has_answer(rows, answer)
    } else {
      row.too_soon is none
    }
  }
}

// Returns a field's rows in the report, for a study with this many years.
pub fn judge_field(land: Land, counted: Census, years: Size, rules: Rules) -> List<Row> {
  proved require counted.of == land.histories()
  claim are_the_rows(result, land, 0, years, rules)
  claim are_compared(result, land.histories(), rules)

  // An ignored name is never listed, and `whole` always has the share that its own row shows.
  claim every row in result {
    not rules.ignored[row.crop]
      and (row.verdict != :whole or 100 * row.cells >= rules.share * row.field_cells > 0)
  }

  // However much is ignored, no crop is listed or blamed in a year that leaves a speck of the
  // field.
  claim every row in result {
    if row.crop != unseen or row.too_soon is not none {
      100 * row.field_cells >= rules.part_share * land.histories().size
    }
  }

  // A planting that's mostly on repeated ground is never cleared.
  claim every row in result {
    if rules.intervals is some(intervals) and row.too_soon is some(:no) {
      asked = replanting.query(land.histories(), row, intervals[row.crop], rules)
      2 * asked.seen_before() <= row.cells
    }
  } by {
    if rules.intervals is some(intervals) {
      replanting.seen_are_suspect(
        replanting.query(land.histories(), row, intervals[row.crop], rules)
      )
    }
  }

  rows = find_plantings(land, counted, years, rules)
  intervals = rules.intervals else return rows
  compared = rows.map(row => {
    if row.crop == unseen { return row }
    too_soon = replanting.judge(land, counted, rows, row, intervals[row.crop], rules)
    Row { ..row, too_soon }
  })

  prove every asked: Query, answer: TooSoon {
    if asked.has_answer(rows, answer) { asked.has_answer(compared, answer) }
  } by {
    replanting.same_plantings_same_answer(asked, rows, compared, answer)
  }

  compared
}

// Returns the rows for the first `years`, by year, then most cells first, then by crop.
pub fn find_plantings(land: Land, counted: Census, years: Size, rules: Rules) -> List<Row> {
  require years <= max_years
  proved require counted.of == land.histories()
  claim are_the_rows(result, land, 0, years, rules) and result.all(row => row.too_soon is none)

  var rows = List<Row>()
  rows.reserve(years)
  for year in 0..years { rows.append(FieldYear(counted, rules, year).rows(land)) }

  rows
}

// One year of a field, with the rules that it's judged by.
type FieldYear { counted: read Census, rules: read Rules, year: Year, field_cells: Size }
  claim @field_cells == count_left(@counted.of, @year, @rules.ignored)

fn FieldYear.new(counted: Census, rules: Rules, year: Year) -> FieldYear {
  FieldYear { counted, rules, year, field_cells: counted.cells_left(year, rules.ignored) }
}

// A year's plantings: the crop that has the share, and for each crop, how many cells are in its
// large patches.
data Planted { whole: Code?, in_patches: [Int; 16] }

fn Planted.has(self, crop: Code) -> Bool { crop == @whole or @in_patches[crop] != 0 }

fn FieldYear.rows(self, land: Land) -> List<Row> {
  proved require @counted.of == land.histories()
  claim are_the_rows(result, land, @year, @year + 1, @rules)
  claim result.all(row => row.too_soon is none)

  planted = @find_planted(land)
  verdict = @verdict(planted)
  var rows = List<Row>()
  for at, crop in crops {
    invariant every row in rows {
      row.year == @year
        and 0 < row.crop <= at
        and row.too_soon is none
        and row.is_right(land.histories(), @rules)
    }

    invariant every j in 0..rows.size {
      every i in 0..j { rows[i].crop != rows[j].crop }
    }

    invariant every done: Code {
      if 0 < done <= at and planted.has(done) { has_row(rows, @year, done) }
    }

    if not planted.has(crop) { continue }
    shown = if verdict == :whole and crop != planted.whole { :patch } else { verdict }
    rows.push(@row(shown, crop, @cells_with(crop)))
  }

  if rows.is_empty() { return [@row(verdict, unseen, 0)] }
  rows.sort_by(row => (-row.cells, row.crop))
  rows
}

const crops: [Code; 15] = [1, 2, 3, 4, 5, 6, 7, 8, 9, 10, 11, 12, 13, 14, 15]

fn FieldYear.row(self, verdict: Verdict, crop: Code, cells: Int) -> Row {
  Row { year: @year, verdict, crop, cells, field_cells: @field_cells }
}

// The first verdict that fits, in README.md's order.
fn FieldYear.verdict(self, planted: Planted) -> Verdict {
  if not @is_enough(@field_cells) { return :empty }
  if planted.whole is not none { return :whole }
  if @could_be_whole() { return :cloudy }
  if are_parts(planted.in_patches, @seen(), @rules.share) { return :divided }
  :mixed
}

// A year in which too little of the boundary was seen has no planting.
fn FieldYear.find_planted(self, land: Land) -> Planted {
  proved require @counted.of == land.histories()

  if not @is_enough(@seen()) { return Planted { whole: none, in_patches: [0; 16] } }
  whole = @whole_crop()
  Planted { whole, in_patches: @find_large_patches(land, whole) }
}

fn FieldYear.cells_with(self, code: Code) -> Int { @counted.cells_with(@year, code) }

// How many of the cells that are left were seen.
fn FieldYear.seen(self) -> Int { @field_cells - @cells_with(unseen) }

// Whether these are enough of all the boundary's cells to judge a year on.
fn FieldYear.is_enough(self, cells: Int) -> Bool {
  cells > 0 and reaches(cells, @rules.part_share, @counted.cells)
}

// The crop that was seen on the required share of the cells that are left.
fn FieldYear.whole_crop(self) -> Code? {
  proved require is_seen_enough(@counted.of, @year, @rules)
  claim every crop: Code {
    (result == crop) == is_whole(@counted.of, @year, crop, @rules)
  }

  proof one_is_whole(@counted.of, @year, @rules)
  crops.first_where(
    crop => reaches(@cells_with(crop), @rules.share, @field_cells) and not @rules.ignored[crop]
  )
}

// For each crop, how many cells are in its large patches. Most years have too little of any crop
// but the whole one for their patches to matter, and then they aren't looked for.
fn FieldYear.find_large_patches(self, land: Land, whole: Code?) -> [Int; 16] {
  proved require @counted.of == land.histories()
  claim splits.are_of_seen_crops(result, land.histories(), @year)
  claim every crop in 0..16 { not @rules.ignored[crop] or result[crop] == 0 }
  claim every piece: Piece {
    if is_large_planting(land, @year, @rules, piece) {
      piece.crop == whole or result[piece.crop] >= piece.cells.size
    }
  } by {
    splits.piece_is_counted(piece, land.cells(), land.histories(), @year)
  }

  has_other = crops.any(crop => {
    crop != whole
      and is_large(@cells_with(crop), @field_cells, @rules.part_share)
      and not @rules.ignored[crop]
  })

  if not has_other { return [0; 16] }
  var covered = land.cells_in_large_patches(@counted, @year, @field_cells, @rules.part_share)
  for crop in 1..16 {
    if @rules.ignored[crop] { covered[crop] = 0 }
  }

  covered
}

// Whether some crop would have the share if it were on all the unseen cells too.
fn FieldYear.could_be_whole(self) -> Bool {
  claim result == may_be_whole(@counted.of, @year, @rules)

  clouds = @cells_with(unseen)
  crops.any(crop => {
    kept = if @rules.ignored[crop] { 0 } else { @cells_with(crop) }
    reaches(kept + clouds, @rules.share, @field_cells)
  })
}

// Large patches are parts if they have more than one crop, and hold the required share of the cells
// that were seen. This has to stay the rule that division.stet has.
fn are_parts(in_patches: [Int; 16], seen: Int, share: Share) -> Bool {
  in_patches.count(cells => cells > 0) >= 2 and reaches(in_patches.sum(), share, seen)
}
