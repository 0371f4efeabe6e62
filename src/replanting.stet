// Decides whether a planting came too soon after an earlier one of its crop.
part proofs/replanting

import ./census { Census, Ignored, count_left, count_of }
import ./history { Code, History, Year, never_seen, unseen }
import ./land { Land }
import ./planting { Row, Rules }
import ./rotation { Interval }
import ./sequence { reaches }

pub type TooSoon =
  | yes(last_planted: Year, repeated: Int)
  | no
  | unknown  // The maps can't tell.

// Whether a cell was seen with the crop in a year, which may be before the first.
spec fn had(cell: History, year: Int, crop: Code) -> Bool {
  0 <= year < 16 and crop != unseen and cell.code(year) == crop
}

spec fn may_have_had(cell: History, year: Int, crop: Code) -> Bool {
  not (0 <= year < 16) or cell.code(year) == unseen or cell.code(year) == crop
}

pub spec fn cells_in_both_years(cells: [History], before: Year, year: Year, crop: Code) -> Int {
  cells.count(cell => had(cell, before, crop) and had(cell, year, crop))
}

// Whether a cell is left in its field in a year, whatever a cloud hid.
spec fn is_surely_left(cell: History, year: Year, ignored: Ignored) -> Bool {
  if cell.code(year) == unseen { not ignored.has(true) } else { not ignored[cell.code(year)] }
}

// The question that's asked of one planting, in a field with these cells.
pub spec data Query {
  cells: List<History>,
  year: Year,
  crop: Code,
  interval: Int,
  part_share: Int,
  ignored: Ignored,
}

pub spec fn query(cells: [History], now: Row, interval: Int, rules: Rules) -> Query {
  (year, crop, part_share, ignored) = (now.year, now.crop, rules.part_share, rules.ignored)
  Query { cells, year, crop, interval, part_share, ignored }
}

spec fn Query.field_cells(self) -> Int { count_left(@cells, @year, @ignored) }

// The rule for a `yes`: an earlier planting is of the same crop, too recent, and on enough of the
// same cells.
pub spec fn Query.is_too_soon_after(self, earlier: Row) -> Bool {
  earlier.crop == @crop
    and 0 < @year - earlier.year < @interval
    and 100 * cells_in_both_years(@cells, earlier.year, @year, @crop)
      >= @part_share * @field_cells()
}

// Whether a cell was seen with the crop now, and in a year that gives a `yes`.
spec fn Query.is_counted_for_yes(self, rows: [Row], cell: History) -> Bool {
  had(cell, @year, @crop)
    and any row in rows { @is_too_soon_after(row) and had(cell, row.year, @crop) }
}

// A cell is suspect if it would have the crop now and in an earlier year inside the interval, were
// the crop on it whenever it was unseen.
pub spec fn Query.is_suspect(self, cell: History) -> Bool {
  may_have_had(cell, @year, @crop)
    and any before in @year - @interval + 1..@year { may_have_had(cell, before, @crop) }
}

pub spec fn Query.suspect_cells(self) -> Int { @cells.count(cell => @is_suspect(cell)) }

// How many cells aren't suspect, and are surely left in the field.
pub spec fn Query.innocent_cells(self) -> Int {
  @cells.count(cell => is_surely_left(cell, @year, @ignored) and not @is_suspect(cell))
}

// The rule for a `no`: the suspect cells are too few to be a part of the smallest that the field
// may be, and are no more than half of the planting.
pub spec fn Query.is_cleared(self) -> Bool {
  100 * @suspect_cells() < @part_share * (@suspect_cells() + @innocent_cells())
    and 2 * @suspect_cells() <= count_of(@cells, @year, @crop)
}

// How many of the planting's cells were seen with its crop in earlier years inside the interval.
pub spec fn Query.seen_before(self) -> Int {
  @cells.count(cell => {
    had(cell, @year, @crop)
      and any before in 0..@year { @year - before < @interval and had(cell, before, @crop) }
  })
}

// Whether this is the one answer that the rule gives, beside the plantings in `rows`.
pub spec fn Query.has_answer(self, rows: [Row], answer: TooSoon) -> Bool {
  match answer {
    :yes(last_planted, repeated) => (any row in rows {
      @is_too_soon_after(row) and row.year == last_planted
    })
      and (every row in rows { not @is_too_soon_after(row) or row.year <= last_planted })
      and repeated == @cells.count(cell => @is_counted_for_yes(rows, cell))
    :no => (every row in rows { not @is_too_soon_after(row) }) and @is_cleared()
    :unknown => (every row in rows { not @is_too_soon_after(row) }) and not @is_cleared()
  }
}

// One of a field's plantings, with all that it's judged by.
type Planting {
  land: read Land,
  counted: read Census,
  row: read Row,
  interval: Interval,
  rules: read Rules,
}
  claim @counted.of == @land.histories() and @row.crop != unseen and not @rules.ignored[@row.crop]
  claim @row.field_cells == count_left(@land.histories(), @row.year, @rules.ignored)
  claim 0 < @row.cells == count_of(@land.histories(), @row.year, @row.crop)

spec fn Planting.asked(self) -> Query { query(@land.histories(), @row, @interval, @rules) }

// Gives the first of README.md's answers that fits. `now` is one of the plantings in `rows`.
pub fn judge(
  land: Land,
  counted: Census,
  rows: [Row],
  now: Row,
  interval: Interval,
  rules: Rules,
) -> TooSoon {
  spec cells = land.histories()
  spec asked = query(cells, now, interval, rules)
  proved require counted.of == cells and now.crop != unseen and not rules.ignored[now.crop]
  proved require now.field_cells == asked.field_cells()
  proved require 0 < now.cells == count_of(cells, now.year, now.crop)
  claim asked.has_answer(rows, result)

  planted = Planting { land, counted, row: now, interval, rules }
  if planted.find_repeat(rows) is some((last_planted, repeated)) {
    return :yes(last_planted, repeated)
  }

  if planted.is_cleared() { :no } else { :unknown }
}

// For a `yes`, the latest year that this is too soon after, and how many cells are repeated.
fn Planting.find_repeat(self, rows: [Row]) -> (Year, Int)? {
  spec asked = @asked()
  claim if result is some((last_planted, repeated)) {
    asked.has_answer(rows, :yes(last_planted, repeated))
  } else {
    every row in rows { not asked.is_too_soon_after(row) }
  }

  (year, crop) = (@row.year, @row.crop)

  // This has the crop in each year whose planting is repeated now.
  var earlier = never_seen, last_planted: Year = 0
  for at, row in rows {
    invariant every before in 0..16 {
      is_found = any done in rows[..at] { asked.is_too_soon_after(done) and done.year == before }
      earlier.code(before) == if is_found { crop } else { unseen }
    }

    // `last_planted` is the latest of those years.
    invariant earlier == never_seen or earlier.code(last_planted) == crop
    invariant earlier != never_seen or last_planted == 0
    invariant every later in last_planted + 1..16 { earlier.code(later) == unseen }

    if row.crop != crop or not (0 < year - row.year < @interval) { continue }
    in_both = count_in_both_years(@land, row.year, year, crop)
    if reaches(in_both, @rules.part_share, @row.field_cells) {
      (earlier, last_planted) = (earlier.replaced(row.year, crop), max(last_planted, row.year))
    }
  }

  if earlier == never_seen { return none }
  now = never_seen.replaced(year, crop)
  prove every cell in asked.cells {
    (now.is_confirmed_by(cell) and cell.shares_a_crop(earlier))
      == asked.is_counted_for_yes(rows, cell)
  }

  (last_planted, @land.count(cell => now.is_confirmed_by(cell) & cell.shares_a_crop(earlier)))
}

// How many cells were seen with the crop in both years.
fn count_in_both_years(land: Land, before: Year, year: Year, crop: Code) -> Int {
  proved require crop != unseen
  claim result == cells_in_both_years(land.histories(), before, year, crop)

  both = never_seen.replaced(year, crop).replaced(before, crop)
  land.count(cell => both.is_confirmed_by(cell))
}

// Whether the suspect cells are few enough for a `no`.
fn Planting.is_cleared(self) -> Bool {
  spec asked = @asked()
  claim result == asked.is_cleared()

  // A year before the first is wholly unseen, so all of the planting is suspect.
  if @interval_start() < 0 {
    prove every cell in asked.cells { cell.code(@row.year) != @row.crop or asked.is_suspect(cell) }

    return false
  }

  @is_cleared_by_totals() or @is_cleared_by_cells()
}

// The earliest year that's inside the interval.
fn Planting.interval_start(self) -> Int { @row.year - (@interval - 1) }

// A shortcut, which clears most plantings with no look at the cells. It takes every cell that had
// the crop or was unseen in an earlier year to be suspect, and every cloud to be left out.
fn Planting.is_cleared_by_totals(self) -> Bool {
  spec asked = @asked()
  proved require @interval_start() >= 0
  claim if result { asked.is_cleared() }

  var most_suspects = 0
  spec var earlier = never_seen
  for before in @interval_start()..@row.year {
    invariant has_crop_in_years(earlier, @row.crop, @interval_start(), before)
    invariant asked.cells.count(cell => cell.may_share_a_crop(earlier)) <= most_suspects

    proof one_more_year(asked.cells, earlier, before, @row.crop)
    spec earlier = earlier.replaced(before, @row.crop)
    most_suspects += @counted.cells_with(before, @row.crop) + @counted.cells_with(before, unseen)
  }

  proof words_show_suspects(asked, earlier)
  proof cells_are_shared_out(asked)
  prove asked.suspect_cells() <= most_suspects
  prove asked.suspect_cells() + asked.innocent_cells() >= @row.field_cells - @ignorable_clouds()
  @are_few(most_suspects, @ignorable_clouds())
}

// The exact count. Only the clouds over cells that aren't suspect may be left out.
fn Planting.is_cleared_by_cells(self) -> Bool {
  spec asked = @asked()
  proved require @interval_start() >= 0
  claim result == asked.is_cleared()

  (year, crop) = (@row.year, @row.crop)
  var earlier = never_seen
  for before in @interval_start()..year {
    // It ends with the crop in each earlier year inside the interval.
    invariant has_crop_in_years(earlier, crop, @interval_start(), before)

    earlier = earlier.replaced(before, crop)
  }

  now = never_seen.replaced(year, crop)
  suspects = @land.count(cell => cell.fits(now) & cell.may_share_a_crop(earlier))
  left_out = if @ignorable_clouds() == 0 {
    0
  } else {
    @land.count(cell => (cell.code(year) == unseen) & (not cell.may_share_a_crop(earlier)))
  }

  proof words_show_suspects(asked, earlier)
  proof cells_are_shared_out(asked)
  prove suspects == asked.suspect_cells()
  prove left_out == if @rules.ignored.has(true) { asked.unsuspected_clouds() } else { 0 }
  @are_few(suspects, left_out)
}

// How many of this year's cells are under a cloud that may hide an ignored name.
fn Planting.ignorable_clouds(self) -> Int {
  clouds = @counted.cells_with(@row.year, unseen)
  if clouds > 0 and @rules.ignored.has(true) { clouds } else { 0 }
}

// Whether this many suspect cells allow a `no`, if this many others are left out of the field.
fn Planting.are_few(self, suspects: Int, left_out: Int) -> Bool {
  not reaches(suspects, @rules.part_share, @row.field_cells - left_out)
    and 2 * suspects <= @row.cells
}
