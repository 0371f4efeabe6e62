// Decides whether a planting came too soon after an earlier one of its crop.
part proofs/replanting

import ./census { Census, Ignored, count_left, count_of }
import ./history { Code, History, Year, never_seen, unseen }
import ./land { Land }
import ./planting { Row, Rules }
import ./rotation { Interval }
import ./sequence { reaches }

pub type TooSoon =
  | yes(last_planted: Year, repeated: Int)
  | no
  | unknown  // The maps can't tell.

// Whether a cell was seen with the crop in a year, which may be before the first.
spec fn had(cell: History, year: Int, crop: Code) -> Bool {
  0 <= year < 16 and crop != unseen and cell.code(year) == crop
}

spec fn may_have_had(cell: History, year: Int, crop: Code) -> Bool {
  not (0 <= year < 16) or cell.code(year) == unseen or cell.code(year) == crop
}

pub spec fn cells_in_both_years(cells: [History], before: Year, year: Year, crop: Code) -> Int {
  cells.count(cell => had(cell, before, crop) and had(cell, year, crop))
}

// Whether a cell is left in its field in a year, whatever a cloud hid.
spec fn is_surely_left(cell: History, year: Year, ignored: Ignored) -> Bool {
  if cell.code(year) == unseen { not ignored.has(true) } else { not ignored[cell.code(year)] }
}

// The question that's asked of one planting, in a field with these cells.
pub spec data Query {
  cells: List<History>,
  year: Year,
  crop: Code,
  interval: Int,
  part_share: Int,
  ignored: Ignored,
}

pub spec fn query(cells: [History], now: Row, interval: Int, rules: Rules) -> Query {
  (year, crop, part_share, ignored) = (now.year, now.crop, rules.part_share, rules.ignored)
  Query { cells, year, crop, interval, part_share, ignored }
}

spec fn Query.field_cells(self) -> Int { count_left(@cells, @year, @ignored) }

// The rule for a `yes`: an earlier planting is of the same crop, too recent, and on enough of the
// same cells.
pub spec fn Query.is_too_soon_after(self, earlier: Row) -> Bool {
  earlier.crop == @crop
    and 0 < @year - earlier.year < @interval
    and 100 * cells_in_both_years(@cells, earlier.year, @year, @crop)
      >= @part_share * @field_cells()
}

// Whether a cell was seen with the crop now, and in a year that gives a `yes`.
spec fn Query.is_counted_for_yes(self, rows: [Row], cell: History) -> Bool {
  had(cell, @year, @crop)
    and any row in rows { @is_too_soon_after(row) and had(cell, row.year, @crop) }
}

// A cell is suspect if it would have the crop now and in an earlier year inside the interval, were
// the crop on it whenever it was unseen.
pub spec fn Query.is_suspect(self, cell: History) -> Bool {
  may_have_had(cell, @year, @crop)
    and any before in @year - @interval + 1..@year { may_have_had(cell, before, @crop) }
}

pub spec fn Query.suspect_cells(self) -> Int { @cells.count(cell => @is_suspect(cell)) }

// How many cells aren't suspect, and are surely left in the field.
pub spec fn Query.innocent_cells(self) -> Int {
  @cells.count(cell => is_surely_left(cell, @year, @ignored) and not @is_suspect(cell))
}

// The rule for a `no`: the suspect cells are too few to be a part of the smallest that the field
// may be, and are no more than half of the planting.
pub spec fn Query.is_cleared(self) -> Bool {
  100 * @suspect_cells() < @part_share * (@suspect_cells() + @innocent_cells())
    and 2 * @suspect_cells() <= count_of(@cells, @year, @crop)
}

// How many of the planting's cells were seen with its crop in earlier years inside the interval.
pub spec fn Query.seen_before(self) -> Int {
  @cells.count(cell => {
    had(cell, @year, @crop)
      and any before in 0..@year { @year - before < @interval and had(cell, before, @crop) }
  })
}

// Whether this is the one answer that the rule gives, beside the plantings in `rows`.
pub spec fn Query.has_answer(self, rows: [Row], answer: TooSoon) -> Bool {
  match answer {
    :yes(last_planted, repeated) => (any row in rows {
      @is_too_soon_after(row) and row.year == last_planted
    })
      and (every row in rows { not @is_too_soon_after(row) or row.year <= last_planted })
      and repeated == @cells.count(cell => @is_counted_for_yes(rows, cell))
    :no => (every row in rows { not @is_too_soon_after(row) }) and @is_cleared()
    :unknown => (every row in rows { not @is_too_soon_after(row) }) and not @is_cleared()
  }
}

// `now` is one of the plantings in `rows`.
pub fn judge(
  land: Land,
  counted: Census,
  rows: [Row],
  now: Row,
  interval: Interval,
  rules: Rules,
) -> TooSoon {
  spec cells = land.histories()
  spec asked = query(cells, now, interval, rules)
  proved require counted.of == cells and now.crop != unseen and not rules.ignored[now.crop]
  proved require now.field_cells == asked.field_cells()
  proved require 0 < now.cells == count_of(cells, now.year, now.crop)
  claim asked.has_answer(rows, result)

  (year, crop, part_share) = (now.year, now.crop, rules.part_share)

  // This has the crop in each year whose planting is repeated now.
  var earlier = never_seen, last_planted: Year = 0
  for at, row in rows {
    invariant every before in 0..16 {
      is_found = any done in rows[..at] { asked.is_too_soon_after(done) and done.year == before }
      earlier.code(before) == if is_found { crop } else { unseen }
    }

    // `last_planted` is the latest of those years.
    invariant earlier == never_seen or earlier.code(last_planted) == crop
    invariant earlier != never_seen or last_planted == 0
    invariant every later in last_planted + 1..16 { earlier.code(later) == unseen }

    if row.crop != crop or not (0 < year - row.year < interval) { continue }
    if reaches(count_in_both_years(land, row.year, year, crop), part_share, now.field_cells) {
      (earlier, last_planted) = (earlier.replaced(row.year, crop), max(last_planted, row.year))
    }
  }

  if earlier != never_seen {
    planted = never_seen.replaced(year, crop)
    prove every cell in cells {
      (planted.is_confirmed_by(cell) and cell.shares_a_crop(earlier))
        == asked.is_counted_for_yes(rows, cell)
    }

    repeated = land.count(cell => planted.is_confirmed_by(cell) & cell.shares_a_crop(earlier))
    return :yes(last_planted, repeated)
  }

  if is_cleared(land, counted, now, interval, rules) { :no } else { :unknown }
}

// How many cells were seen with the crop in both years.
fn count_in_both_years(land: Land, before: Year, year: Year, crop: Code) -> Int {
  proved require crop != unseen
  claim result == cells_in_both_years(land.histories(), before, year, crop)

  both = never_seen.replaced(year, crop).replaced(before, crop)
  land.count(cell => both.is_confirmed_by(cell))
}

// Whether few enough cells would have the crop now and in any earlier year inside the interval, if
// it were on every unseen cell. A cloud over a cell that can't repeat may hide an ignored name
// instead, and then the field is smaller.
fn is_cleared(land: Land, counted: Census, now: Row, interval: Interval, rules: Rules) -> Bool {
  spec cells = land.histories()
  spec asked = query(cells, now, interval, rules)
  proved require counted.of == cells and now.crop != unseen and not rules.ignored[now.crop]
  proved require now.field_cells == asked.field_cells()
  proved require 0 < now.cells == count_of(cells, now.year, now.crop)
  claim result == asked.is_cleared()

  (year, crop, first) = (now.year, now.crop, now.year - (interval - 1))
  proof cells_are_shared_out(asked)

  // A year before the first is wholly unseen, so all of the planting may be repeated.
  if first < 0 {
    prove every cell in cells { cell.code(year) != crop or asked.is_suspect(cell) } by {
      prove may_have_had(cell, first, crop)
    }

    return false
  }

  // This has the crop in each earlier year inside the interval.
  var earlier = never_seen, most_suspects = 0
  for before in first..year {
    invariant every other in 0..16 {
      earlier.code(other) == if first <= other < before { crop } else { unseen }
    }

    invariant cells.count(cell => cell.may_share_a_crop(earlier)) <= most_suspects

    proof one_more_year(cells, earlier, before, crop)
    earlier = earlier.replaced(before, crop)
    most_suspects += counted.cells_with(before, crop) + counted.cells_with(before, unseen)
  }

  planted = never_seen.replaced(year, crop)
  prove every cell in cells {
    asked.is_suspect(cell) == (cell.fits(planted) and cell.may_share_a_crop(earlier))
  }

  // The earlier years' counts usually settle it, with no look at the cells.
  clouds = counted.cells_with(year, unseen)
  ignorable_clouds = if clouds > 0 and rules.ignored.has(true) { clouds } else { 0 }
  prove asked.suspect_cells() <= most_suspects
  prove asked.suspect_cells() + asked.innocent_cells() >= now.field_cells - ignorable_clouds
  if are_few(most_suspects, now, ignorable_clouds, rules) { return true }

  suspects = land.count(cell => cell.fits(planted) & cell.may_share_a_crop(earlier))
  innocent_clouds = if ignorable_clouds == 0 {
    0
  } else {
    land.count(cell => (cell.code(year) == unseen) & (not cell.may_share_a_crop(earlier)))
  }

  prove suspects == asked.suspect_cells()
    and suspects + asked.innocent_cells() == now.field_cells - innocent_clouds
  are_few(suspects, now, innocent_clouds, rules)
}

// Whether this many suspect cells allow a `no`, if this many others are left out of the field.
fn are_few(suspects: Int, now: Row, left_out: Int, rules: Rules) -> Bool {
  not reaches(suspects, rules.part_share, now.field_cells - left_out) and 2 * suspects <= now.cells
}
