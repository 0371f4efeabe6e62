// Decides whether a planting came too soon after an earlier one of its crop.
import ./census { Census, Ignored, count_left, count_of }
import ./history { Code, History, Year, never_seen, unseen }
import ./land { Land }
import ./planting { Row, Rules }
import ./rotation { Interval }
import ./sequence { reaches }

pub type TooSoon =
  | yes(last_planted: Year, repeated: Int)
  | no
  | unknown  // The maps can't tell.

// Whether a cell was seen with the crop in a year, which may be before the first.
spec fn had(cell: History, year: Int, crop: Code) -> Bool {
  0 <= year < 16 and crop != unseen and cell.code(year) == crop
}

spec fn may_have_had(cell: History, year: Int, crop: Code) -> Bool {
  not (0 <= year < 16) or cell.code(year) == unseen or cell.code(year) == crop
}

spec fn cells_that_repeat(cells: [History], before: Year, year: Year, crop: Code) -> Int {
  cells.count(cell => had(cell, before, crop) and had(cell, year, crop))
}

spec fn cells_that_may_repeat(cells: [History], before: Int, year: Year, crop: Code) -> Int {
  cells.count(cell => may_have_had(cell, before, crop) and may_have_had(cell, year, crop))
}

spec fn other_clouds(cells: [History], before: Int, year: Year, crop: Code) -> Int {
  cells.count(cell => cell.code(year) == unseen and not may_have_had(cell, before, crop))
}

// Whether a cell is left in its field in a year, whatever a cloud hid.
spec fn is_surely_left(cell: History, year: Year, ignored: Ignored) -> Bool {
  if cell.code(year) == unseen { not ignored.has(true) } else { not ignored[cell.code(year)] }
}

// How many cells are surely left, and surely didn't have the crop in both years.
spec fn cells_that_differ(
  cells: [History],
  before: Int,
  year: Year,
  crop: Code,
  ignored: Ignored,
) -> Int {
  cells.count(cell => {
    is_surely_left(cell, year, ignored)
      and not (may_have_had(cell, before, crop) and may_have_had(cell, year, crop))
  })
}

// The question that's asked of one planting, in a field with these cells.
pub spec data Query {
  cells: List<History>,
  year: Year,
  crop: Code,
  interval: Int,
  part_share: Int,
  ignored: Ignored,
}

pub spec fn query(cells: [History], now: Row, interval: Int, rules: Rules) -> Query {
  (year, crop, part_share, ignored) = (now.year, now.crop, rules.part_share, rules.ignored)
  Query { cells, year, crop, interval, part_share, ignored }
}

spec fn Query.field_cells(self) -> Int { count_left(@cells, @year, @ignored) }

// Whether an earlier planting is of the same crop, too recent, and on enough of the same cells.
pub spec fn Query.repeats(self, earlier: Row) -> Bool {
  earlier.crop == @crop
    and 0 < @year - earlier.year < @interval
    and 100 * cells_that_repeat(@cells, earlier.year, @year, @crop) >= @part_share * @field_cells()
}

spec fn Query.may_repeat(self, before: Int) -> Bool {
  possible = cells_that_may_repeat(@cells, before, @year, @crop)
  others = cells_that_differ(@cells, before, @year, @crop, @ignored)
  100 * possible >= @part_share * (possible + others)
}

// Whether a cell would have the crop now and in an earlier year inside the interval, if the crop
// were on it whenever it was unseen.
spec fn Query.may_be_repeated(self, cell: History) -> Bool {
  may_have_had(cell, @year, @crop)
    and any before in @year - @interval + 1..@year { may_have_had(cell, before, @crop) }
}

spec fn Query.possible(self) -> Int { @cells.count(cell => @may_be_repeated(cell)) }

// How many cells are surely left, and surely aren't repeated.
spec fn Query.others(self) -> Int {
  @cells.count(cell => is_surely_left(cell, @year, @ignored) and not @may_be_repeated(cell))
}

spec fn Query.is_ruled_out(self) -> Bool {
  100 * @possible() < @part_share * (@possible() + @others())
    and 2 * @possible() <= count_of(@cells, @year, @crop)
}

// How many of the planting's cells were seen with its crop in earlier years inside the interval.
pub spec fn Query.seen_before(self) -> Int {
  @cells.count(cell => {
    had(cell, @year, @crop)
      and any before in 0..@year { @year - before < @interval and had(cell, before, @crop) }
  })
}

spec fn Query.is_repeated(self, rows: [Row], cell: History) -> Bool {
  had(cell, @year, @crop) and any row in rows { @repeats(row) and had(cell, row.year, @crop) }
}

// Whether this is the one answer that the rule gives, beside the plantings in `rows`.
pub spec fn Query.has_answer(self, rows: [Row], answer: TooSoon) -> Bool {
  match answer {
    :yes(last_planted, repeated) => (any row in rows { @repeats(row) and row.year == last_planted })
      and (every row in rows { not @repeats(row) or row.year <= last_planted })
      and repeated == @cells.count(cell => @is_repeated(rows, cell))
    :no => (every row in rows { not @repeats(row) }) and @is_ruled_out()
    :unknown => (every row in rows { not @repeats(row) }) and not @is_ruled_out()
  }
}

// `now` is one of the plantings in `rows`.
pub fn judge(
  land: Land,
  counted: Census,
  rows: [Row],
  now: Row,
  interval: Interval,
  rules: Rules,
) -> TooSoon {
  spec cells = land.histories()
  spec asked = query(cells, now, interval, rules)
  proved require counted.of == cells and now.crop != unseen and not rules.ignored[now.crop]
  proved require now.field_cells == asked.field_cells()
  proved require 0 < now.cells == count_of(cells, now.year, now.crop)
  claim asked.has_answer(rows, result)

  (year, crop, part_share) = (now.year, now.crop, rules.part_share)

  // This has the crop in each year whose planting is repeated now.
  var earlier = never_seen, last_planted: Year = 0
  for at, row in rows {
    invariant every before in 0..16 {
      is_found = any done in rows[..at] { asked.repeats(done) and done.year == before }
      earlier.code(before) == if is_found { crop } else { unseen }
    }

    // `last_planted` is the latest of those years.
    invariant earlier == never_seen or earlier.code(last_planted) == crop
    invariant earlier != never_seen or last_planted == 0
    invariant every later in last_planted + 1..16 { earlier.code(later) == unseen }

    if row.crop != crop or not (0 < year - row.year < interval) { continue }
    if reaches(count_twice(land, row.year, year, crop), part_share, now.field_cells) {
      (earlier, last_planted) = (earlier.replaced(row.year, crop), max(last_planted, row.year))
    }
  }

  if earlier != never_seen {
    planted = never_seen.replaced(year, crop)
    prove every cell in cells {
      (planted.is_confirmed_by(cell) and cell.shares_a_crop(earlier))
        == asked.is_repeated(rows, cell)
    }

    repeated = land.count(cell => planted.is_confirmed_by(cell) & cell.shares_a_crop(earlier))
    return :yes(last_planted, repeated)
  }

  // A year before the first is wholly unseen, so it could have had the crop on any cell.
  first = year - (interval - 1)
  possible = counted.cells_with(year, crop) + counted.cells_with(year, unseen)
  prove every before in first..0 {
    cells_that_may_repeat(cells, before, year, crop) == possible
      and possible + cells_that_differ(cells, before, year, crop, rules.ignored) == now.field_cells
  } by {
    cells_are_shared_out(cells, before, year, crop, rules.ignored)
  }

  if first < 0 and reaches(possible, part_share, now.field_cells) { return :unknown }

  for before in max(first, 0)..year {
    invariant every done in first..before { not asked.may_repeat(done) }

    if could_repeat(land, counted, before, now, rules) { return :unknown }
  }

  :no
}

// How many cells were seen with the crop in both years.
fn count_twice(land: Land, before: Year, year: Year, crop: Code) -> Int {
  proved require crop != unseen
  claim result == cells_that_repeat(land.histories(), before, year, crop)

  twice = never_seen.replaced(year, crop).replaced(before, crop)
  land.count(cell => twice.is_confirmed_by(cell))
}

// Whether enough cells would have the crop in both years, if it were on every unseen cell of both.
// A cloud over a cell that can't repeat may hide an ignored name instead, and then fewer are
// enough.
fn could_repeat(land: Land, counted: Census, before: Year, now: Row, rules: Rules) -> Bool {
  spec cells = land.histories()
  spec possible = cells_that_may_repeat(cells, before, now.year, now.crop)
  spec others = cells_that_differ(cells, before, now.year, now.crop, rules.ignored)
  proved require counted.of == cells and now.crop != unseen and not rules.ignored[now.crop]
  proved require now.field_cells == count_left(cells, now.year, rules.ignored)
  claim result == (100 * possible >= rules.part_share * (possible + others))

  (year, crop, part_share) = (now.year, now.crop, rules.part_share)
  proof cells_are_shared_out(cells, before, year, crop, rules.ignored)
  clouds = counted.cells_with(year, unseen)
  may_go = if clouds > 0 and rules.ignored.has(true) { clouds } else { 0 }

  // The earlier year's counts usually settle it, with no look at the cells.
  at_most = counted.cells_with(before, crop) + counted.cells_with(before, unseen)
  prove possible <= at_most and possible + others >= now.field_cells - may_go
  if not reaches(at_most, part_share, now.field_cells - may_go) { return false }

  gone = if may_go == 0 { 0 } else { count_other_clouds(land, before, year, crop) }
  prove possible + others == now.field_cells - gone
  reaches(count_possible(land, before, year, crop), part_share, now.field_cells - gone)
}

// How many cells may have had the crop in both years.
fn count_possible(land: Land, before: Year, year: Year, crop: Code) -> Int {
  proved require crop != unseen
  claim result == cells_that_may_repeat(land.histories(), before, year, crop)

  twice = never_seen.replaced(year, crop).replaced(before, crop)
  land.count(cell => cell.fits(twice))
}

// How many cells are unseen in `year`, and were seen with something other than the crop before.
fn count_other_clouds(land: Land, before: Year, year: Year, crop: Code) -> Int {
  claim result == other_clouds(land.histories(), before, year, crop)

  land.count(cell => {
    (cell.code(year) == unseen) & (cell.code(before) != unseen) & (cell.code(before) != crop)
  })
}

// A cell that's left may repeat, or surely differs, or is under a cloud that may leave it out.
proof fn cells_are_shared_out(
  cells: [History],
  before: Int,
  year: Year,
  crop: Code,
  ignored: Ignored,
) {
  spec possible = cells_that_may_repeat(cells, before, year, crop)
  spec others = cells_that_differ(cells, before, year, crop, ignored)
  spec clouded = other_clouds(cells, before, year, crop)

  require not ignored[crop]

  claim count_left(cells, year, ignored)
    == possible + others + if ignored.has(true) { clouded } else { 0 }
}

// Only the plantings' years and crops matter to an answer.
pub proof fn same_plantings_same_answer(asked: Query, rows: [Row], others: [Row], answer: TooSoon) {
  require rows.size == others.size and asked.has_answer(rows, answer)
  require every at, row in rows { (others[at].year, others[at].crop) == (row.year, row.crop) }
  claim asked.has_answer(others, answer)

  prove every cell in asked.cells {
    asked.is_repeated(others, cell) == asked.is_repeated(rows, cell)
  }
}

// Lifting clouds never loses a cell that repeats, and never adds one that may.
pub proof fn overlaps_are_bounded(clear: [History], clouded: [History], year: Year, crop: Code) {
  require clear.size == clouded.size
  require every at, cell in clouded { cell.is_confirmed_by(clear[at]) }
  claim every before: Year {
    cells_that_repeat(clouded, before, year, crop)
      <= cells_that_repeat(clear, before, year, crop)
      <= cells_that_may_repeat(clear, before, year, crop)
  }

  claim every before: Int {
    cells_that_may_repeat(clear, before, year, crop)
      <= cells_that_may_repeat(clouded, before, year, crop)
  }
}

// A year that may have had a repeat once the clouds are lifted already may have under them.
pub proof fn doubts_only_shrink(clear: Query, clouded: Query) {
  require clear == Query { ..clouded, cells: clear.cells }
    and clear.cells.size == clouded.cells.size
  require 0 <= clear.part_share <= 100 and not clear.ignored[clear.crop]
  require every at, cell in clouded.cells { cell.is_confirmed_by(clear.cells[at]) }
  claim every before: Int {
    if clear.may_repeat(before) { clouded.may_repeat(before) }
  } by {
    (year, crop, ignored) = (clear.year, clear.crop, clear.ignored)
    overlaps_are_bounded(clear.cells, clouded.cells, year, crop)
    share_grows(
      clear.part_share,
      cells_that_may_repeat(clear.cells, before, year, crop),
      cells_that_differ(clear.cells, before, year, crop, ignored),
      cells_that_may_repeat(clouded.cells, before, year, crop),
      cells_that_differ(clouded.cells, before, year, crop, ignored),
    )
  }

  claim every earlier: Row {
    if clear.repeats(earlier) { clear.may_repeat(earlier.year) }
  } by {
    cells_are_shared_out(clear.cells, earlier.year, clear.year, clear.crop, clear.ignored)
  }
}

// Cells that have a share still have it if there are more of them, and fewer others.
proof fn share_grows(percent: Int, cells: Int, others: Int, more: Int, fewer: Int) {
  require 0 <= percent <= 100 and cells <= more and fewer <= others
  claim if 100 * cells >= percent * (cells + others) { 100 * more >= percent * (more + fewer) }
}
