// Why nothing that a cloud hid can overturn a row.
part of planting

// Whether `clear` is the same field as `clouded`, with some or all of its unseen cells filled in.
spec fn is_lifted(clear: Land, clouded: Land) -> Bool {
  clear.cells() == clouded.cells()
    and clear.histories().size == clouded.histories().size
    and every at, cell in clouded.histories() { cell.is_confirmed_by(clear.histories()[at]) }
}

// Whether `rows` are all that `judge_field` claims to give this field.
spec fn is_judged(land: Land, years: Size, rules: Rules, rows: [Row]) -> Bool {
  are_the_rows(rows, land, 0, years, rules) and are_compared(rows, land.histories(), rules)
}

proof fn one_is_whole(cells: [History], year: Year, rules: Rules) {
  claim every a: Code, b: Code {
    if is_whole(cells, year, a, rules) and is_whole(cells, year, b, rules) { a == b }
  } by {
    two_are_left(cells, year, a, b, rules.ignored)
  }
}

proof fn two_are_left(cells: [History], year: Year, a: Code, b: Code, ignored: Ignored) {
  claim if a != b and not ignored[a] and not ignored[b] {
    count_of(cells, year, a) + count_of(cells, year, b) <= count_left(cells, year, ignored)
  }
}

// A year that's divided or mixed under clouds wouldn't be whole without them, whatever they hid.
pub proof fn clouds_never_break_a_year(
  clear: Land,
  clouded: Land,
  rules: Rules,
  row: Row,
  lifted: Row,
) {
  require is_lifted(clear, clouded) and lifted.year == row.year
  require row.is_right(clouded.histories(), rules) and lifted.is_right(clear.histories(), rules)
  claim if row.verdict is :divided | :mixed { lifted.verdict != :whole }

  if lifted.verdict == :whole {
    whole_was_possible(clear.histories(), clouded.histories(), row.year, lifted.crop, rules)
  }
}

proof fn whole_was_possible(
  clear: [History],
  clouded: [History],
  year: Year,
  crop: Code,
  rules: Rules,
) {
  require clear.size == clouded.size and is_whole(clear, year, crop, rules)
  require every at, cell in clouded { cell.is_confirmed_by(clear[at]) }
  claim may_be_whole(clouded, year, rules)

  others_stay(clear, clouded, year, crop, rules.ignored)
}

// Lifting clouds may leave fewer cells, but those that were seen with another crop stay.
proof fn others_stay(
  clear: [History],
  clouded: [History],
  year: Year,
  crop: Code,
  ignored: Ignored,
) {
  require clear.size == clouded.size and crop != unseen and not ignored[crop]
  require every at, cell in clouded { cell.is_confirmed_by(clear[at]) }
  claim count_of(clear, year, crop)
    <= count_left(clear, year, ignored)
    <= count_left(clouded, year, ignored)
  claim count_left(clear, year, ignored) - count_of(clear, year, crop)
    >= count_left(clouded, year, ignored)
      - count_of(clouded, year, crop)
      - count_of(clouded, year, unseen)
}

proof fn counts_are_bounded(clear: [History], clouded: [History], year: Year, crop: Code) {
  require clear.size == clouded.size
  require every at, cell in clouded { cell.is_confirmed_by(clear[at]) }
  claim if crop != unseen {
    count_of(clouded, year, crop)
      <= count_of(clear, year, crop)
      <= count_of(clouded, year, crop) + count_of(clouded, year, unseen)
  }
}

// A cell that was seen and not ignored stays so, whatever the clouds beside it hid.
proof fn seen_cells_stay(clear: [History], clouded: [History], year: Year, ignored: Ignored) {
  require clear.size == clouded.size
  require every at, cell in clouded { cell.is_confirmed_by(clear[at]) }
  claim count_left(clear, year, ignored) - count_of(clear, year, unseen)
    >= count_left(clouded, year, ignored) - count_of(clouded, year, unseen)
}

// A planting that's seen under clouds is one without them too.
proof fn planting_stands(clear: Land, clouded: Land, year: Year, crop: Code, rules: Rules) {
  require is_lifted(clear, clouded) and is_planting(clouded, year, crop, rules)
  claim is_planting(clear, year, crop, rules)

  counts_are_bounded(clear.histories(), clouded.histories(), year, crop)
  others_stay(clear.histories(), clouded.histories(), year, crop, rules.ignored)
  seen_cells_stay(clear.histories(), clouded.histories(), year, rules.ignored)
  prove every piece: Piece {
    if is_large_planting(clouded, year, rules, piece) {
      is_large_planting(clear, year, rules, piece)
    }
  }
}

// Lifting clouds never loses a cell that repeats.
proof fn overlaps_only_grow(clear: [History], clouded: [History], year: Year, crop: Code) {
  require clear.size == clouded.size
  require every at, cell in clouded { cell.is_confirmed_by(clear[at]) }
  claim every before: Year {
    cells_in_both_years(clouded, before, year, crop)
      <= cells_in_both_years(clear, before, year, crop)
  }
}

// A planting that's cleared under clouds is cleared once they're lifted, and gives no `yes`.
proof fn doubts_only_shrink(clear: Query, clouded: Query) {
  require clear == Query { ..clouded, cells: clear.cells }
    and clear.cells.size == clouded.cells.size
  require 0 <= clear.part_share <= 100 and clear.crop != unseen and not clear.ignored[clear.crop]
  require every at, cell in clouded.cells { cell.is_confirmed_by(clear.cells[at]) }
  claim if clouded.is_cleared() { clear.is_cleared() } by {
    prove every at, cell in clouded.cells {
      if clear.is_suspect(clear.cells[at]) { clouded.is_suspect(cell) }
    }

    // Fewer cells are suspect, more are innocent, and the planting is no smaller.
    prove clear.suspect_cells() <= clouded.suspect_cells()
    prove clear.innocent_cells() >= clouded.innocent_cells()
    prove count_of(clear.cells, clear.year, clear.crop)
      >= count_of(clouded.cells, clear.year, clear.crop)
    share_grows(
      clear.part_share,
      clear.suspect_cells(),
      clear.innocent_cells(),
      clouded.suspect_cells(),
      clouded.innocent_cells(),
    )
  }

  claim every earlier: Row {
    if clear.is_too_soon_after(earlier) { not clear.is_cleared() }
  } by {
    replanting.cells_are_shared_out(clear)
    prove cells_in_both_years(clear.cells, earlier.year, clear.year, clear.crop)
      <= clear.suspect_cells()
  }
}

// Cells that have a share still have it if there are more of them, and fewer others.
proof fn share_grows(percent: Int, cells: Int, others: Int, more: Int, fewer: Int) {
  require 0 <= percent <= 100 and cells <= more and fewer <= others
  claim if 100 * cells >= percent * (cells + others) { 100 * more >= percent * (more + fewer) }
}

// A `no` stays a `no`, whatever the clouds hid. So does a `yes`, if each patch that was found under
// the clouds is really joined, which is only tested.
pub proof fn clouds_change_no_answer(
  clear: Land,
  clouded: Land,
  years: Size,
  rules: Rules,
  rows: [Row],
  clear_rows: [Row],
  row: Row,
  lifted: Row,
) {
  require is_lifted(clear, clouded)
  require is_judged(clouded, years, rules, rows) and is_judged(clear, years, rules, clear_rows)
  require rows.has(row)
    and clear_rows.has(lifted)
    and (lifted.year, lifted.crop) == (row.year, row.crop)

  claim if row.too_soon is some(:no) { lifted.too_soon is some(:no) }
  claim if row.too_soon is some(:yes(_, _)) and every found in rows {
    found.crop == unseen or is_planting(clouded, found.year, found.crop, rules)
  } {
    lifted.too_soon is some(:yes(_, _))
  }

  prove every found in rows {
    if is_planting(clouded, found.year, found.crop, rules) {
      has_row(clear_rows, found.year, found.crop)
    }
  } by {
    planting_stands(clear, clouded, found.year, found.crop, rules)
  }

  if rules.intervals is some(intervals) and row.crop != unseen {
    others_stay(clear.histories(), clouded.histories(), row.year, row.crop, rules.ignored)
    asked = replanting.query(clouded.histories(), row, intervals[row.crop], rules)
    asked_again = replanting.query(clear.histories(), lifted, intervals[row.crop], rules)
    doubts_only_shrink(asked_again, asked)
    overlaps_only_grow(clear.histories(), clouded.histories(), row.year, row.crop)
    prove every found in rows {
      if asked.is_too_soon_after(found) { asked_again.is_too_soon_after(found) }
    }
  }
}
