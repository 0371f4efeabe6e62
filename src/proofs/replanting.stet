// How the counts behind an answer bound each other. proofs/planting.stet goes on to show that no
// cloud can overturn one.
part of replanting

// Whether a history has the crop in the years `from..to`, and is unseen in the rest.
spec fn has_crop_in_years(years: History, crop: Code, from: Int, to: Int) -> Bool {
  every year in 0..16 {
    years.code(year) == if from <= year < to { crop } else { unseen }
  }
}

// Two tests on a cell's word tell whether it's suspect.
proof fn words_show_suspects(asked: Query, earlier: History) {
  spec now = never_seen.replaced(asked.year, asked.crop)
  spec start = asked.year - asked.interval + 1

  require asked.crop != unseen and start >= 0
  require has_crop_in_years(earlier, asked.crop, start, asked.year)

  claim every cell in asked.cells {
    asked.is_suspect(cell) == (cell.fits(now) and cell.may_share_a_crop(earlier))
  }
}

proof fn one_more_year(cells: [History], earlier: History, year: Year, crop: Code) {
  claim cells.count(cell => cell.may_share_a_crop(earlier.replaced(year, crop)))
    <= cells.count(cell => cell.may_share_a_crop(earlier))
      + count_of(cells, year, crop)
      + count_of(cells, year, unseen)
}

// How many of the cells that are cloudy now aren't suspect.
spec fn Query.unsuspected_clouds(self) -> Int {
  @cells.count(cell => cell.code(@year) == unseen and not @is_suspect(cell))
}

// A cell that's left is suspect, or innocent, or under a cloud that may leave it out.
pub proof fn cells_are_shared_out(asked: Query) {
  require not asked.ignored[asked.crop]
  claim asked.field_cells()
    == asked.suspect_cells()
      + asked.innocent_cells()
      + if asked.ignored.has(true) { asked.unsuspected_clouds() } else { 0 }
}

// The cells that were seen to repeat are among the suspect ones.
pub proof fn seen_are_suspect(asked: Query) { claim asked.seen_before() <= asked.suspect_cells() }

// Only the plantings' years and crops matter to an answer.
pub proof fn same_plantings_same_answer(asked: Query, rows: [Row], others: [Row], answer: TooSoon) {
  require rows.size == others.size and asked.has_answer(rows, answer)
  require every at, row in rows { (others[at].year, others[at].crop) == (row.year, row.crop) }
  claim asked.has_answer(others, answer)

  prove every cell in asked.cells {
    asked.is_counted_for_yes(others, cell) == asked.is_counted_for_yes(rows, cell)
  }
}
