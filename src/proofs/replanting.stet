// How the counts behind an answer bound each other. proofs/planting.stet goes on to show that no
// cloud can overturn one.
part of replanting

proof fn one_more_year(cells: [History], earlier: History, year: Year, crop: Code) {
  claim cells.count(cell => cell.may_share_a_crop(earlier.replaced(year, crop)))
    <= cells.count(cell => cell.may_share_a_crop(earlier))
      + count_of(cells, year, crop)
      + count_of(cells, year, unseen)
}

// A cell that's left is suspect, or innocent, or under a cloud that may leave it out.
pub proof fn cells_are_shared_out(asked: Query) {
  spec clouded =
    asked.cells.count(cell => cell.code(asked.year) == unseen and not asked.is_suspect(cell))

  require not asked.ignored[asked.crop]

  claim asked.field_cells()
    == asked.suspect_cells()
      + asked.innocent_cells()
      + if asked.ignored.has(true) { clouded } else { 0 }
}

// The cells that were seen to repeat are among the suspect ones.
pub proof fn seen_are_suspect(asked: Query) { claim asked.seen_before() <= asked.suspect_cells() }

// Only the plantings' years and crops matter to an answer.
pub proof fn same_plantings_same_answer(asked: Query, rows: [Row], others: [Row], answer: TooSoon) {
  require rows.size == others.size and asked.has_answer(rows, answer)
  require every at, row in rows { (others[at].year, others[at].crop) == (row.year, row.crop) }
  claim asked.has_answer(others, answer)

  prove every cell in asked.cells {
    asked.is_counted_for_yes(others, cell) == asked.is_counted_for_yes(rows, cell)
  }
}
