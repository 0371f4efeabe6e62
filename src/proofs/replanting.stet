// How the counts behind an answer bound each other. proofs/planting.stet goes on to show that no
// cloud can overturn one.
part of replanting

proof fn one_more_year(cells: [History], earlier: History, year: Year, crop: Code) {
  claim cells.count(cell => cell.may_share_a_crop(earlier.replaced(year, crop)))
    <= cells.count(cell => cell.may_share_a_crop(earlier))
      + count_of(cells, year, crop)
      + count_of(cells, year, unseen)
}

// A cell that's left may repeat, or surely doesn't, or is under a cloud that may leave it out.
pub proof fn cells_are_shared_out(asked: Query) {
  spec clouded =
    asked.cells.count(cell => cell.code(asked.year) == unseen and not asked.may_be_repeated(cell))

  require not asked.ignored[asked.crop]

  claim asked.field_cells()
    == asked.possible() + asked.others() + if asked.ignored.has(true) { clouded } else { 0 }
}

// The cells that were seen to repeat are among those that may.
pub proof fn seen_is_possible(asked: Query) { claim asked.seen_before() <= asked.possible() }

// Only the plantings' years and crops matter to an answer.
pub proof fn same_plantings_same_answer(asked: Query, rows: [Row], others: [Row], answer: TooSoon) {
  require rows.size == others.size and asked.has_answer(rows, answer)
  require every at, row in rows { (others[at].year, others[at].crop) == (row.year, row.crop) }
  claim asked.has_answer(others, answer)

  prove every cell in asked.cells {
    asked.is_repeated(others, cell) == asked.is_repeated(rows, cell)
  }
}
