// Why the search misses no usual crops that have the required share.
part of doubt

// Whether choosing these crops keeps every cell that would agree with `usual`.
spec fn allows(cells: [History], chosen: History, usual: History) -> Bool {
  every cell in cells {
    if agrees(cell, never_seen, usual) { cell.fits(chosen) }
  }
}

// Any usual crops that have the required share are the commonest ones in the settled years.
pub proof fn settled_crops_decide(
  cells: [History],
  share: Share,
  commonest: History,
  settled: History,
) {
  require is_commonest(cells, commonest), is_settled(cells, share, commonest, settled)
  claim every usual: History {
    if has_share(cells, share, never_seen, usual) { allows(cells, settled, usual) }
  } by {
    prove every year in 0..16 {
      if has_share(cells, share, never_seen, usual) {
        settled.code(year) == unseen or settled.code(year) == usual.code(year)
      }
    } by {
      year_is_settled(cells, share, commonest, usual, year)
    }
  }

  claim leaves_share(cells, share, settled) or is_disputed(cells, share)
  claim if settled == commonest {
    leaves_share(cells, share, settled) == has_share(cells, share, never_seen, commonest)
  } by {
    prove every cell in cells {
      every year in 0..16 { commonest.code(year) != unseen or cell.code(year) == unseen }
    } by {
      prove count_of(cells, year, cell.code(year)) > 0
    }

    prove every cell in cells { agrees(cell, never_seen, commonest) == cell.fits(commonest) }
  }

  claim every other: History {
    if is_settled(cells, share, commonest, other) { other == settled }
  } by {
    history.codes_decide(other, settled)
  }
}

proof fn year_is_settled(
  cells: [History],
  share: Share,
  commonest: History,
  usual: History,
  year: Year,
) {
  require is_commonest(cells, commonest)
  claim if has_share(cells, share, never_seen, usual) {
    settled_crop(cells, share, commonest, year) == unseen
      or commonest.code(year) == usual.code(year)
  }

  spec agreeing = agreeing_cells(cells, never_seen, usual)
  prove agreeing
    <= count_of(cells, year, unseen)
      + if usual.code(year) == unseen { 0 } else { count_of(cells, year, usual.code(year)) }
  prove commonest.code(year) == unseen
    or commonest.code(year) == usual.code(year)
    or agreeing + count_of(cells, year, commonest.code(year)) <= cells.size
}

proof fn all_are_chosen(cells: [History], chosen: History) {
  require every year in 0..16 {
    chosen.code(year) != unseen or count_of(cells, year, unseen) == cells.size
  }

  claim agreeing_cells(cells, never_seen, chosen) == cells.count(cell => cell.fits(chosen))

  prove every cell in cells { agrees(cell, never_seen, chosen) == cell.fits(chosen) }
}

// If no cell was seen with the usual crop, those that agree were all clouded, and any crop will do.
proof fn some_crop_allows(
  cells: [History],
  chosen: History,
  usual: History,
  year: Year,
  crops: [Code],
) {
  require count_of(cells, year, unseen) < cells.size
  require every crop in 1..16 { count_of(cells, year, crop) == 0 or crops.has(u8(crop)) }
  claim if allows(cells, chosen, usual) {
    any crop in crops { allows(cells, chosen.replaced(year, crop), usual) }
  }

  if cells.first_where(cell => cell.code(year) != unseen and cell.code(year) == usual.code(year))
      is some(cell) {
    prove count_of(cells, year, cell.code(year)) > 0
    prove if allows(cells, chosen, usual) {
      allows(cells, chosen.replaced(year, cell.code(year)), usual)
    }
  } else if cells.first_where(cell => cell.code(year) != unseen) is some(cell) {
    prove count_of(cells, year, cell.code(year)) > 0
    prove if allows(cells, chosen, usual) {
      allows(cells, chosen.replaced(year, cell.code(year)), usual)
    }
  }
}
