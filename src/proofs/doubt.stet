// Why the search finds the first usual crops that have the required share, and misses none.
part of doubt

// Whether choosing these crops keeps every cell that would agree with `usual`.
spec fn allows(cells: [History], chosen: History, usual: History) -> Bool {
  every cell in cells {
    if agrees(cell, never_seen, usual) { cell.fits(chosen) }
  }
}

spec fn is_dead_end(cells: [History], share: Share, chosen: History) -> Bool {
  every usual: History {
    if allows(cells, chosen, usual) { not has_share(cells, share, never_seen, usual) }
  }
}

// Whether a year was seen, and has no crop chosen for it yet.
spec fn is_unchosen(cells: [History], chosen: History, year: Year) -> Bool {
  chosen.code(year) == unseen and count_of(cells, year, unseen) < cells.size
}

spec fn is_next_year(cells: [History], chosen: History, year: Year) -> Bool {
  is_unchosen(cells, chosen, year)
    and every earlier in 0..year { not is_unchosen(cells, chosen, earlier) }
}

// Whether these are just the crops that were seen in a year, with the preferred ones first.
spec fn is_ranking(cells: [History], year: Year, crops: [Code]) -> Bool {
  (every crop in crops { crop != unseen and count_of(cells, year, crop) > 0 })
    and (every crop in 1..16 { count_of(cells, year, crop) == 0 or crops.has(u8(crop)) })
    and every j in 0..crops.size {
      every i in 0..j { is_preferred(cells, year, crops[i], crops[j]) }
    }
}

// Whether `usual` is the first way to go on from `chosen` that leaves the required share.
spec fn is_first_from(cells: [History], share: Share, chosen: History, usual: History) -> Bool {
  has_share(cells, share, never_seen, usual)
    and (every year in 0..16 {
      is_unchosen(cells, chosen, year) or usual.code(year) == chosen.code(year)
    })
    and every other: History {
      every year in 0..16 {
        if is_unchosen(cells, chosen, year)
            and comes_before(cells, other, usual, year)
            and allows(cells, chosen, other) {
          not has_share(cells, share, never_seen, other)
        }
      }
    }
}

// The first crop that isn't a dead end leads to the first choice.
proof fn first_crop_is_first(
  cells: [History],
  share: Share,
  chosen: History,
  year: Year,
  crops: [Code],
  n: Int,
  usual: History,
) {
  require is_next_year(cells, chosen, year), is_ranking(cells, year, crops), 0 <= n < crops.size
  require every tried in crops[..n] { is_dead_end(cells, share, chosen.replaced(year, tried)) }
  require is_first_from(cells, share, chosen.replaced(year, crops[n]), usual)
  claim is_first_from(cells, share, chosen, usual)
  claim not is_dead_end(cells, share, chosen.replaced(year, crops[n]))

  prove usual.code(year) == crops[n]
  prove every other: History {
    if allows(cells, chosen, other) {
      allows(cells, chosen.replaced(year, other.code(year)), other)
    }
  }

  prove every other: History {
    if comes_before(cells, other, usual, year) { crops[..n].has(other.code(year)) }
  }
}

// No crop is preferred to the commonest, so no choice can come first by a settled year.
proof fn first_is_usual(cells: [History], share: Share, commonest: History, usual: History) {
  require is_commonest(cells, commonest)
  claim every settled: History {
    if is_settled(cells, share, commonest, settled)
        and is_first_from(cells, share, settled, usual) {
      is_usual(cells, share, usual)
    }
  } by {
    settled_crops_decide(cells, share, commonest, settled)
    prove every year in 0..16 {
      is_unchosen(cells, settled, year) or settled.code(year) == commonest.code(year)
    }
  }
}

pub proof fn commonest_is_first(cells: [History], share: Share, commonest: History) {
  require is_commonest(cells, commonest)
  claim is_usual(cells, share, commonest) == has_share(cells, share, never_seen, commonest)
}

pub proof fn one_is_usual(cells: [History], share: Share, a: History, b: History) {
  require is_usual(cells, share, a), is_usual(cells, share, b)
  claim a == b

  history.codes_decide(a, b)
  if range_list(0, 16).find_where(year => 0 <= year < 16 and a.code(year) != b.code(year))
      is some(year) {
    prove comes_before(cells, a, b, year) or comes_before(cells, b, a, year)
  }
}

// Any usual crops that have the required share are the commonest ones in the settled years.
pub proof fn settled_crops_decide(
  cells: [History],
  share: Share,
  commonest: History,
  settled: History,
) {
  require is_commonest(cells, commonest), is_settled(cells, share, commonest, settled)
  claim every usual: History {
    if has_share(cells, share, never_seen, usual) { allows(cells, settled, usual) }
  } by {
    prove every year in 0..16 {
      if has_share(cells, share, never_seen, usual) {
        settled.code(year) == unseen or settled.code(year) == usual.code(year)
      }
    } by {
      year_is_settled(cells, share, commonest, usual, year)
    }
  }

  claim leaves_share(cells, share, settled) or is_disputed(cells, share)
  claim if settled == commonest {
    leaves_share(cells, share, settled) == has_share(cells, share, never_seen, commonest)
  } by {
    prove every cell in cells {
      every year in 0..16 { commonest.code(year) != unseen or cell.code(year) == unseen }
    } by {
      prove count_of(cells, year, cell.code(year)) > 0
    }

    prove every cell in cells { agrees(cell, never_seen, commonest) == cell.fits(commonest) }
  }

  claim every other: History {
    if is_settled(cells, share, commonest, other) { other == settled }
  } by {
    history.codes_decide(other, settled)
  }
}

proof fn year_is_settled(
  cells: [History],
  share: Share,
  commonest: History,
  usual: History,
  year: Year,
) {
  require is_commonest(cells, commonest)
  claim if has_share(cells, share, never_seen, usual) {
    settled_crop(cells, share, commonest, year) == unseen
      or commonest.code(year) == usual.code(year)
  }

  spec agreeing = agreeing_cells(cells, never_seen, usual)
  prove agreeing
    <= count_of(cells, year, unseen)
      + if usual.code(year) == unseen { 0 } else { count_of(cells, year, usual.code(year)) }
  prove commonest.code(year) == unseen
    or commonest.code(year) == usual.code(year)
    or agreeing + count_of(cells, year, commonest.code(year)) <= cells.size
}

proof fn all_are_chosen(cells: [History], share: Share, chosen: History) {
  require every year in 0..16 { not is_unchosen(cells, chosen, year) }
  claim has_share(cells, share, never_seen, chosen) == leaves_share(cells, share, chosen)

  prove every cell in cells { agrees(cell, never_seen, chosen) == cell.fits(chosen) }
}

// If no cell was seen with the usual crop, those that agree were all clouded, and any crop will do.
proof fn some_crop_allows(
  cells: [History],
  chosen: History,
  usual: History,
  year: Year,
  crops: [Code],
) {
  require count_of(cells, year, unseen) < cells.size
  require every crop in 1..16 { count_of(cells, year, crop) == 0 or crops.has(u8(crop)) }
  claim if allows(cells, chosen, usual) {
    any crop in crops { allows(cells, chosen.replaced(year, crop), usual) }
  }

  if cells.first_where(cell => cell.code(year) != unseen and cell.code(year) == usual.code(year))
      is some(cell) {
    prove count_of(cells, year, cell.code(year)) > 0
    prove if allows(cells, chosen, usual) {
      allows(cells, chosen.replaced(year, cell.code(year)), usual)
    }
  } else if cells.first_where(cell => cell.code(year) != unseen) is some(cell) {
    prove count_of(cells, year, cell.code(year)) > 0
    prove if allows(cells, chosen, usual) {
      allows(cells, chosen.replaced(year, cell.code(year)), usual)
    }
  }
}

// How many tries go to the crops in `tried`, up to this code.
spec fn tries_spent(
  cells: [History],
  share: Share,
  chosen: History,
  year: Year,
  tried: [Code],
  crop: Code,
) -> Int {
  decreases crop

  if crop == unseen { return 0 }
  others = tries_spent(cells, share, chosen, year, tried, crop - 1)
  if not tried.has(crop) { return others }
  others + 1 + tries_needed(cells, share, chosen.replaced(year, crop))
}

proof fn next_crop_is_spent(
  cells: [History],
  share: Share,
  chosen: History,
  year: Year,
  crops: [Code],
  n: Int,
  last: Code,
) {
  decreases last
  require is_ranking(cells, year, crops), 0 <= n < crops.size
  claim tries_spent(cells, share, chosen, year, crops[..n + 1], last)
    == tries_spent(cells, share, chosen, year, crops[..n], last)
      + if crops[n] <= last {
        1 + tries_needed(cells, share, chosen.replaced(year, crops[n]))
      } else {
        0
      }

  if last != unseen {
    next_crop_is_spent(cells, share, chosen, year, crops, n, last - 1)
  }
}

// The first `n` crops all had to be tried, if those before the last of them were dead ends. No more
// have to be, if there are no more or the last isn't a dead end.
proof fn tries_add_up(
  cells: [History],
  share: Share,
  chosen: History,
  year: Year,
  crops: [Code],
  n: Int,
  last: Code,
) {
  spec spent = tries_spent(cells, share, chosen, year, crops[..n], last)
  spec needed = tries_up_to(cells, share, chosen, year, last)

  decreases last
  require chosen.code(year) == unseen, is_ranking(cells, year, crops), 0 <= n <= crops.size
  require every i in 0..n - 1 { is_dead_end(cells, share, chosen.replaced(year, crops[i])) }

  claim spent <= needed and if n == 0 { spent == 0 }
  claim if n == crops.size
      or (n > 0 and not is_dead_end(cells, share, chosen.replaced(year, crops[n - 1]))) {
    spent == needed
  }

  if last != unseen {
    tries_add_up(cells, share, chosen, year, crops, n, last - 1)
    if crops.find(last) is some(at) {
      prove every better in 1..16 {
        is_preferred(cells, year, u8(better), last) == crops[..at].has(u8(better))
      }

      prove crops[..n].has(last) == (at < n)
      prove if at < n { is_tried(cells, share, chosen, year, last) }
    }
  }
}

proof fn next_year_is_tried(cells: [History], share: Share, chosen: History, year: Year) {
  require is_next_year(cells, chosen, year), leaves_share(cells, share, chosen)
  claim tries_needed(cells, share, chosen) == tries_up_to(cells, share, chosen, year, 15)

  prove range_list(0, 16)[year] == year
}

spec fn unchosen_years(cells: [History], chosen: History) -> Int {
  range_list(0, 16).count(year => 0 <= year < 16 and is_unchosen(cells, chosen, year))
}

// Each year that's left to choose multiplies the tries by at most 16.
proof fn tries_are_few(cells: [History], share: Share, chosen: History, years: Int) {
  decreases (years, 16)
  require 0 <= years <= 3, unchosen_years(cells, chosen) <= years
  claim tries_needed(cells, share, chosen) < [1, 16, 256, 4096][years]

  if range_list(0, 16).find_where(year => 0 <= year < 16 and is_unchosen(cells, chosen, year))
      is some(year) {
    tries_up_to_are_few(cells, share, chosen, years, year, 15)
  }
}

proof fn tries_up_to_are_few(
  cells: [History],
  share: Share,
  chosen: History,
  years: Int,
  year: Year,
  crop: Code,
) {
  decreases (years, crop)
  require 1 <= years <= 3, unchosen_years(cells, chosen) <= years, is_unchosen(cells, chosen, year)
  claim tries_up_to(cells, share, chosen, year, crop) <= Int(crop) * [1, 16, 256][years - 1]

  if crop != unseen {
    tries_up_to_are_few(cells, share, chosen, years, year, crop - 1)
    prove range_list(0, 16)[year] == year
    tries_are_few(cells, share, chosen.replaced(year, crop), years - 1)
  }
}
