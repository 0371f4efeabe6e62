// Under heavy cloud, the crop that was seen on the most cells may be just an odd corner's. This
// looks for usual crops that enough cells agree with, when the commonest ones don't do.
part proofs/doubt

import ./census { Census, count_of, is_commonest }
import ./history { Code, History, Year, max_years, never_seen, unseen }
import ./run_length { Run, histories }
import ./sequence { Share, agreeing_cells, agrees, has_share, is_disputed, reaches }

// Whether `a` was seen on more of the cells in a year than `b`, or on as many and has a lower code.
spec fn is_preferred(cells: [History], year: Year, a: Code, b: Code) -> Bool {
  with_a = if a == unseen { 0 } else { count_of(cells, year, a) }
  with_b = if b == unseen { 0 } else { count_of(cells, year, b) }
  with_a > with_b or (with_a == with_b and a < b)
}

// Whether two choices of crops first differ in this year, and `a` has the preferred one there.
spec fn comes_before(cells: [History], a: History, b: History, year: Year) -> Bool {
  is_preferred(cells, year, a.code(year), b.code(year))
    and every earlier in 0..year { a.code(earlier) == b.code(earlier) }
}

// A field's usual crops are the first choice that leaves the required share.
pub spec fn is_usual(cells: [History], share: Share, usual: History) -> Bool {
  has_share(cells, share, never_seen, usual) and every other: History {
    every year in 0..16 {
      if comes_before(cells, other, usual, year) { not has_share(cells, share, never_seen, other) }
    }
  }
}

// Whether clouds leave a year's usual crop open, when `most` of the cells had the commonest one. If
// they don't, no other crop could have the required share.
pub fn is_open(most: Int, clouded: Int, cells: Int, share: Share) -> Bool {
  reaches(most + clouded, share, cells) and reaches(cells - most, share, cells)
}

// A year's commonest crop, or `unseen` if the year is open.
spec fn settled_crop(cells: [History], share: Share, commonest: History, year: Year) -> Code {
  most = count_of(cells, year, commonest.code(year))
  needed = share * cells.size
  if 100 * (most + count_of(cells, year, unseen)) >= needed
      and 100 * (cells.size - most) >= needed {
    unseen
  } else {
    commonest.code(year)
  }
}

pub spec fn is_settled(
  cells: [History],
  share: Share,
  commonest: History,
  chosen: History,
) -> Bool {
  every year in 0..16 {
    chosen.code(year) == settled_crop(cells, share, commonest, year)
  }
}

// Whether enough of the cells were never seen to differ from the crops that are chosen so far.
pub spec fn leaves_share(cells: [History], share: Share, chosen: History) -> Bool {
  100 * cells.count(cell => cell.fits(chosen)) >= share * cells.size
}

// Whether the search needs more tries than NOTES.md allows it.
pub spec fn gives_up(cells: [History], share: Share, commonest: History) -> Bool {
  not has_share(cells, share, never_seen, commonest) and any settled: History {
    is_settled(cells, share, commonest, settled) and tries_needed(cells, share, settled) > 10_000
  }
}

// However the tries are counted, they're enough for any field that was partly clouded in no more
// than three years.
pub proof fn few_clouds_never_give_up(cells: [History], share: Share, commonest: History) {
  spec clouded_years = range_list(0, 16)
    .count(year => 0 <= year < 16 and 0 < count_of(cells, year, unseen) < cells.size)

  require is_commonest(cells, commonest), clouded_years <= 3

  claim not gives_up(cells, share, commonest)

  prove every settled: History {
    if is_settled(cells, share, commonest, settled) { tries_needed(cells, share, settled) < 4096 }
  } by {
    prove every year in 0..16 {
      if is_unchosen(cells, settled, year) { count_of(cells, year, unseen) > 0 }
    } by {
      if cells.first_where(cell => cell.code(year) != unseen) is some(cell) {
        prove count_of(cells, year, cell.code(year)) > 0
      }
    }

    tries_are_few(cells, share, settled, 3)
  }
}

// How many tries it takes to go on from `chosen`, if there's no limit.
spec fn tries_needed(cells: [History], share: Share, chosen: History) -> Int {
  decreases (u64.max_value() - u64(chosen), 16)
  claim result >= 0

  if not leaves_share(cells, share, chosen) { return 0 }
  year = range_list(0, 16).find_where(year => 0 <= year < 16 and is_unchosen(cells, chosen, year))
    else return 0
  tries_up_to(cells, share, chosen, year, 15)
}

// How many of those go to the next year's crops, up to this code.
spec fn tries_up_to(
  cells: [History],
  share: Share,
  chosen: History,
  year: Year,
  crop: Code,
) -> Int {
  decreases (u64.max_value() - u64(chosen), crop)
  claim result >= 0

  if crop == unseen or chosen.code(year) != unseen { return 0 }
  others = tries_up_to(cells, share, chosen, year, crop - 1)
  if not is_tried(cells, share, chosen, year, crop) { return others }
  others + 1 + tries_needed(cells, share, chosen.replaced(year, crop))
}

// A crop is tried if it was seen in the year, and every crop that's preferred to it is a dead end.
spec fn is_tried(cells: [History], share: Share, chosen: History, year: Year, crop: Code) -> Bool {
  count_of(cells, year, crop) > 0 and every better in 1..16 {
    if is_preferred(cells, year, u8(better), crop) {
      is_dead_end(cells, share, chosen.replaced(year, u8(better)))
    }
  }
}

// It's undecided if the search gave up.
pub type Choice = found(History) | impossible | undecided

// There can be 15 crops to try in each of 16 years, so the search has to stop somewhere.
const max_tries = 10_000

pub fn find_usual(runs: [Run], counted: Census, share: Share) -> Choice {
  spec cells = histories(runs)
  proved require counted.of == cells
  claim if result is :found(usual) { is_usual(cells, share, usual) } by {
    if result is :found(usual) { first_is_usual(cells, share, counted.commonest(), usual) }
  }

  claim if result is :impossible { is_disputed(cells, share) }
  claim if not has_share(cells, share, never_seen, counted.commonest()) {
    (result is :undecided) == gives_up(cells, share, counted.commonest())
  }

  commonest = counted.commonest()
  settled = commonest.without_years(year => {
    most = counted.cells_with(year, commonest.code(year))
    is_open(most, counted.cells_with(year, unseen), counted.cells, share)
  })

  proof settled_crops_decide(cells, share, commonest, settled)
  var tries = max_tries
  complete(runs, counted, share, settled, edit tries)
}

// Chooses a crop for each year that was seen and has none yet. It tries the commoner ones first.
fn complete(
  runs: [Run],
  counted: Census,
  share: Share,
  chosen: History,
  edit tries: Int,
) -> Choice {
  spec cells = histories(runs)
  spec needed = tries_needed(cells, share, chosen)
  proved require counted.of == cells and tries >= 0
  claim (result is :undecided) == (needed > old tries)
  claim result is :undecided or tries == old tries - needed
  claim if result is :found(usual) { is_first_from(cells, share, chosen, usual) }
  claim if result is :impossible { is_dead_end(cells, share, chosen) }

  if not reaches(count_fitting(runs, chosen), share, counted.cells) { return :impossible }
  year = unchosen_year(counted, chosen) else {
    proof all_are_chosen(cells, share, chosen)
    return :found(chosen)
  }

  crops = seen_crops(counted, year)
  proof next_year_is_tried(cells, share, chosen, year)
  proof tries_add_up(cells, share, chosen, year, crops, 0, 15)
  for n, crop in crops {
    invariant 0 <= tries == old tries - tries_spent(cells, share, chosen, year, crops[..n], 15)
    invariant every tried in crops[..n] { is_dead_end(cells, share, chosen.replaced(year, tried)) }

    proof next_crop_is_spent(cells, share, chosen, year, crops, n, 15)
    proof tries_add_up(cells, share, chosen, year, crops, n + 1, 15)
    if tries == 0 { return :undecided }
    tries -= 1
    choice = complete(runs, counted, share, chosen.replaced(year, crop), edit tries)
    prove if choice is :found(usual) {
      is_first_from(cells, share, chosen, usual)
        and not is_dead_end(cells, share, chosen.replaced(year, crop))
    } by {
      if choice is :found(usual) {
        first_crop_is_first(cells, share, chosen, year, crops, n, usual)
      }
    }

    if choice is not :impossible { return choice }
  }

  proof tries_add_up(cells, share, chosen, year, crops, crops.size, 15)
  prove every usual: History {
    if allows(cells, chosen, usual) {
      any crop in crops { allows(cells, chosen.replaced(year, crop), usual) }
    }
  } by {
    some_crop_allows(cells, chosen, usual, year, crops)
  }

  :impossible
}

fn count_fitting(runs: [Run], chosen: History) -> Int {
  claim result == histories(runs).count(cell => cell.fits(chosen))

  proof run_length.count_by_runs(runs, cell => cell.fits(chosen))
  runs.sum(run => if run.history.fits(chosen) { run.cells() } else { 0 })
}

fn unchosen_year(counted: Census, chosen: History) -> Year? {
  claim if result is some(year) {
    is_next_year(counted.of, chosen, year)
  } else {
    every year in 0..16 { not is_unchosen(counted.of, chosen, year) }
  }

  for year in 0..max_years {
    if chosen.code(year) == unseen and counted.seen(year) > 0 { return year }
  }

  none
}

// From the commonest to the rarest. A tie goes to the lower code.
fn seen_crops(counted: Census, year: Year) -> List<Code> {
  claim is_ranking(counted.of, year, result)

  var crops = List<Code>()
  for crop in 1..16 {
    invariant every listed in crops { 0 < listed < crop and count_of(counted.of, year, listed) > 0 }
    invariant every done in 1..crop { count_of(counted.of, year, done) == 0 or crops.has(u8(done)) }
    invariant every j in 0..crops.size {
      every i in 0..j { crops[i] < crops[j] }
    }

    if counted.cells_with(year, u8(crop)) > 0 { crops.push(u8(crop)) }
  }

  crops.sorted_by(crop => -counted.cells_with(year, crop))
}
