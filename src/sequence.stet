// Decides whether a field has one planting sequence.
import ./census { Census, count_of }
import ./doubt { gives_up, is_usual }
import ./history { History, Year, max_years, never_seen, unseen }
import ./run_length { Run, histories }

// A percentage of a field's cells. It's a majority, so two sequences can't both reach it.
pub type Share = Int where 51 <= it <= 100

pub type Finding =
  | agreed(sequence: History, agreeing: Int)
  | disputed  // Too many cells were seen with other crops.
  | cloudy    // Too few cells were seen in any year, or too few to choose the usual crops.
  | empty     // The boundary has no cell's center in it.

pub fn reaches(cells: Int, percent: Int, of_cells: Int) -> Bool {
  100 * cells >= percent * of_cells
}

// A cell agrees if it was seen with the sequence's crop in every year that the sequence names, and
// was never seen with any crop but that year's usual one. So no two cells that agree were ever seen
// with different crops, even in a year that the sequence leaves out.
pub spec fn agrees(cell: History, sequence: History, usual: History) -> Bool {
  (every year in 0..16 {
    sequence.code(year) == unseen or sequence.code(year) == cell.code(year)
  })
    and every year in 0..16 {
      cell.code(year) == unseen or cell.code(year) == usual.code(year)
    }
}

pub spec fn agreeing_cells(cells: [History], sequence: History, usual: History) -> Int {
  cells.count(cell => agrees(cell, sequence, usual))
}

pub spec fn has_share(cells: [History], share: Share, sequence: History, usual: History) -> Bool {
  100 * agreeing_cells(cells, sequence, usual) >= share * cells.size
}

// Whether too many cells were seen to differ, whichever crops are taken to be the usual ones.
pub spec fn is_disputed(cells: [History], share: Share) -> Bool {
  every usual: History { not has_share(cells, share, never_seen, usual) }
}

// A field that's disputed under clouds would be disputed without them, whatever they hid.
pub proof fn clouds_never_dispute(clear: [History], clouded: [History], share: Share) {
  require clear.size == clouded.size
  require every at, cell in clouded {
    every year in 0..16 {
      cell.code(year) == unseen or cell.code(year) == clear[at].code(year)
    }
  }

  claim if is_disputed(clouded, share) { is_disputed(clear, share) }

  prove every usual: History {
    agreeing_cells(clear, never_seen, usual) <= agreeing_cells(clouded, never_seen, usual)
  }
}

// Whether a sequence names this year, and no other with more clouds, or earlier with as many.
pub spec fn is_cloudiest(cells: [History], sequence: History, year: Year) -> Bool {
  clouds = count_of(cells, year, unseen)
  sequence.code(year) != unseen and every other in 0..16 {
    sequence.code(other) == unseen
      or count_of(cells, other, unseen) < clouds
      or (count_of(cells, other, unseen) == clouds and year <= other)
  }
}

// What's left of a sequence when its cloudiest years are left out until enough cells agree.
pub spec fn shortened(
  cells: [History],
  share: Share,
  sequence: History,
  usual: History,
) -> History {
  decreases u64(sequence)

  if has_share(cells, share, sequence, usual) { return sequence }
  year = range_list(0, 16)
      .find_where(year => 0 <= year < 16 and is_cloudiest(cells, sequence, year))
    else return never_seen
  shortened(cells, share, sequence.without(year), usual)
}

// The rule for a field with these cells and usual crops. It allows just one finding.
spec fn is_finding(cells: [History], share: Share, usual: History, found: Finding) -> Bool {
  if cells.is_empty() { return found is :empty }
  if not has_share(cells, share, never_seen, usual) { return found is :disputed }
  sequence = shortened(cells, share, usual, usual)
  if sequence == never_seen { return found is :cloudy }
  found is :agreed(named, agreeing)
    and named == sequence
    and agreeing == agreeing_cells(cells, sequence, usual)
}

// The whole rule for a field with these cells and commonest crops.
pub spec fn is_judged(cells: [History], share: Share, commonest: History, found: Finding) -> Bool {
  if gives_up(cells, share, commonest) { return found is :cloudy }
  if is_disputed(cells, share) { return found is :disputed }
  any usual: History {
    is_usual(cells, share, usual) and is_finding(cells, share, usual, found)
  }
}

// That rule allows just one finding for any field.
pub proof fn one_is_judged(
  cells: [History],
  share: Share,
  commonest: History,
  a: Finding,
  b: Finding,
) {
  about is_judged(cells, share, commonest, a), is_judged(cells, share, commonest, b)

  require is_judged(cells, share, commonest, a), is_judged(cells, share, commonest, b)

  claim a == b

  prove every first: History {
    every second: History {
      if is_usual(cells, share, first) and is_usual(cells, share, second) { first == second }
    }
  } by {
    if is_usual(cells, share, first) and is_usual(cells, share, second) {
      doubt.one_is_usual(cells, share, first, second)
    }
  }
}

// Leaving out the cloudiest year is the next step for a sequence that too few cells agree with.
pub proof fn shortens(
  cells: [History],
  share: Share,
  sequence: History,
  usual: History,
  year: Year,
) {
  require is_cloudiest(cells, sequence, year), not has_share(cells, share, sequence, usual)
  claim shortened(cells, share, sequence, usual)
    == shortened(cells, share, sequence.without(year), usual)

  prove range_list(0, 16)[year] == year
}

// Whether most of the cells were seen with each crop that a sequence names, in its year.
pub spec fn names_majorities(cells: [History], sequence: History) -> Bool {
  every year in 0..16 {
    sequence.code(year) == unseen or 2 * count_of(cells, year, sequence.code(year)) > cells.size
  }
}

pub proof fn share_is_majority(cells: [History], share: Share, sequence: History, usual: History) {
  require cells.size > 0, has_share(cells, share, sequence, usual)
  claim names_majorities(cells, sequence)

  prove every year in 0..16 {
    sequence.code(year) == unseen
      or count_of(cells, year, sequence.code(year)) >= agreeing_cells(cells, sequence, usual)
  }
}

fn count_agreeing(runs: [Run], sequence: History, usual: History) -> Int {
  claim result
    == runs.sum(run => if agrees(run.history, sequence, usual) { run.cells() } else { 0 })
  claim result == agreeing_cells(histories(runs), sequence, usual)

  proof run_length.count_by_runs(runs, cell => agrees(cell, sequence, usual))
  runs.sum(run => {
    is_agreed = sequence.is_confirmed_by(run.history) & run.history.is_confirmed_by(usual)
    if is_agreed { run.cells() } else { 0 }
  })
}

pub fn find_sequence(runs: [Run], counted: Census, share: Share) -> Finding {
  proved require counted.of == histories(runs)
  claim is_judged(histories(runs), share, counted.commonest(), result)

  // A field gets a sequence only when the required share of its cells agree.
  claim if result is :agreed(_, agreeing) { 100 * agreeing >= share * histories(runs).size }

  // A sequence never names a crop that most of the field wasn't seen to have in that year.
  claim if result is :agreed(sequence, _) { names_majorities(histories(runs), sequence) }

  // Clouds are never what makes a field disputed.
  claim if result is :disputed { is_disputed(histories(runs), share) }

  proof doubt.commonest_is_first(counted.of, share, counted.commonest())
  if counted.cells == 0 { return :empty }
  var usual = counted.commonest()
  if not reaches(count_agreeing(runs, never_seen, usual), share, counted.cells) {
    usual = match doubt.find_usual(runs, counted, share) {
      :found(better) => better
      :impossible => return :disputed
      :undecided => return :cloudy
    }
  }

  // Only clouds can be in the way now, so leave out years until enough cells were seen in the rest.
  var sequence = usual
  while sequence != never_seen {
    invariant shortened(counted.of, share, sequence, usual)
      == shortened(counted.of, share, usual, usual)

    agreeing = count_agreeing(runs, sequence, usual)
    if reaches(agreeing, share, counted.cells) {
      proof share_is_majority(counted.of, share, sequence, usual)
      return :agreed(sequence, agreeing)
    }

    year = cloudiest_year(sequence, counted)
    proof shortens(counted.of, share, sequence, usual, year)
    sequence = sequence.without(year)
  }

  :cloudy
}

// Of the years that a sequence names, the one with the fewest cells seen. A tie goes to the
// earlier.
fn cloudiest_year(sequence: History, counted: Census) -> Year {
  claim if sequence != never_seen { is_cloudiest(counted.of, sequence, result) }

  proof history.codes_decide(sequence, never_seen)
  var cloudiest: Year = 0, fewest = Int.max_value()
  for year in 0..max_years {
    invariant fewest == Int.max_value()
      or (cloudiest < year
        and sequence.code(cloudiest) != unseen
        and fewest == counted.seen(cloudiest))
    invariant every done in 0..year {
      sequence.code(done) == unseen or (fewest, cloudiest) <= (counted.seen(done), done)
    }

    if sequence.code(year) != unseen and counted.seen(year) < fewest {
      (cloudiest, fewest) = (year, counted.seen(year))
    }
  }

  cloudiest
}
