// Decides whether a field has one planting sequence.
import ./census { Census }
import ./history { Code, History, Year, max_years, never_seen, unseen }
import ./run_length { Run }

// A percentage of a field's cells. It's a majority, so two sequences can't both reach it.
pub type Share = Int where 51 <= it <= 100

pub type Finding =
  | agreed(sequence: History, agreeing: Int)
  | disputed  // Too many cells were seen with other crops.
  | cloudy    // Too few cells were seen in any year.
  | empty     // The boundary has no cell's center in it.

pub fn reaches(cells: Int, percent: Int, of_cells: Int) -> Bool {
  100 * cells >= percent * of_cells
}

// A cell agrees if it was seen with the sequence's crop in every year that the sequence names, and
// was never seen with any crop but that year's commonest. So no two cells that agree were ever seen
// with different crops, even in a year that the sequence leaves out.
spec fn agrees(cell: History, sequence: History, commonest: History) -> Bool {
  (every year in 0..16 {
    sequence.code(year) == unseen or sequence.code(year) == cell.code(year)
  })
    and every year in 0..16 {
      cell.code(year) == unseen or cell.code(year) == commonest.code(year)
    }
}

spec fn cells_seen_with(runs: [Run], year: Year, crop: Code) -> Int {
  runs.sum(run => if run.history.code(year) == crop { run.cells() } else { 0 })
}

fn count_agreeing(runs: [Run], sequence: History, commonest: History) -> Int {
  claim result
    == runs.sum(run => if agrees(run.history, sequence, commonest) { run.cells() } else { 0 })

  runs.sum(run => {
    is_agreed = sequence.is_confirmed_by(run.history) & run.history.is_confirmed_by(commonest)
    if is_agreed { run.cells() } else { 0 }
  })
}

pub fn find_sequence(runs: [Run], counted: Census, share: Share) -> Finding {
  proved require counted.cells == runs.sum(run => run.cells())
  claim if result is :agreed(sequence, agreeing) {
    sequence != never_seen
      and 100 * agreeing >= share * runs.sum(run => run.cells())
      and agreeing == runs.sum(run => if agrees(run.history, sequence, counted.commonest()) {
        run.cells()
      } else {
        0
      })
  }

  // A sequence never names a crop that most of the field wasn't seen to have in that year.
  claim if result is :agreed(sequence, _) {
    every year in 0..16 {
      crop = sequence.code(year)
      crop == unseen or 2 * cells_seen_with(runs, year, crop) > runs.sum(run => run.cells())
    }
  }

  if counted.cells == 0 { return :empty }
  commonest = counted.commonest()
  if not reaches(count_agreeing(runs, never_seen, commonest), share, counted.cells) {
    return :disputed
  }

  // Only clouds can be in the way now, so leave out years until enough cells were seen in the rest.
  var sequence = commonest
  while sequence != never_seen {
    agreeing = count_agreeing(runs, sequence, commonest)
    if reaches(agreeing, share, counted.cells) { return :agreed(sequence, agreeing) }
    sequence = sequence.without(cloudiest_year(sequence, counted))
  }

  :cloudy
}

// Of the years that a sequence names, the one with the fewest cells seen. A tie goes to the
// earlier.
fn cloudiest_year(sequence: History, counted: Census) -> Year {
  var cloudiest: Year = 0, fewest = Int.max_value()
  for year in 0..max_years {
    if sequence.code(year) != unseen and counted.seen(year) < fewest {
      (cloudiest, fewest) = (year, counted.seen(year))
    }
  }

  cloudiest
}
