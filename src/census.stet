// Counts a field's cells by their crop in each year.
import ./history { Code, History, Year, max_years, unseen }
import ./run_length { Run }

pub type Census { pub readonly cells: Int, counts: [[Int; 16]; max_years] }

pub fn Census.new(runs: [Run]) -> Census {
  claim result.cells == runs.sum(run => run.cells())

  var counts = [[0; 16]; max_years]
  for run in runs {
    for year in 0..max_years { counts[year][run.history.code(year)] += run.cells() }
  }

  Census { cells: runs.sum(run => run.cells()), counts }
}

pub fn Census.cells_with(self, year: Year, code: Code) -> Int { @counts[year][code] }

pub fn Census.seen(self, year: Year) -> Int { @cells - @counts[year][unseen] }

// The crop that was seen on the most cells in each year. A tie goes to the lower code.
pub fn Census.commonest(self) -> History {
  var codes: [Code; max_years] = [unseen; max_years]
  for year in 0..max_years {
    var most = 0
    for code in 1..16 {
      if @counts[year][code] > most { (most, codes[year]) = (@counts[year][code], u8(code)) }
    }
  }

  History.of_codes(codes)
}
