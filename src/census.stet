// Counts a field's cells by their crop in each year.
import ./history { Code, History, Year, max_years, unseen }
import ./plot { Plot }
import ./run_length { Run }
import ./tally

// How many of the cells had a code in a year.
pub spec fn count_of(cells: [History], year: Year, code: Int) -> Int {
  cells.count(cell => cell.code(year) == code)
}

// For each code, whether a cell that was seen with it is left out of its field for that year.
pub type Ignored = [Bool; 16] where not it[unseen]

pub const nothing_ignored: Ignored = [false; 16]

// How many of the cells are left in a year.
pub spec fn count_left(cells: [History], year: Year, ignored: Ignored) -> Int {
  cells.count(cell => not ignored[cell.code(year)])
}

// Whether no crop was seen on more of the cells in a year, and none with a lower code on as many.
// It's `unseen` only if no crop was seen at all.
pub spec fn is_commonest_in(cells: [History], year: Year, crop: Code) -> Bool {
  most = if crop == unseen { 0 } else { count_of(cells, year, crop) }
  (crop == unseen or most > 0) and every other in 1..16 {
    count_of(cells, year, other) < most or (count_of(cells, year, other) == most and crop <= other)
  }
}

pub spec fn is_commonest(cells: [History], usual: History) -> Bool {
  every year in 0..16 { is_commonest_in(cells, year, usual.code(year)) }
}

pub proof fn one_is_commonest(cells: [History], a: History, b: History) {
  about is_commonest(cells, a), is_commonest(cells, b)

  require is_commonest(cells, a), is_commonest(cells, b)

  claim a == b

  history.codes_decide(a, b)
}

pub type Census {
  pub readonly cells: Size,
  counts: [[Int; 16]; max_years],
  pub readonly of: ProofOnly<List<History>>,  // The cells that were counted.
}
  claim @cells == @of.size
  claim every year in 0..16 {
    every code in 0..16 { @counts[year][code] == count_of(@of, year, code) }
  }

pub fn Census.new(runs: [Run]) -> Census {
  claim result.cells == runs.sum(run => run.cells())
  claim result.of == run_length.histories(runs)

  var counts = [[0; 16]; max_years]
  for at, run in runs {
    for year in 0..max_years {
      invariant every other in 0..16 {
        every code in 0..16 {
          counts[other][code] == count_in_runs(runs[..at + Int(other < year)], other, code)
        }
      }

      counts[year][run.history.code(year)] += run.cells()
    }
  }

  prove every year in 0..16 {
    every code in 0..16 {
      counts[year][code] == count_of(run_length.histories(runs), year, code)
    }
  } by {
    runs_have_count(runs, year, code)
  }

  Census { cells: runs.sum(run => run.cells()), counts, of: proof_only(run_length.histories(runs)) }
}

pub fn Census.of_plot(field: Plot) -> Census {
  claim result.of == field.histories()

  var counts = [[0; 16]; max_years]
  for year in 0..max_years { counts[year] = codes_in_year(field, year) }

  Census { cells: field.size, counts, of: proof_only(field.histories()) }
}

fn codes_in_year(field: Plot, year: Year) -> [Int; 16] {
  spec cells = field.histories()
  claim every code in 0..16 { result[code] == count_of(cells, year, code) }

  crops = tally.count_crops(field, year)
  var counts = [0; 16], rest: Int = field.size
  for crop in 1..16 {
    invariant rest == count_of(cells, year, unseen) + cells.count(cell => cell.code(year) >= crop)

    counts[crop] = crops[crop]
    rest -= crops[crop]
  }

  counts[unseen] = rest
  counts
}

spec fn count_in_runs(runs: [Run], year: Year, code: Int) -> Int {
  runs.sum(run => if run.history.code(year) == code { run.cells() } else { 0 })
}

proof fn runs_have_count(runs: [Run], year: Year, code: Int) {
  claim count_of(run_length.histories(runs), year, code) == count_in_runs(runs, year, code)

  run_length.count_by_runs(runs, cell => cell.code(year) == code)
}

pub fn Census.cells_with(self, year: Year, code: Code) -> Int {
  claim result == count_of(@of, year, code)

  @counts[year][code]
}

pub fn Census.seen(self, year: Year) -> Int {
  claim result == @of.size - count_of(@of, year, unseen)

  @cells - @counts[year][unseen]
}

pub fn Census.cells_left(self, year: Year, ignored: Ignored) -> Size {
  claim result == count_left(@of, year, ignored)

  if ignored == nothing_ignored { return @cells }
  var left = 0
  for code in 0..16 {
    invariant left == @of.count(cell => cell.code(year) < code and not ignored[cell.code(year)])

    if not ignored[code] { left += @counts[year][code] }
  }

  left
}

// The crop that was seen on the most cells in each year. A tie goes to the lower code.
pub fn Census.commonest(self) -> History {
  claim is_commonest(@of, result)

  var codes: [Code; max_years] = [unseen; max_years]
  for year in 0..max_years {
    invariant every done in 0..year { is_commonest_in(@of, done, codes[done]) }
    invariant every later in year..16 { codes[later] == unseen }

    var most = 0
    for code in 1..16 {
      invariant codes[year] < code
      invariant if codes[year] == unseen {
        most == 0
      } else {
        0 < most == @counts[year][codes[year]]
      }

      invariant every other in 1..code {
        @counts[year][other] < most or (@counts[year][other] == most and codes[year] <= other)
      }

      if @counts[year][code] > most { (most, codes[year]) = (@counts[year][code], u8(code)) }
    }
  }

  History.of_codes(codes)
}
