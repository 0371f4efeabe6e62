// A field's cells, however they're kept. A rule that only measures them through this is written
// once, for small fields and for large ones.
import ./census { Census }
import ./division { PartShare }
import ./history { History, Year }
import ./parts
import ./plot { Plot }
import ./run_length { Run }

pub type Land = small(Plot) | large([Run])

pub fn Land.census(self) -> Census {
  match self {
    :small(field) => Census.of_plot(field)
    :large(runs) => Census(runs)
  }
}

pub fn Land.count(self, is_counted: fn(History) -> Bool) -> Int {
  match self {
    :small(field) => count_cells(field.cells[..field.size], is_counted)
    :large(runs) => runs.sum(run => if is_counted(run.history) { run.cells() } else { 0 })
  }
}

simd fn count_cells(cells: [History], is_counted: fn(History) -> Bool) -> Int {
  cells.count(is_counted)
}

// For each crop, how many cells are in its patches that are large enough to be parts.
pub fn Land.cells_in_large_patches(
  self,
  counted: Census,
  year: Year,
  part_share: PartShare,
) -> [Int; 16] {
  match self {
    :small(field) => parts.cells_in_large_patches(field, counted, year, part_share)
    :large(runs) => division.cells_in_large_patches(runs, counted, year, part_share)
  }
}
