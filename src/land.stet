// A field's cells, however they're kept. A rule that only measures them through this is written
// once, for small fields and for large ones.
import ./census { Census }
import ./division { PartShare }
import ./history { History, Year }
import ./parts
import ./plot { Plot }
import ./run_length { Run }
import ./shape { Cell }
import ./splits { Piece }

pub type Land = small(Plot) | large([Run])

pub spec fn Land.histories(self) -> [History] {
  match self {
    :small(field) => field.histories()
    :large(runs) => run_length.histories(runs)
  }
}

// Where each of those cells is.
pub spec fn Land.cells(self) -> [Cell] {
  match self {
    :small(field) => field.footprint.cells()
    :large(runs) => run_length.cells_of(runs)
  }
}

// Whether these joined cells had their crop, and are enough to be a part of `field_cells`. A sweep
// gives a field's cells in reading order.
pub spec fn Land.has_large_piece(
  self,
  year: Year,
  field_cells: Int,
  part_share: PartShare,
  piece: Piece,
) -> Bool {
  shape.are_in_reading_order(@cells())
    and piece.is_in(@cells(), @histories(), year)
    and piece.is_large(field_cells, part_share)
}

pub fn Land.census(self) -> Census {
  claim result.of == @histories()

  match self {
    :small(field) => Census.of_plot(field)
    :large(runs) => Census(runs)
  }
}

pub fn Land.count(self, is_counted: fn(History) -> Bool) -> Int {
  claim result == @histories().count(is_counted) by {
    if self is :large(runs) { run_length.count_by_runs(runs, is_counted) }
  }

  match self {
    :small(field) => count_cells(field.cells[..field.size], is_counted)
    :large(runs) => runs.sum(run => if is_counted(run.history) { run.cells() } else { 0 })
  }
}

simd fn count_cells(cells: [History], is_counted: fn(History) -> Bool) -> Int {
  cells.count(is_counted)
}

// For each crop, how many cells are in its patches that are large enough to be parts of
// `field_cells`.
pub fn Land.cells_in_large_patches(
  self,
  counted: Census,
  year: Year,
  field_cells: Size,
  part_share: PartShare,
) -> [Int; 16] {
  proved require counted.of == @histories()
  claim splits.are_of_seen_crops(result, @histories(), year)
  claim every piece: Piece {
    if @has_large_piece(year, field_cells, part_share, piece) {
      result[piece.crop] >= piece.cells.size
    }
  }

  match self {
    :small(field) => parts.cells_in_large_patches(field, counted, year, field_cells, part_share)
    :large(runs) => division.cells_in_large_patches(runs, year, field_cells, part_share)
  }
}
