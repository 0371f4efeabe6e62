// The grid that all of a study's maps share, from grid.csv.
import csv
import ./sheet { Mistake }

// At 10 m a cell, this is 10,000 km.
pub const max_side = 1_000_000

type Side = Int where 1 <= it <= max_side

// `left`, `top` and `cell_size` are in the boundaries' units, in which y grows toward the north.
pub data Grid is csv.Csv { columns: Side, rows: Side, left: F64, top: F64, cell_size: F64 }

pub fn Grid.parse(text: Str) -> Grid {
  var grids = List<Grid>()
  sheet.each_record<Grid>(text, row => grids.push(row))
  [only] = grids else fail Mistake { message: "expected one row after the header" }
  if not [only.left, only.top, only.cell_size].all(n => n.is_finite()) or only.cell_size <= 0.0 {
    fail Mistake { message: "left and top have to be finite, and cell_size finite and above 0" }
  }

  only
}

// Each row of a map starts on a new byte.
pub fn Grid.row_bytes(self) -> Size { @columns.ceil_div(2) }
