// The grid that all of a study's maps share, from grid.csv.
import csv
import ./sheet { Mistake }

// At 10 m a cell, this is 10,000 km.
pub const max_side = 1_000_000

type Side = Int where 1 <= it <= max_side

pub data Grid is csv.Csv { columns: Side, rows: Side }

pub fn Grid.parse(text: Str) -> Grid {
  var grids = List<Grid>()
  sheet.each_record<Grid>(text, row => grids.push(row))
  [only] = grids else fail Mistake { message: "expected one row after the header" }
  only
}

// Each row of a map starts on a new byte.
pub fn Grid.row_bytes(self) -> Size { @columns.ceil_div(2) }
