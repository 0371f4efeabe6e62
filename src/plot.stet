// A small field's histories, side by side in reading order, so that vectors can work through them.
import ./flags { lanes }
import ./footprint { Footprint, max_extent }
import ./history { History, Year, never_seen, unseen }
import ./run_length { Run }
import ./shape

pub const block_cells = 64

type PlotSize = Int where 0 <= it <= max_extent * max_extent

// It has a history for each cell in its footprint, and then a block of others that were never seen.
pub type Plot {
  pub readonly footprint: Footprint,
  pub readonly size: PlotSize,
  pub readonly cells: [History],
} where cells.size == size + block_cells
  claim @size == @footprint.cells().size
  claim every at in @size..@cells.size { @cells[at] == never_seen }

pub fn Plot.new(footprint: Footprint, cells: [History]) -> Plot {
  proved require cells.size == footprint.cells().size + block_cells
  proved require every at in cells.size - block_cells..cells.size { cells[at] == never_seen }
  claim result.footprint == footprint and result.cells == cells

  Plot { footprint, size: cells.size - block_cells, cells }
}

// The field's own cells, which are what the rules are about.
pub spec fn Plot.histories(self) -> [History] { @cells[..@size] }

// The field's cells, and enough others to fill the last vector.
pub inline fn Plot.vectors(self) -> [History] { @cells[..@size.round_up(lanes)] }

// A history that most of the cells probably have, from a vote among nine of them. Each of its crops
// was seen on one of them in that year. A bad guess only costs time.
pub fn Plot.likely_history(self) -> History {
  claim every year in 0..16 {
    result.code(year) == unseen or any cell in @histories() { cell.code(year) == result.code(year) }
  }

  // These are in 256ths, and uneven so that they aren't all in one column.
  var at = [u64(0); 9]
  for n, place in [23, 41, 79, 101, 131, 149, 181, 199, 233] {
    at[n] = u64(@cells[@size * place / 256])
  }

  History(vote(vote(at[0], at[3], at[6]), vote(at[1], at[4], at[7]), vote(at[2], at[5], at[8])))
}

// For each year, the crop that two of the histories have, or else any crop that one has.
inline fn vote(a: u64, b: u64, c: u64) -> u64 {
  claim every year in 0..16 {
    code = History(result).code(year)
    code == History(a).code(year) or code == History(b).code(year) or code == History(c).code(year)
  }

  (seen_a, seen_c) = (flags.nonzero(a), flags.nonzero(c))
  from_a = flags.spread(seen_a & ~(flags.nonzero(a ^ b) & seen_c))
  from_c = flags.spread(seen_c) & ~from_a
  (a & from_a) | (c & from_c) | (b & ~(from_a | from_c))
}

// The same cells, as the plain code takes them.
pub fn Plot.runs(self) -> List<Run> {
  claim run_length.histories(result) == @histories()
  claim run_length.cells_of(result) == @footprint.cells()

  var runs = List<Run>(), at = 0
  spans = @footprint.spans()
  for n, span in spans {
    invariant run_length.cells_of(runs) == shape.cells_in(spans[..n])
    invariant 0 <= at <= @cells.size and run_length.histories(runs) == @cells[..at]

    run_length.add_runs(span, @cells[at..at + span.end - span.start], edit runs)
    at += span.end - span.start
  }

  runs
}

// Each cell's code in one year.
pub inline fn codes_in(block: [History], year: Year) -> [u8; block_cells] {
  require block.size == block_cells
  claim every k in 0..block_cells { result[k] == block[k].code(year) }

  var codes = [u8(0); block_cells]
  for k in 0..block_cells { codes[k] = u8.wrap(u64(block[k]) >> (4 * year)) & 15 }
  codes
}
