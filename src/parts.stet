// Finds a small field's parts with bit masks. It gives the same answers as division.stet does.
import masks
import ./census { Census }
import ./division { PartShare }
import ./footprint { max_extent }
import ./history { Code, Year, max_years }
import ./notes { Mark }
import ./plot { Plot, block_cells }
import ./sequence { Share, reaches }
import ./tally { Tally }

// Each row's cells have to fit in one word, with a bit for each column.
const max_columns = 64

// Adds the parts for each year in which the field was divided, by year and then in reading order.
pub fn find_parts(
  field: Plot,
  counted: Tally,
  share: Share,
  part_share: PartShare,
  edit parts: List<Mark>,
) {
  // Clouds alone never divide a field. A label's last four bits are its crop.
  tested claim every part in parts[old parts.size..] {
    part.label % 16 != 0 and any other in parts {
      other.label / 16 == part.label / 16 and other.label != part.label
    }
  }

  size_before = parts.size
  min_cells = max((part_share * field.size).ceil_div(100), 2)  // A lone cell isn't a part.
  for year in 0..max_years {
    // Of two large crops, one isn't the usual one.
    if counted.different[year] < min_cells { continue }
    counts = tally.count_crops(field, year)
    if counts.count(cells => cells >= min_cells) < 2 { continue }

    if field.footprint.frame.columns > max_columns {
      parts.truncate(size_before)
      add_plain_parts(field, share, part_share, edit parts)
      return
    }

    var patches = List<Patch>()
    for crop, cells in counts {
      if cells >= min_cells {
        add_patches(field, year, u8(crop), cells, min_cells, edit patches)
      }
    }

    has_two_crops = patches.any(patch => patch.mark.label != patches[0].mark.label)
    covered = patches.sum(patch => Int(patch.mark.cells))
    if has_two_crops and reaches(covered, share, counted.seen[year]) {
      patches.sort_by(patch => (patch.mark.top, patch.first_column))
      for patch in patches { parts.push(patch.mark) }
    }
  }
}

fn add_plain_parts(field: Plot, share: Share, part_share: PartShare, edit parts: List<Mark>) {
  runs = field.runs()
  for part in division.find_parts(runs, Census(runs), share, part_share) {
    parts.push(
      Mark(notes.label_of(part.year, part.year, part.crop), part.place, field.footprint.frame)
    )
  }
}

data Patch { mark: Mark, first_column: Int }

// A frame's row `n` is at `n + 1`, so that there's an empty row above it and below it.
type Rows = [u64; max_extent + 2]

// Adds the patches of at least `min_cells`, among the `cells` that had this crop.
simd fn add_patches(
  field: Plot,
  year: Year,
  crop: Code,
  cells: Int,
  min_cells: Int,
  edit patches: List<Patch>,
) {
  // This has a bit for each cell in reading order, and then each strip's bits are moved to its row.
  var has_crop = [u64(0); max_extent + 2]
  for n in 0..field.size.ceil_div(block_cells) {
    codes = plot.codes_in(field.cells.chunk(n, block_cells), year)
    has_crop[n] = masks.bitmask_x64(k => codes[k] == crop)
  }

  var unclaimed: Rows = [0; max_extent + 2], at: Size = 0
  field.footprint.each_strip((row, start, end) => {
    if start < end {
      bits = (has_crop[at / 64] >> (at % 64)) | (has_crop[at / 64 + 1] <<% 1 <<% (63 - at % 64))
      unclaimed[row + 1] |= (bits & (u64.max_value() >> (64 - (end - start)))) << start
      at += end - start
    }
  })

  var patch: Rows = [0; max_extent + 2], left_over = cells, top = 1
  while left_over >= min_cells {
    while unclaimed[top] == 0 { top += 1 }
    first_column = unclaimed[top].trailing_zeros()
    bottom = flood(top, u64(1) << first_column, edit unclaimed, edit patch)

    var size = 0, columns: u64 = 0
    for edit row in patch[top..=bottom] {
      (size, columns, row) = (size + row.count_ones(), columns | row, 0)
    }

    left_over -= size
    if size >= min_cells {
      mark = Mark {
        label: u16(notes.label_of(year, year, crop)),
        cells: u16(size),
        top: u8(top - 1),
        bottom: u8(bottom - 1),
        left: u8(columns.trailing_zeros()),
        right: u8(columns.bit_width() - 1),
      }

      patches.push(Patch { mark, first_column })
    }
  }
}

// Moves the cells that are joined to `seed`, in row `top`, from `unclaimed` to `patch`. No row
// above has any that are unclaimed. Returns the patch's last row.
inline fn flood(top: Int, seed: u64, edit unclaimed: Rows, edit patch: Rows) -> Int {
  var row = top, bottom = top, seeds = seed
  loop {
    joined = whole_runs(seeds, unclaimed[row])
    unclaimed[row] ^= joined
    patch[row] |= joined
    bottom = max(bottom, row)

    // It goes back up whenever it can, so no row above this one touches the patch.
    if (unclaimed[row - 1] & joined) != 0 { row -= 1 } else { row += 1 }
    loop {
      seeds = unclaimed[row] & (patch[row - 1] | patch[min(row + 1, max_extent + 1)])
      if seeds != 0 { break }
      if row > bottom { return bottom }
      row += 1
    }
  }
}

// The runs of set bits in `cells` that have one of the seeds.
inline fn whole_runs(seeds: u64, cells: u64) -> u64 {
  // A carry runs from a seed to its run's high end. The low end is usually within a few cells.
  var joined = (((cells +% seeds) ^ cells) & cells) | seeds
  pairs = cells & (cells >> 1)
  loop {
    joined |= (joined >> 1) & cells
    joined |= (joined >> 2) & pairs
    if ((joined >> 1) & cells & ~joined) == 0 { return joined }
  }
}
