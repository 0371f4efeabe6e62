// Finds a small field's parts with bit masks. It gives the same answers as division.stet does.
part proofs/parts

import masks
import ./census { Census, count_of }
import ./division { PartShare }
import ./flags { ones_below }
import ./footprint { Footprint, Frame, Strip, cells_before, max_extent, strip_at }
import ./history { Code, History, Year, max_years, unseen }
import ./notes { Mark, crop_of, earlier_year_of, part_label, year_of }
import ./plot { Plot, block_cells }
import ./sequence { Share, reaches }
import ./shape { Cell }
import ./splits { Piece, Split, are_joined }
import ./tally { Tally }

// Each row's cells have to fit in one word, with a bit for each column.
const max_columns = 64

// Whether each part is of a crop that was seen in its year, and has a part with another crop in
// that year.
pub spec fn are_of_two_crops(parts: [Mark], cells: [History]) -> Bool {
  every part in parts {
    is_of_seen_crop(part, cells) and any other in parts {
      year_of(other.label) == year_of(part.label)
        and earlier_year_of(other.label) == earlier_year_of(part.label)
        and crop_of(other.label) != crop_of(part.label)
    }
  }
}

spec fn is_of_seen_crop(part: Mark, cells: [History]) -> Bool {
  part.label < notes.labels
    and crop_of(part.label) != unseen
    and count_of(cells, year_of(part.label), crop_of(part.label)) > 0
}

pub spec fn is_split(field: Plot, share: Share, part_share: PartShare, split: Split) -> Bool {
  split.is_in(field.footprint.cells(), field.histories(), share, part_share)
}

spec fn is_mark_for(mark: Mark, year: Int, piece: Piece) -> Bool {
  mark.label == part_label(year, piece.crop) and mark.cells >= piece.cells.size
}

spec fn has_part(parts: [Mark], year: Int, piece: Piece) -> Bool {
  any part in parts { is_mark_for(part, year, piece) }
}

// Adds the parts for each year in which the field was divided, by year and then in reading order.
pub fn find_parts(
  field: Plot,
  counted: Tally,
  share: Share,
  part_share: PartShare,
  edit parts: List<Mark>,
) {
  proved require counted.is_of(field)
  claim (old parts).is_prefix_of(parts)

  // Clouds alone never divide a field.
  claim are_of_two_crops(parts[old parts.size..], field.histories())

  // A field that's split in two is always found.
  claim every split: Split {
    if is_split(field, share, part_share, split) {
      has_part(parts[old parts.size..], split.year, split.first)
    }
  }

  size_before = parts.size
  min_cells = min_part_cells(field.size, part_share)
  for year in 0..max_years {
    invariant every split: Split {
      if split.year < year and is_split(field, share, part_share, split) {
        has_part(parts[size_before..], split.year, split.first)
      }
    }

    prove every split: Split {
      if split.year == year and is_split(field, share, part_share, split) {
        split.first.cells.size >= min_cells
          and split.second.cells.size >= min_cells
          and count_of(field.histories(), year, split.first.crop) >= min_cells
          and count_of(field.histories(), year, split.second.crop) >= min_cells
          and counted.different[year] >= min_cells
      }
    } by {
      split_is_counted(field, counted, share, part_share, split)
    }

    // Of two large crops, one isn't the usual one.
    if counted.different[year] < min_cells { continue }
    counts = tally.count_crops(field, year)
    proof two_are_large(counts, min_cells)
    if counts.count(cells => cells >= min_cells) < 2 { continue }

    if field.footprint.frame.columns > max_columns {
      parts.truncate(size_before)
      add_plain_parts(field, share, part_share, edit parts)
      return
    }

    var patches = List<Patch>()
    for crop, cells in counts {
      invariant every piece: Piece {
        if piece.crop < crop and is_large_piece(field, year, min_cells, piece) {
          has_patch(patches, year, piece)
        }
      }

      prove every piece: Piece {
        if piece.crop == crop and is_large_piece(field, year, min_cells, piece) {
          cells >= min_cells
        }
      } by {
        splits.piece_is_counted(piece, field.footprint.cells(), field.histories(), year)
      }

      if cells >= min_cells {
        add_patches(field, year, u8(crop), cells, min_cells, edit patches)
      }
    }

    has_two_crops = patches.any(patch => patch.mark.label != patches[0].mark.label)
    covered = patches.sum(patch => Int(patch.mark.cells))
    prove every split: Split {
      if split.year == year and is_split(field, share, part_share, split) {
        has_patch(patches, year, split.first)
          and has_two_crops
          and 100 * covered >= share * counted.seen[year]
      }
    } by {
      prove has_patch(patches, year, split.first) and has_patch(patches, year, split.second)
      two_patches_cover(patches, year, split.first, split.second)
    }

    if has_two_crops and reaches(covered, share, counted.seen[year]) {
      spec (found, earlier) = (patches, parts[size_before..])
      patches.sort_by(patch => (patch.mark.top, patch.first_column))
      for patch in patches { parts.push(patch.mark) }
      proof year_is_added(earlier, found, patches, parts[size_before..], field.histories(), year)
    }
  }
}

// A lone cell isn't a part.
fn min_part_cells(field_cells: Size, part_share: PartShare) -> Int {
  max((part_share * field_cells).ceil_div(100), 2)
}

// For each crop, how many cells are in its patches that are large enough to be parts of
// `field_cells`.
pub fn cells_in_large_patches(
  field: Plot,
  counted: Census,
  year: Year,
  field_cells: Size,
  part_share: PartShare,
) -> [Int; 16] {
  spec places = field.footprint.cells()
  spec histories = field.histories()
  proved require counted.of == histories
  claim splits.are_of_seen_crops(result, histories, year)
  claim splits.hold_large_pieces(result, places, histories, year, field_cells, part_share)

  if field.footprint.frame.columns > max_columns {
    proof field.footprint.cells_are_in_order(field.footprint.strips.size / 2)
    return division.cells_in_large_patches(field.runs(), year, field_cells, part_share)
  }

  min_cells = min_part_cells(field_cells, part_share)
  var covered = [0; 16]
  for crop in 1..16 {
    invariant every piece: Piece {
      if piece.crop < crop and is_large_piece(field, year, min_cells, piece) {
        covered[piece.crop] >= piece.cells.size
      }
    }

    cells = counted.cells_with(year, u8(crop))
    prove every piece: Piece {
      if piece.crop == crop and is_large_piece(field, year, min_cells, piece) { cells >= min_cells }
    } by {
      splits.piece_is_counted(piece, places, histories, year)
    }

    if cells < min_cells { continue }

    var patches = List<Patch>()
    add_patches(field, year, u8(crop), cells, min_cells, edit patches)
    covered[crop] = patches.sum(patch => Int(patch.mark.cells))
  }

  covered
}

fn add_plain_parts(field: Plot, share: Share, part_share: PartShare, edit parts: List<Mark>) {
  claim (old parts).is_prefix_of(parts)
    and are_of_two_crops(parts[old parts.size..], field.histories())
  claim every split: Split {
    if is_split(field, share, part_share, split) {
      has_part(parts[old parts.size..], split.year, split.first)
    }
  }

  proof field.footprint.cells_are_in_order(field.footprint.strips.size / 2)
  runs = field.runs()
  found = division.find_parts(runs, Census(runs), share, part_share)
  for part in found {
    parts.push(
      Mark(notes.label_of(part.year, part.year, part.crop), part.place, field.footprint.frame)
    )
  }

  proof plain_parts_are_kept(parts[old parts.size..], found, field.histories())
}

data Patch { mark: Mark, first_column: Int }

// A frame's row `n` is at `n + 1`, so that there's an empty row above it and below it.
type Rows = [u64; max_extent + 2]

// Adds the patches of at least `min_cells`, among the `cells` that had this crop.
simd fn add_patches(
  field: Plot,
  year: Year,
  crop: Code,
  cells: Int,
  min_cells: Int,
  edit patches: List<Patch>,
) {
  proved require cells == count_of(field.histories(), year, crop)
  proved require min_cells >= 1 and field.footprint.frame.columns <= max_columns
  claim (old patches).is_prefix_of(patches)
  claim every patch in patches[old patches.size..] { patch.mark.label == part_label(year, crop) }

  // Cells that are joined are never put in different patches.
  claim every piece: Piece {
    if piece.crop == crop and is_large_piece(field, year, min_cells, piece) {
      has_patch(patches, year, piece)
    }
  }

  spec frame = field.footprint.frame
  var unclaimed = cells_with(field, year, crop)
  var patch: Rows = [0; max_extent + 2], left_over = cells, top = 1
  while left_over >= min_cells {
    invariant top >= 1 and left_over >= ones_in(unclaimed, max_extent + 2)
    invariant every row in 0..max_extent + 2 {
      patch[row] == 0 and (row >= top or unclaimed[row] == 0)
    }

    invariant every piece: Piece {
      if piece.crop == crop and is_large_piece(field, year, min_cells, piece) {
        are_set(unclaimed, frame, piece.cells) or has_patch(patches, year, piece)
      }
    }

    while unclaimed[top] == 0 { top += 1 }

    spec before = unclaimed
    first_column = unclaimed[top].trailing_zeros()
    bottom = flood(top, u64(1) << first_column, edit unclaimed, edit patch)

    spec flooded = patch
    var size = 0, columns: u64 = 0
    for n, edit row in patch[top..=bottom] {
      invariant size == ones_in(flooded, top + n) - ones_in(flooded, top)

      proof flags.ones_are_counted(row)
      (size, columns, row) = (size + row.count_ones(), columns | row, 0)
    }

    proof ones_are_shared(before, unclaimed, flooded, top, bottom)
    prove every piece: Piece {
      if are_joined(piece.cells) and are_set(before, frame, piece.cells) {
        are_set(unclaimed, frame, piece.cells) or size >= piece.cells.size
      }
    } by {
      piece_stays_whole(before, unclaimed, flooded, frame, piece.cells)
    }

    left_over -= size
    if size >= min_cells {
      mark = Mark {
        label: u16(notes.label_of(year, year, crop)),
        cells: u16(size),
        top: u8(top - 1),
        bottom: u8(bottom - 1),
        left: u8(columns.trailing_zeros()),
        right: u8(columns.bit_width() - 1),
      }

      patches.push(Patch { mark, first_column })
    }
  }

  prove every piece: Piece {
    if are_joined(piece.cells) and are_set(unclaimed, frame, piece.cells) {
      piece.cells.size < min_cells
    }
  } by {
    rows_hold_few(unclaimed, frame, piece.cells, max_extent + 2)
  }
}

// Sets a bit for each cell that had this crop.
inline fn cells_with(field: Plot, year: Year, crop: Code) -> Rows {
  spec frame = field.footprint.frame
  proved require frame.columns <= max_columns
  claim result[0] == 0
    and ones_in(result, max_extent + 2) <= count_of(field.histories(), year, crop)
  claim every at, cell in field.footprint.cells() {
    if field.cells[at].code(year) == crop { is_set(result, frame, cell) }
  }

  // This has a bit for each cell in reading order, and then each strip's bits are moved to its row.
  var has_crop = [u64(0); max_extent + 2]
  for n in 0..field.size.ceil_div(block_cells) {
    invariant every at in 0..64 * n {
      has_cell(has_crop, at) == (field.cells[at].code(year) == crop)
    }

    codes = plot.codes_in(field.cells.chunk(n, block_cells), year)
    has_crop[n] = masks.bitmask_x64(k => codes[k] == crop)
  }

  prove every end in 0..field.size + 1 {
    cells_set(has_crop, end) == count_of(field.cells[..end], year, crop)
  }

  lay_out(field.footprint, has_crop)
}

inline fn lay_out(outline: Footprint, has_crop: Rows) -> Rows {
  proved require outline.frame.columns <= max_columns
  claim are_laid_out(result, outline.frame, outline.cells(), has_crop)

  var rows: Rows = [0; max_extent + 2], at: Size = 0
  spec var done = 0
  prove every count in 0..max_extent + 3 { ones_in(rows, count) == 0 } by { no_ones() }
  outline.each_strip((row, start, end) => {
    spec placed = cells_before(outline.frame, outline.strips, done)

    invariant at == placed.size and are_laid_out(rows, outline.frame, placed, has_crop)

    prove strip_at(outline.strips, done) == Strip { row, start, end }
    prove footprint.strip_fits(outline.frame, outline.strips, done)
    spec earlier = cells_before(outline.frame, outline.strips, done)
    spec done += 1
    if start < end {
      spec before = rows
      bits = (has_crop[at / 64] >> (at % 64)) | (has_crop[at / 64 + 1] <<% 1 <<% (63 - at % 64))
      strip = (bits & (u64.max_value() >> (64 - (end - start)))) << start
      rows[row + 1] |= strip
      proof bits_are_read(has_crop, at, bits)
      proof bits_are_moved(bits, start, end, strip)
      proof strip_is_laid_out(
        before,
        rows,
        outline.frame,
        earlier,
        has_crop,
        Strip { row, start, end },
        strip,
      )
      at += end - start
    }
  })

  rows
}

// Moves the cells that are joined to `seed`, in row `top`, from `unclaimed` to `patch`. No row
// above has any that are unclaimed. Returns the patch's last row.
inline fn flood(top: Int, seed: u64, edit unclaimed: Rows, edit patch: Rows) -> Int {
  proved require 1 <= top < max_extent + 2 and (seed & ~unclaimed[top]) == 0
  proved require every at in 0..max_extent + 2 {
    patch[at] == 0 and (at >= top or unclaimed[at] == 0)
  }

  claim top <= result < max_extent + 2 and is_flooded(old unclaimed, unclaimed, patch, top, result)
  claim are_apart(unclaimed, patch, max_extent + 2)

  var row = top, bottom = top, seeds = seed
  loop {
    // Nothing unclaimed touches the patch above this row, and in this row only the seeds do.
    invariant top <= row < max_extent + 2 and top <= bottom < max_extent + 2
    invariant is_flooded(old unclaimed, unclaimed, patch, top, bottom)
      and are_apart(unclaimed, patch, row)
    invariant (seeds & ~unclaimed[row]) == 0 and (touching(unclaimed, patch, row) & ~seeds) == 0

    spec (unclaimed_before, patch_before) = (unclaimed, patch)
    joined = whole_runs(seeds, unclaimed[row])
    unclaimed[row] ^= joined
    patch[row] |= joined
    proof row_is_flooded(
      old unclaimed,
      unclaimed_before,
      patch_before,
      unclaimed,
      patch,
      top,
      bottom,
      row,
      seeds,
      joined,
    )
    bottom = max(bottom, row)

    // It goes back up whenever it can, so no row above this one touches the patch.
    if (unclaimed[row - 1] & joined) != 0 { row -= 1 } else { row += 1 }
    loop {
      invariant row >= top and are_apart(unclaimed, patch, row)

      seeds = unclaimed[row] & (patch[row - 1] | patch[min(row + 1, max_extent + 1)])
      proof seeds_are_touching((old unclaimed)[row], unclaimed, patch, row)
      if seeds != 0 { break }
      if row > bottom { return bottom }
      row += 1
    }
  }
}

// The runs of set bits in `cells` that have one of the seeds.
inline fn whole_runs(seeds: u64, cells: u64) -> u64 {
  proved require (seeds & ~cells) == 0
  claim are_whole_runs(result, seeds, cells)

  // A carry runs from a seed to its run's high end. The low end is usually within a few cells.
  var joined = (((cells +% seeds) ^ cells) & cells) | seeds
  pairs = cells & (cells >> 1)
  loop {
    invariant (seeds & ~joined) == 0 and (joined & ~cells) == 0
    invariant ((joined <<% 1) & cells & ~joined) == 0

    joined |= (joined >> 1) & cells
    joined |= (joined >> 2) & pairs
    if ((joined >> 1) & cells & ~joined) == 0 { return joined }
  }
}
