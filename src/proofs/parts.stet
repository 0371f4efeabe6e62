// Why cells that are joined end up in one patch.
part of parts

spec fn is_large_piece(field: Plot, year: Year, min_cells: Int, piece: Piece) -> Bool {
  piece.crop != unseen
    and piece.cells.size >= min_cells
    and piece.is_in(field.footprint.cells(), field.histories(), year)
}

spec fn has_patch(patches: [Patch], year: Int, piece: Piece) -> Bool {
  any patch in patches { is_mark_for(patch.mark, year, piece) }
}

proof fn split_is_counted(
  field: Plot,
  counted: Tally,
  share: Share,
  part_share: PartShare,
  split: Split,
) {
  spec (cells, year) = (field.histories(), split.year)

  require counted.is_of(field), is_split(field, share, part_share, split)

  claim count_of(cells, year, split.first.crop) >= split.first.cells.size
  claim count_of(cells, year, split.second.crop) >= split.second.cells.size
  claim counted.different[year] >= min(split.first.cells.size, split.second.cells.size)

  splits.piece_is_counted(split.first, field.footprint.cells(), field.histories(), split.year)
  usual = counted.usual.code(split.year)
  other = if split.first.crop == usual { split.second.crop } else { split.first.crop }
  if usual != unseen {
    tally.codes_share_cells(field.histories(), split.year, usual, other)
  }
}

proof fn two_are_large(counts: [u16; 16], min_cells: Int) {
  claim every a in 0..16 {
    every b in 0..16 {
      if a != b and counts[a] >= min_cells and counts[b] >= min_cells {
        counts.count(cells => cells >= min_cells) >= 2
      }
    }
  }
}

proof fn two_patches_cover(patches: [Patch], year: Int, first: Piece, second: Piece) {
  require has_patch(patches, year, first),
    has_patch(patches, year, second),
    first.crop != second.crop
  claim patches.sum(patch => Int(patch.mark.cells)) >= first.cells.size + second.cells.size
}

proof fn year_is_added(
  earlier: [Mark],
  found: [Patch],
  sorted: [Patch],
  parts: [Mark],
  cells: [History],
  year: Int,
) {
  require are_of_two_crops(earlier, cells), is_permutation(found, sorted)
  require parts == earlier + sorted.map(patch => patch.mark)
  require every patch in found {
    year_of(patch.mark.label) == year
      and earlier_year_of(patch.mark.label) == year
      and is_of_seen_crop(patch.mark, cells)
  }

  require any patch in found { patch.mark.label != found[0].mark.label }
  claim are_of_two_crops(parts, cells)
  claim every mark in earlier { parts.has(mark) }
  claim every patch in found { parts.has(patch.mark) }
}

spec fn are_marks_for(marks: [Mark], found: [division.Patch]) -> Bool {
  marks.size == found.size and every at, part in found {
    marks[at].label == part_label(part.year, part.crop) and marks[at].cells == part.place.cells
  }
}

proof fn plain_parts_are_kept(marks: [Mark], found: [division.Patch], cells: [History]) {
  require are_marks_for(marks, found)
  require every part in found {
    part.crop != unseen
      and count_of(cells, part.year, part.crop) > 0
      and any other in found { other.year == part.year and other.crop != part.crop }
  }

  claim are_of_two_crops(marks, cells)
  claim every split: Split {
    if division.has_part(found, split.year, split.first) {
      has_part(marks, split.year, split.first)
    }
  }
}

// A row, or nothing if there's no such row.
spec fn row_at(rows: Rows, at: Int) -> u64 { rows.get(at) else 0 }

spec fn is_set(rows: Rows, frame: Frame, cell: Cell) -> Bool {
  has_bit(row_at(rows, cell.row - frame.top + 1), cell.column - frame.left)
}

spec fn are_set(rows: Rows, frame: Frame, cells: [Cell]) -> Bool {
  every cell in cells { is_set(rows, frame, cell) }
}

// How many bits are set in the first `count` rows.
spec fn ones_in(rows: Rows, count: Int) -> Int {
  if count <= 0 {
    0
  } else {
    ones_in(rows, count - 1) + ones_below(row_at(rows, count - 1), 64)
  }
}

proof fn no_ones() { claim ones_below(0, 64) == 0 }

spec fn has_cell(has_crop: Rows, at: Int) -> Bool {
  at >= 0 and has_bit(row_at(has_crop, at / 64), at % 64)
}

spec fn cells_set(has_crop: Rows, end: Int) -> Int {
  if end <= 0 {
    0
  } else {
    cells_set(has_crop, end - 1) + Int(has_cell(has_crop, end - 1))
  }
}

spec fn are_laid_out(rows: Rows, frame: Frame, cells: [Cell], has_crop: Rows) -> Bool {
  rows[0] == 0
    and ones_in(rows, max_extent + 2) <= cells_set(has_crop, cells.size)
    and every at, cell in cells {
      if has_cell(has_crop, at) { is_set(rows, frame, cell) }
    }
}

proof fn bits_are_read(has_crop: Rows, at: Int, bits: u64) {
  require 0 <= at, at / 64 + 1 < max_extent + 2
  require bits
    == (has_crop[at / 64] >> (at % 64)) | (has_crop[at / 64 + 1] <<% 1 <<% (63 - at % 64))
  claim every k in 0..64 { has_bit(bits, k) == has_cell(has_crop, at + k) }
}

proof fn bits_are_moved(bits: u64, start: Int, end: Int, strip: u64) {
  require 0 <= start < end <= 64,
    strip == (bits & (u64.max_value() >> (64 - (end - start)))) <<% start
  claim every k in 0..64 {
    has_bit(strip, k) == (start <= k < end and has_bit(bits, k - start))
  }
}

proof fn ones_combine(a: u64, b: u64) {
  claim ones_below(a | b, 64) + ones_below(a & b, 64) == ones_below(a, 64) + ones_below(b, 64)
  claim ones_below(a & b, 64) >= 0

  flags.bits_combine(a, b)
}

proof fn strip_is_laid_out(
  before: Rows,
  rows: Rows,
  frame: Frame,
  cells: [Cell],
  has_crop: Rows,
  strip: Strip,
  bits: u64,
) {
  spec added =
    shape.cells_in_row(frame.top + strip.row, frame.left + strip.start, frame.left + strip.end)

  require are_laid_out(before, frame, cells, has_crop),
    0 <= strip.row < max_extent,
    0 <= strip.start < strip.end <= 64
  require every at in 0..max_extent + 2 {
    rows[at] == if at == strip.row + 1 { before[at] | bits } else { before[at] }
  }

  require every k in 0..64 {
    has_bit(bits, k)
      == (strip.start <= k < strip.end and has_cell(has_crop, cells.size + k - strip.start))
  }

  claim are_laid_out(rows, frame, cells + added, has_crop)

  Strip { row, start, end } = strip
  ones_combine(before[row + 1], bits)
  prove every k in 0..65 {
    ones_below(bits, k)
      == cells_set(has_crop, cells.size + k.clamp(start, end) - start)
        - cells_set(has_crop, cells.size)
  }

  prove every count in 0..max_extent + 3 {
    ones_in(rows, count)
      <= ones_in(before, count) + if count > row + 1 { ones_below(bits, 64) } else { 0 }
  }

  prove every cell in cells {
    if is_set(before, frame, cell) { is_set(rows, frame, cell) }
  }
}

spec fn are_whole_runs(joined: u64, seeds: u64, cells: u64) -> Bool {
  (seeds & ~joined) == 0
    and (joined & ~cells) == 0
    and (((joined <<% 1) | (joined >> 1)) & cells & ~joined) == 0
}

// Whether a row's cells are shared between the two, with none of one beside any of the other.
spec fn is_shared(all: u64, unclaimed: u64, patch: u64) -> Bool {
  (unclaimed | patch) == all and (unclaimed & (patch | (patch <<% 1) | (patch >> 1))) == 0
}

spec fn is_flooded(all: Rows, unclaimed: Rows, patch: Rows, top: Int, bottom: Int) -> Bool {
  every at in 0..max_extent + 2 {
    is_shared(all[at], unclaimed[at], patch[at])
      and (top <= at <= bottom or patch[at] == 0)
      and (top <= at or unclaimed[at] == 0)
  }
}

// The unclaimed cells of a row that are just above the patch, or just below it.
spec fn touching(unclaimed: Rows, patch: Rows, at: Int) -> u64 {
  row_at(unclaimed, at) & (row_at(patch, at - 1) | row_at(patch, at + 1))
}

spec fn are_apart(unclaimed: Rows, patch: Rows, count: Int) -> Bool {
  every at in 0..count { touching(unclaimed, patch, at) == 0 }
}

proof fn row_is_flooded(
  all: Rows,
  unclaimed_before: Rows,
  patch_before: Rows,
  unclaimed: Rows,
  patch: Rows,
  top: Int,
  bottom: Int,
  row: Int,
  seeds: u64,
  joined: u64,
) {
  require 1 <= top <= row < max_extent + 2,
    is_flooded(all, unclaimed_before, patch_before, top, bottom)
  require are_apart(unclaimed_before, patch_before, row),
    (touching(unclaimed_before, patch_before, row) & ~seeds) == 0
  require are_whole_runs(joined, seeds, unclaimed_before[row])
  require every at in 0..max_extent + 2 {
    unclaimed[at] == (if at == row { unclaimed_before[at] ^ joined } else { unclaimed_before[at] })
      and patch[at] == if at == row { patch_before[at] | joined } else { patch_before[at] }
  }

  claim is_flooded(all, unclaimed, patch, top, max(bottom, row))
  claim are_apart(
    unclaimed,
    patch,
    if (unclaimed[row - 1] & joined) != 0 { row - 1 } else { row + 1 },
  )

  prove is_shared(all[row], unclaimed[row], patch[row])

  prove touching(unclaimed_before, patch_before, row - 1) == 0
  prove (unclaimed[row - 1] & joined) != 0 or touching(unclaimed, patch, row - 1) == 0

  near = row_at(patch_before, row - 1) | row_at(patch_before, row + 1)
  seeds_are_taken(unclaimed_before[row], near, seeds, joined)
}

proof fn seeds_are_touching(all: u64, unclaimed: Rows, patch: Rows, row: Int) {
  require 1 <= row < max_extent + 2, is_shared(all, unclaimed[row], patch[row])
  claim touching(unclaimed, patch, row)
    == unclaimed[row] & (patch[row - 1] | patch[min(row + 1, max_extent + 1)])
}

proof fn seeds_are_taken(cells: u64, near: u64, seeds: u64, joined: u64) {
  require (cells & near & ~seeds) == 0, are_whole_runs(joined, seeds, cells)
  claim ((cells ^ joined) & near) == 0
}

proof fn ones_are_shared(all: Rows, unclaimed: Rows, patch: Rows, top: Int, bottom: Int) {
  require 0 <= top <= bottom < max_extent + 2, is_flooded(all, unclaimed, patch, top, bottom)
  claim ones_in(all, max_extent + 2)
    == ones_in(unclaimed, max_extent + 2) + ones_in(patch, max_extent + 2)
  claim ones_in(patch, max_extent + 2) == ones_in(patch, bottom + 1) - ones_in(patch, top)

  prove every at in 0..max_extent + 2 {
    ones_below(all[at], 64) == ones_below(unclaimed[at], 64) + ones_below(patch[at], 64)
  } by {
    ones_combine(unclaimed[at], patch[at])
    prove (unclaimed[at] & patch[at]) == 0
  }

  prove every count in 0..max_extent + 3 {
    ones_in(all, count) == ones_in(unclaimed, count) + ones_in(patch, count)
  }

  prove every count in 0..top + 1 { ones_in(patch, count) == 0 }
  prove every count in bottom + 1..max_extent + 3 {
    ones_in(patch, count) == ones_in(patch, bottom + 1)
  }
}

proof fn shared_bits(all: u64, unclaimed: u64, patch: u64) {
  require is_shared(all, unclaimed, patch)
  claim every k in 0..64 {
    has_bit(all, k) == (has_bit(unclaimed, k) or has_bit(patch, k))
      and not (has_bit(unclaimed, k)
        and (has_bit(patch, k - 1) or has_bit(patch, k) or has_bit(patch, k + 1)))
  }
}

proof fn cell_is_apart(
  all: Rows,
  unclaimed: Rows,
  patch: Rows,
  frame: Frame,
  cell: Cell,
  other: Cell,
) {
  require every at in 0..max_extent + 2 { is_shared(all[at], unclaimed[at], patch[at]) }
  require are_apart(unclaimed, patch, max_extent + 2)
  claim is_set(all, frame, cell) == (is_set(unclaimed, frame, cell) or is_set(patch, frame, cell))
  claim not (is_set(unclaimed, frame, cell)
    and splits.touch(cell, other)
    and is_set(patch, frame, other))

  at = cell.row - frame.top + 1
  if 0 <= at < max_extent + 2 { shared_bits(all[at], unclaimed[at], patch[at]) }
}

proof fn piece_follows_first(
  all: Rows,
  unclaimed: Rows,
  patch: Rows,
  frame: Frame,
  cells: [Cell],
  j: Int,
) {
  require every at in 0..max_extent + 2 { is_shared(all[at], unclaimed[at], patch[at]) }
  require are_apart(unclaimed, patch, max_extent + 2),
    are_joined(cells),
    are_set(all, frame, cells),
    0 <= j < cells.size
  decreases j
  claim is_set(if is_set(patch, frame, cells[0]) { patch } else { unclaimed }, frame, cells[j])

  cell = cells[j]
  cell_is_apart(all, unclaimed, patch, frame, cell, cell)
  if cells[..j].find_where(earlier => splits.touch(earlier, cell)) is some(i) {
    piece_follows_first(all, unclaimed, patch, frame, cells, i)
    cell_is_apart(all, unclaimed, patch, frame, cell, cells[i])
    cell_is_apart(all, unclaimed, patch, frame, cells[i], cell)
  }
}

proof fn piece_stays_whole(all: Rows, unclaimed: Rows, patch: Rows, frame: Frame, cells: [Cell]) {
  require every at in 0..max_extent + 2 { is_shared(all[at], unclaimed[at], patch[at]) }
  require are_apart(unclaimed, patch, max_extent + 2), are_joined(cells), are_set(all, frame, cells)
  claim are_set(unclaimed, frame, cells) or ones_in(patch, max_extent + 2) >= cells.size

  prove every j in 0..cells.size {
    is_set(if is_set(patch, frame, cells[0]) { patch } else { unclaimed }, frame, cells[j])
  } by {
    piece_follows_first(all, unclaimed, patch, frame, cells, j)
  }

  rows_hold_few(patch, frame, cells, max_extent + 2)
}

// How many of the cells are set in the first `count` rows, or the first `columns` of the next.
spec fn set_before(rows: Rows, frame: Frame, cells: [Cell], count: Int, columns: Int) -> Int {
  cells.count(
    cell => is_set(rows, frame, cell)
      and (cell.row - frame.top + 1, cell.column - frame.left) < (count, columns)
  )
}

proof fn row_holds_few(rows: Rows, frame: Frame, cells: [Cell], at: Int, columns: Int) {
  require are_joined(cells), 0 <= columns <= 64
  claim set_before(rows, frame, cells, at, columns)
    <= set_before(rows, frame, cells, at, 0) + ones_below(row_at(rows, at), columns)

  if columns > 0 {
    last = Cell { row: frame.top + at - 1, column: frame.left + columns - 1 }
    row_holds_few(rows, frame, cells, at, columns - 1)
    splits.is_listed_once(cells, last)
    prove set_before(rows, frame, cells, at, columns)
      == set_before(rows, frame, cells, at, columns - 1)
        + if is_set(rows, frame, last) { cells.count(cell => cell == last) } else { 0 }
  }
}

proof fn rows_hold_few(rows: Rows, frame: Frame, cells: [Cell], count: Int) {
  require are_joined(cells), count >= 0
  claim set_before(rows, frame, cells, count, 0) <= ones_in(rows, count)
  claim if count == max_extent + 2 and are_set(rows, frame, cells) {
    cells.size <= ones_in(rows, count)
  }

  if count > 0 {
    rows_hold_few(rows, frame, cells, count - 1)
    row_holds_few(rows, frame, cells, count - 1, 64)
  }
}
