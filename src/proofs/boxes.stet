// How each slot comes to hold the box around its cells.
part of repeats

spec fn are_spots(spots: [Spot], frame: Frame, cells: [Cell]) -> Bool {
  cells.size <= spots.size and every at, cell in cells {
    spots[at] == 256 * (cell.row - frame.top) + cell.column - frame.left
  }
}

// How far a spot is toward the side that one of a slot's lanes is for.
spec fn reach(spot: Spot, side: Int) -> Int {
  claim 0 <= result <= 255

  along = if side == bottom_lane or side == top_lane { spot / 256 } else { spot % 256 }
  if side == bottom_lane or side == right_lane { along } else { 255 - along }
}

// Whether each of the slot's sides is at the farthest of the cells with this label, if there are
// any.
spec fn is_boxed(slot: Slot, cells: [History], spots: [Spot], label: Label, max_gap: Int) -> Bool {
  opaque
  cells.size <= spots.size and every side in 0..4 {
    (every at, cell in cells {
      if is_labeled(u64(cell), label, max_gap) { reach(spots[at], side) <= slot[side] / 256 }
    })
      and (labeled(cells, label, max_gap) == 0 or any at, cell in cells {
        is_labeled(u64(cell), label, max_gap) and reach(spots[at], side) == slot[side] / 256
      })
  }
}

spec fn are_boxed(slots: Slots, cells: [History], spots: [Spot], max_gap: Int) -> Bool {
  every label in 0..labels {
    slots.by_label[label][cells_lane] == 0
      or is_boxed(slots.by_label[label], cells, spots, label, max_gap)
  }
}

proof fn spots_are_cells(field: Plot, spots: [Spot]) {
  spec frame = field.footprint.frame

  require are_spots(spots, frame, field.footprint.cells())

  claim every at, cell in field.footprint.cells() {
    spots[at] / 256 == cell.row - frame.top
      and spots[at] % 256 == cell.column - frame.left
      and spots[at] % 256 < frame.columns
  }
}

proof fn slot_is_box(field: Plot, spots: [Spot], label: Label, max_gap: Int, slot: Slot) {
  require are_spots(spots, field.footprint.frame, field.footprint.cells())
  require return_of(label).again - return_of(label).before <= max_gap
  require labeled(field.histories(), label, max_gap) > 0,
    is_boxed(slot, field.histories(), spots, label, max_gap)
  claim is_box(field, mark_of(label, slot))

  unfold is_boxed(slot, field.histories(), spots, label, max_gap)
  spots_are_cells(field, spots)
  prove every at in 0..field.size {
    is_labeled(u64(field.histories()[at]), label, max_gap)
      == is_return(field.cells[at], return_of(label))
  } by {
    labels_are_returns(field.cells[at], label, max_gap)
  }
}

// Whether a word flags just those of the years in which a cell has the usual repeat.
spec fn is_marked(word: u64, cell: u64, usual: u64, years: u64, max_gap: Int) -> Bool {
  every year in 0..16 {
    if half_byte(years, year) == 1 {
      has_bit(word, 4 * year) == is_usual(cell, usual, year, max_gap)
    }
  }
}

proof fn other_is_marked(
  cell: u64,
  gaps: u64,
  usual_flags: u64,
  odd_flags: u64,
  usual: u64,
  years: u64,
  max_gap: Int,
) {
  require is_flagged(cell, gaps, usual_flags, odd_flags, usual, max_gap)
  claim is_marked(usual_flags, cell, usual, years, max_gap)
}

// All the flags of the cells that are in one column of the map.
spec fn in_column_of(cells: [Cell], words: [u64], column: Int) -> u64 {
  last = cells.last() else return 0
  earlier = in_column_of(cells[..cells.size - 1], words, column)
  if last.column == column {
    earlier | (words.get(margin + cells.size - 1) else 0)
  } else {
    earlier
  }
}

proof fn row_is_joined(cells: [Cell], row: Int, start: Int, end: Int, words: [u64], column: Int) {
  spec earlier = in_column_of(cells, words, column)

  decreases end - start

  claim in_column_of(cells + shape.cells_in_row(row, start, end), words, column)
    == if start <= column < end {
      earlier | (words.get(margin + cells.size + column - start) else 0)
    } else {
      earlier
    }

  if start < end { row_is_joined(cells, row, start, end - 1, words, column) }
}

proof fn column_has_flag(cells: [Cell], words: [u64], column: Int, bit: Int) {
  require margin + cells.size <= words.size
  claim has_bit(in_column_of(cells, words, column), bit)
    == any at, cell in cells { cell.column == column and has_bit(words[margin + at], bit) }

  if cells.size > 0 {
    rest = cells[..cells.size - 1]
    column_has_flag(rest, words, column, bit)
  }
}

spec fn is_first_met(words: [u64], bit: Int, is_from_end: Bool, first: Int) -> Bool {
  every at, word in words {
    if has_bit(word, bit) {
      0 <= first < words.size
        and has_bit(words[first], bit)
        and if is_from_end { at <= first } else { first <= at }
    }
  }
}

// Whether each year has been found, or else is missing from the first `count` words that were
// tried.
spec fn are_met(
  years: u64,
  missing: u64,
  words: [u64],
  is_from_end: Bool,
  found: [u16; max_years],
  count: Int,
) -> Bool {
  every year in 0..16 {
    if has_bit(missing, 4 * year) {
      every at, word in words {
        not has_bit(word, 4 * year)
          or if is_from_end { at < words.size - count } else { at >= count }
      }
    } else {
      not has_bit(years, 4 * year) or is_first_met(words, 4 * year, is_from_end, found[year])
    }
  }
}

// `met` has what was first met from each side, in the order of a slot's lanes.
proof fn sides_are_met(
  field: Plot,
  spots: [Spot],
  label: Label,
  max_gap: Int,
  words: [u64],
  in_cell: [u64],
  in_column: [u64],
  bit: Int,
  met: [u16; 4],
  slot: Slot,
) {
  spec frame = field.footprint.frame

  require are_spots(spots, frame, field.footprint.cells()), margin + field.size <= words.size
  require in_cell == words[margin..margin + field.size], in_column.size == frame.columns
  require every at, word in in_cell {
    has_bit(word, bit) == is_labeled(u64(field.cells[at]), label, max_gap)
  }

  require every column, word in in_column {
    word == in_column_of(field.footprint.cells(), words, frame.left + column)
  }

  require is_first_met(in_cell, bit, true, met[0]), is_first_met(in_column, bit, true, met[1])
  require is_first_met(in_cell, bit, false, met[2]), is_first_met(in_column, bit, false, met[3])
  require spots.get(met[0]) == slot[0],
    slot[1] == 256 * met[1],
    spots.get(met[2]) == 65_535 - slot[2],
    slot[3] == 65_535 - 256 * met[3]

  claim is_boxed(slot, field.histories(), spots, label, max_gap)

  cells = field.footprint.cells()
  spots_are_cells(field, spots)
  field.footprint.cells_are_in_order(field.footprint.strips.size / 2)
  prove every at in 0..field.size {
    has_bit(in_cell[at], bit) == is_labeled(u64(field.histories()[at]), label, max_gap)
  }

  prove every column, word in in_column {
    has_bit(word, bit)
      == any at in 0..field.size { spots[at] % 256 == column and has_bit(in_cell[at], bit) }
  } by {
    column_has_flag(cells, words, field.footprint.frame.left + column, bit)
  }

  prove every at in 0..field.size {
    if has_bit(in_cell[at], bit) {
      every side in 0..4 { reach(spots[at], side) <= slot[side] / 256 }
    }
  } by {
    prove has_bit(in_column[spots[at] % 256], bit)
  }

  if field.histories().find_where(cell => is_labeled(u64(cell), label, max_gap)) is some(one) {
    prove has_bit(in_cell[one], bit) and has_bit(in_column[spots[one] % 256], bit)
    prove has_bit(in_cell[met[0]], bit) and reach(spots[met[0]], 0) == slot[0] / 256
    prove has_bit(in_cell[met[2]], bit) and reach(spots[met[2]], 2) == slot[2] / 256
    prove any at in 0..field.size {
      has_bit(in_cell[at], bit) and reach(spots[at], 1) == slot[1] / 256
    }

    prove any at in 0..field.size {
      has_bit(in_cell[at], bit) and reach(spots[at], 3) == slot[3] / 256
    }
  }
}

// Whether each side has moved out just far enough to take in these spots.
spec fn is_stretched(spots: [Spot?], before: Slot, slot: Slot) -> Bool {
  every side in 0..4 {
    before[side] / 256 <= slot[side] / 256
      and (every taken in spots {
        if taken is some(spot) { reach(spot, side) <= slot[side] / 256 }
      })
      and (slot[side] / 256 == before[side] / 256 or any taken in spots {
        taken is some(spot) and reach(spot, side) == slot[side] / 256
      })
  }
}

spec fn spot_of(indexes: [u16], spots: [Spot], n: Int) -> Spot {
  spots.get(indexes.get(n) else 0) else 0
}

// For each of the others, its spot if its flag for this label has been taken.
spec fn taken_spots(
  histories: [u64],
  gaps: [u64],
  indexes: [u16],
  spots: [Spot],
  chosen: [u64],
  repeats: [u64],
  label: Label,
) -> [Spot?] {
  claim result.size == chosen.size
  claim every n, taken in result {
    taken
      == if is_waiting(histories, gaps, chosen, n, label)
          and not is_waiting(histories, gaps, repeats, n, label) {
            some(spot_of(indexes, spots, n))
          } else {
            none
          }
  }

  range_list(0, chosen.size).map(n => {
    if is_waiting(histories, gaps, chosen, n, label)
        and not is_waiting(histories, gaps, repeats, n, label) {
      some(spot_of(indexes, spots, n))
    } else {
      none
    }
  })
}

spec fn are_still_waiting(
  histories: [u64],
  gaps: [u64],
  chosen: [u64],
  repeats: [u64],
  label: Label,
) -> Bool {
  every n in 0..repeats.size {
    if is_waiting(histories, gaps, repeats, n, label) {
      is_waiting(histories, gaps, chosen, n, label)
    }
  }
}

spec fn Others.is_chosen(self, years: u64, n: Int, label: Label) -> Bool {
  half_byte(years, year_of(label)) == 1 and is_waiting(@histories, @gaps, @odd_repeats, n, label)
}

// For each of the others, its spot if it has an odd repeat with this label, in one of the years.
spec fn Others.odd_spots(self, years: u64, spots: [Spot], label: Label) -> [Spot?] {
  claim result.size == @count.round_up(lanes)
  claim every n, taken in result {
    taken == if @is_chosen(years, n, label) { some(spot_of(@indexes, spots, n)) } else { none }
  }

  range_list(0, @count.round_up(lanes))
    .map(n => if @is_chosen(years, n, label) { some(spot_of(@indexes, spots, n)) } else { none })
}

spec fn takes_in(before: Slot, spot: Spot, slot: Slot) -> Bool {
  every side in 0..4 {
    slot[side] / 256 == max(before[side] / 256, reach(spot, side))
  }
}

proof fn slot_is_stretched(before: Slot, spot: Spot, slot: Slot) {
  require every k in 0..4 {
    slot[k] == max(before[k], (spot *% to_high_byte[k]) ^ complement[k])
  }

  claim takes_in(before, spot, slot)
}

proof fn spot_is_taken(
  histories: [u64],
  gaps: [u64],
  indexes: [u16],
  spots: [Spot],
  chosen: [u64],
  earlier: [u64],
  repeats: [u64],
  at: Int,
  label: Label,
  first: Slot,
  before: Slot,
  slot: Slot,
) {
  spec (was_waiting, waits) = (
    is_waiting(histories, gaps, earlier, at, label),
    is_waiting(histories, gaps, repeats, at, label),
  )

  require 0 <= at < chosen.size, earlier.size == chosen.size, repeats.size == chosen.size
  require every n in 0..chosen.size { n == at or repeats[n] == earlier[n] }
  require are_still_waiting(histories, gaps, chosen, earlier, label)
  require is_stretched(
    taken_spots(histories, gaps, indexes, spots, chosen, earlier, label),
    first,
    before,
  )
  require if was_waiting == waits {
    slot == before
  } else {
    was_waiting and takes_in(before, spot_of(indexes, spots, at), slot)
  }

  claim is_stretched(
    taken_spots(histories, gaps, indexes, spots, chosen, repeats, label),
    first,
    slot,
  )

  (then, now) = (
    taken_spots(histories, gaps, indexes, spots, chosen, earlier, label),
    taken_spots(histories, gaps, indexes, spots, chosen, repeats, label),
  )
  prove every n in 0..chosen.size { n == at or now[n] == then[n] }
}

proof fn all_are_taken(
  others: Others,
  years: u64,
  spots: [Spot],
  chosen: [u64],
  repeats: [u64],
  label: Label,
) {
  spec size = others.count.round_up(lanes)

  require others.have_odd_flags(),
    size <= others.indexes.size,
    chosen.size == size,
    repeats.size == size
  require every year in 0..16 { half_byte(years, year) <= 1 }
  require every n in 0..size {
    chosen[n] == others.odd_repeats[n] & years and repeats[n] == 0
  }

  claim taken_spots(
    others.histories[..size],
    others.gaps[..size],
    others.indexes[..size],
    spots,
    chosen,
    repeats,
    label,
  ) == others.odd_spots(years, spots, label)

  prove every n in 0..chosen.size {
    is_waiting(others.histories[..chosen.size], others.gaps[..chosen.size], chosen, n, label)
      == others.is_chosen(years, n, label)
  } by {
    flags.flags_are_bits(others.odd_repeats[n])
    flags.flags_mask(others.odd_repeats[n], years)
  }
}

proof fn odd_is_boxed(
  field: Plot,
  others: Others,
  usual: u64,
  max_gap: Int,
  years: u64,
  spots: [Spot],
  label: Label,
  before: Slot,
  slot: Slot,
) {
  spec cells = field.histories()

  require others.are_from(field.vectors(), usual),
    others.are_flagged(usual, max_gap),
    field.size <= spots.size
  require is_stretched(others.odd_spots(years, spots, label), before, slot)
  require if is_labeled(usual, label, max_gap) {
    is_boxed(before, cells, spots, label, max_gap)
  } else {
    before == empty_slot and half_byte(years, year_of(label)) == 1
  }

  claim is_boxed(slot, cells, spots, label, max_gap)

  taken = others.odd_spots(years, spots, label)
  prove every n in 0..taken.size {
    others.is_chosen(years, n, label)
      == (n < others.count
        and is_labeled(others.histories[n], label, max_gap)
        and not is_labeled(usual, label, max_gap))
  } by {
    flags_are_read(
      others.histories[n],
      others.gaps[n],
      others.usual_repeats[n],
      others.odd_repeats[n],
      usual,
      max_gap,
    )
  }

  if is_labeled(usual, label, max_gap) {
    prove every side in 0..4 { slot[side] / 256 == before[side] / 256 }
  } else {
    prove every at, cell in field.histories() {
      if is_labeled(u64(cell), label, max_gap) {
        every side in 0..4 { reach(spots[at], side) <= slot[side] / 256 }
      }
    }

    prove every n, each in taken {
      if each is some(spot) {
        at = others.indexes[n]
        at < field.size
          and spots[at] == spot
          and is_labeled(u64(field.histories()[at]), label, max_gap)
      }
    }
  }
}

proof fn odd_are_boxed(
  field: Plot,
  others: Others,
  usual: u64,
  max_gap: Int,
  years: u64,
  spots: [Spot],
  before: Slots,
  slots: Slots,
) {
  require others.are_from(field.vectors(), usual),
    others.are_flagged(usual, max_gap),
    field.size <= spots.size
  require are_boxed(before, field.histories(), spots, max_gap)
  require every label in 0..labels {
    (first, slot) = (before.by_label[label], slots.by_label[label])
    is_stretched(others.odd_spots(years, spots, label), first, slot)
      and if is_labeled(usual, label, max_gap) {
        slot[cells_lane] == first[cells_lane]
      } else {
        first == empty_slot and (slot[cells_lane] == 0 or half_byte(years, year_of(label)) == 1)
      }
  }

  claim are_boxed(slots, field.histories(), spots, max_gap)

  prove every label in 0..labels {
    if slots.by_label[label][cells_lane] != 0 {
      is_boxed(slots.by_label[label], field.histories(), spots, label, max_gap)
    }
  } by {
    odd_is_boxed(
      field,
      others,
      usual,
      max_gap,
      years,
      spots,
      label,
      before.by_label[label],
      slots.by_label[label],
    )
  }
}
