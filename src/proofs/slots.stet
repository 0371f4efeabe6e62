// How the slots come to hold each return's count, and are turned into marks.
part of repeats

spec fn has_label(set: LabelSet, label: Int) -> Bool {
  0 <= label < labels and has_bit(set[label / 64], label % 64)
}

spec fn is_wide_enough(max_gap: Int, intervals: Intervals) -> Bool {
  every crop in 1..16 { min(intervals[crop], max_years) <= max_gap + 1 }
}

// Whether the set has the early returns that come before this crop, gap and year.
spec fn are_early_before(
  set: LabelSet,
  intervals: Intervals,
  crop: Int,
  gap: Int,
  year: Int,
) -> Bool {
  every label in 0..labels {
    back = return_of(label)
    has_label(set, label)
      == (back.crop != 0
        and is_early(intervals, back)
        and (Int(back.crop), back.again - back.before, Int(back.again)) < (crop, gap, year))
  }
}

spec fn are_early(set: LabelSet, intervals: Intervals) -> Bool {
  are_early_before(set, intervals, 16, 1, 0)
}

spec fn Slots.are_empty(self) -> Bool {
  every label in 0..labels { @by_label[label] == empty_slot }
}

spec fn Slots.are_tracked(self) -> Bool {
  every label in 0..labels { has_label(@used, label) or @by_label[label] == empty_slot }
}

// How many of the cells have a repeat with this label.
spec fn labeled(cells: [History], label: Label, max_gap: Int) -> Int {
  cells.count(cell => is_labeled(u64(cell), label, max_gap))
}

spec fn is_labeled(cell: u64, label: Label, max_gap: Int) -> Bool {
  label != 0 and label_in(cell, year_of(label), max_gap) == label
}

proof fn gap_is_nearest(cell: u64, year: Year, max_gap: Int) {
  spec (gap, crop) = (gap_in(cell, year, max_gap), half_byte(cell, year))
  claim gap == 0 or half_byte(cell, year - gap) == crop
  claim crop == 0
    or every other in max(year - (if gap == 0 { max_gap } else { gap - 1 }), 0)..year {
      half_byte(cell, other) != crop
    }

  if max_gap > 0 { gap_is_nearest(cell, year, max_gap - 1) }
}

// A repeat's label is just the plain rule's return.
proof fn labels_are_returns(cell: History, label: Label, max_gap: Int) {
  spec back = return_of(label)

  require back.again - back.before <= max_gap

  claim is_labeled(u64(cell), label, max_gap) == is_return(cell, back)

  gap_is_nearest(u64(cell), back.again, max_gap)
}

// Whether this is the label of its repeat in one of the flagged years.
spec fn Repeats.has(self, years: u64, label: Label) -> Bool {
  half_byte(years, year_of(label)) == 1 and @label_for(year_of(label)) == label
}

proof fn label_at_flag(repeats: Repeats, shift: Int) {
  require 0 <= shift < 64, shift % 4 == 0
  claim Int((repeats.gaps >> shift) & 15) == half_byte(repeats.gaps, shift / 4)
  claim Int((repeats.history >> shift) & 15) == half_byte(repeats.history, shift / 4)
}

// A count over the others, with the usual cells added, is the count over the whole field.
proof fn others_stand_for_all(field: Plot, others: Others, usual: u64, label: Label, max_gap: Int) {
  spec cells = field.vectors()

  require others.are_from(cells, usual)

  claim labeled(field.histories(), label, max_gap)
    == others.histories[..others.count].count(cell => is_labeled(cell, label, max_gap))
      + if is_labeled(usual, label, max_gap) { cells.size - others.count } else { 0 }

  selection_keeps_count(
    cells, usual, others.histories, others.indexes, others.count, label, max_gap, cells.size,
  )
}

proof fn selection_keeps_count(
  cells: [History],
  usual: u64,
  histories: [u64],
  indexes: [u16],
  count: Int,
  label: Label,
  max_gap: Int,
  end: Int,
) {
  spec n = others_in(cells[..end], usual)

  require 0 <= end <= cells.size, are_selected(cells, usual, histories, indexes, count)

  claim n <= count
    and labeled(cells[..end], label, max_gap)
      == histories[..n].count(cell => is_labeled(cell, label, max_gap))
        + if is_labeled(usual, label, max_gap) { end - n } else { 0 }

  if end > 0 {
    selection_keeps_count(cells, usual, histories, indexes, count, label, max_gap, end - 1)
  }
}

// The years that are left out have no label that's on enough cells.
proof fn years_are_chosen(
  field: Plot,
  others: Others,
  usual: Repeats,
  max_gap: Int,
  min_cells: Int,
  usual_counts: [u16; max_years],
  odd_counts: [u16; max_years],
  usual_years: u64,
  odd_years: u64,
) {
  spec found = others.histories[..others.count]

  require min_cells >= 1, others.are_from(field.vectors(), usual.history), usual.is_exact(max_gap)
  require every year in 0..16 {
    usual_counts[year]
        == usual_in(found, usual.history, year, max_gap) + field.vectors().size - others.count
      and odd_counts[year] == odd_in(found, usual.history, year, max_gap)
      and half_byte(usual_years, year)
        == Int(usual_counts[year] >= min_cells and half_byte(usual.gaps, year) != 0)
      and half_byte(odd_years, year) == Int(odd_counts[year] >= min_cells)
  }

  claim every label in 0..labels {
    count = labeled(field.histories(), label, max_gap)
    if is_labeled(usual.history, label, max_gap) {
      count == usual_counts[year_of(label)]
        and usual.has(usual_years, label) == (count >= min_cells)
    } else {
      not usual.has(usual_years, label)
        and (count < min_cells or half_byte(odd_years, year_of(label)) == 1)
    }
  } by {
    others_stand_for_all(field, others, usual.history, label, max_gap)
    odd_or_usual(found, usual.history, label, max_gap)
  }
}

proof fn odd_or_usual(found: [u64], usual: u64, label: Label, max_gap: Int) {
  spec count = found.count(cell => is_labeled(cell, label, max_gap))
  claim if is_labeled(usual, label, max_gap) {
    count == usual_in(found, usual, year_of(label), max_gap)
  } else {
    count <= odd_in(found, usual, year_of(label), max_gap)
  }
}

spec fn has_usual(
  slots: Slots,
  cells: [History],
  usual: u64,
  max_gap: Int,
  min_cells: Int,
) -> Bool {
  every label in 0..labels {
    count = labeled(cells, label, max_gap)
    if is_labeled(usual, label, max_gap) and count >= min_cells {
      slots.by_label[label][cells_lane] == count
    } else {
      slots.by_label[label] == empty_slot
    }
  }
}

// Whether each slot has its label's count, unless that's too few to report.
spec fn are_counted(slots: Slots, cells: [History], max_gap: Int, min_cells: Int) -> Bool {
  every label in 0..labels {
    (held, count) = (slots.by_label[label][cells_lane], labeled(cells, label, max_gap))
    held == count or (held == 0 and count < min_cells)
  }
}

// Whether cell `n` has a flag left for this label.
spec fn is_waiting(histories: [u64], gaps: [u64], repeats: [u64], n: Int, label: Label) -> Bool {
  0 <= n < min(repeats.size, min(histories.size, gaps.size))
    and Repeats { history: histories[n], gaps: gaps[n] }.has(repeats[n], label)
}

spec fn waiting(histories: [u64], gaps: [u64], repeats: [u64], label: Label) -> Int {
  range_list(0, repeats.size).count(n => is_waiting(histories, gaps, repeats, n, label))
}

spec fn Others.have_odd_flags(self) -> Bool {
  size = @count.round_up(lanes)
  size <= min(@odd_repeats.size, min(@histories.size, @gaps.size)) and every n in 0..size {
    flags.are_flags(@odd_repeats[n]) and has_near_gaps(@gaps[n], @odd_repeats[n])
  }
}

// No flagged year's gap reaches back past the first year.
spec fn has_near_gaps(gaps: u64, repeats: u64) -> Bool {
  every year in 0..16 {
    half_byte(repeats, year) == 0 or half_byte(gaps, year) <= year
  }
}

spec fn Others.odd_with(self, label: Label) -> Int {
  size = @count.round_up(lanes)
  if not @have_odd_flags() { return 0 }
  waiting(@histories[..size], @gaps[..size], @odd_repeats[..size], label)
}

proof fn flags_are_read(
  cell: u64,
  gaps: u64,
  usual_flags: u64,
  odd_flags: u64,
  usual: u64,
  max_gap: Int,
) {
  require is_flagged(cell, gaps, usual_flags, odd_flags, usual, max_gap)
  claim flags.are_flags(odd_flags) and has_near_gaps(gaps, odd_flags)
  claim every label in 0..labels {
    Repeats { history: cell, gaps }.has(odd_flags, label)
      == (is_labeled(cell, label, max_gap) and not is_labeled(usual, label, max_gap))
  }

  flags.flags_are_bits(odd_flags)
}

proof fn odd_are_waiting(field: Plot, others: Others, usual: u64, max_gap: Int) {
  spec size = others.count.round_up(lanes)

  require others.are_from(field.vectors(), usual), others.are_flagged(usual, max_gap)

  claim others.have_odd_flags()
  claim every label in 0..labels {
    others.odd_with(label)
      == if is_labeled(usual, label, max_gap) {
        0
      } else {
        labeled(field.histories(), label, max_gap)
      }
  } by {
    others_stand_for_all(field, others, usual, label, max_gap)
    (histories, gaps, repeats) =
      (others.histories[..size], others.gaps[..size], others.odd_repeats[..size])
    prove every n in 0..size {
      is_waiting(histories, gaps, repeats, n, label)
        == (n < others.count
          and is_labeled(histories[n], label, max_gap)
          and not is_labeled(usual, label, max_gap))
    } by {
      flags_are_read(histories[n], gaps[n], others.usual_repeats[n], repeats[n], usual, max_gap)
    }

    prove every end in 0..size + 1 {
      range_list(0, end).count(n => is_waiting(histories, gaps, repeats, n, label))
        == if is_labeled(usual, label, max_gap) {
          0
        } else {
          others.histories[..min(end, others.count)].count(cell => is_labeled(cell, label, max_gap))
        }
    }
  }

  prove every n in 0..size {
    flags.are_flags(others.odd_repeats[n]) and has_near_gaps(others.gaps[n], others.odd_repeats[n])
  } by {
    flags_are_read(
      others.histories[n],
      others.gaps[n],
      others.usual_repeats[n],
      others.odd_repeats[n],
      usual,
      max_gap,
    )
  }
}

proof fn years_are_kept(others: Others, years: u64, chosen: [u64]) {
  spec size = others.count.round_up(lanes)

  require others.have_odd_flags(),
    chosen.size == size,
    every year in 0..16 { half_byte(years, year) <= 1 }
  require every n in 0..size { chosen[n] == others.odd_repeats[n] & years }

  claim every n in 0..size {
    flags.are_flags(chosen[n]) and has_near_gaps(others.gaps[n], chosen[n])
  }

  claim every label in 0..labels {
    waiting(others.histories[..size], others.gaps[..size], chosen, label)
      == if half_byte(years, year_of(label)) == 1 { others.odd_with(label) } else { 0 }
  } by {
    (histories, gaps) = (others.histories[..size], others.gaps[..size])
    year = year_of(label)
    prove every n in 0..size {
      is_waiting(histories, gaps, chosen, n, label)
        == (half_byte(years, year) == 1
          and is_waiting(histories, gaps, others.odd_repeats[..size], n, label))
    } by {
      prove half_byte(others.odd_repeats[n], year) <= 1
    }
  }

  prove every n in 0..size {
    flags.are_flags(chosen[n]) and every year in 0..16 {
      half_byte(chosen[n], year)
        == min(half_byte(others.odd_repeats[n], year), half_byte(years, year))
    }
  } by {
    flags.flags_are_bits(others.odd_repeats[n])
    flags.flags_mask(others.odd_repeats[n], years)
  }
}

// Whether every cell that has a repeat left is in `pending[done..count]`, at its turn.
spec fn are_in_line(repeats: [u64], turns: [Int], pending: [u16], done: Int, count: Int) -> Bool {
  0 <= done and count <= pending.size and repeats.size <= turns.size and every at, word in repeats {
    word == 0 or (done <= turns[at] < count and pending[turns[at]] == at)
  }
}

spec fn with_turns(turns: [Int], first: Int, wanted: u8, count: Int) -> [Int] {
  claim result.size == turns.size
  claim every at, turn in result {
    turn == if at < first { turns[at] } else { count + ones_below(wanted, at - first) }
  }

  range_list(0, turns.size).map(at => if at < first {
    turns.get(at) else 0
  } else {
    count + ones_below(wanted, at - first)
  })
}

proof fn vector_joins_line(
  repeats_before: [u64],
  repeats: [u64],
  first: Int,
  wanted: u8,
  turns: [Int],
  pending_before: [u16],
  pending: [u16],
  count: Int,
) {
  require 0 <= first <= repeats.size - lanes,
    repeats.size == turns.size,
    repeats.size == repeats_before.size
  require 0 <= count <= pending.size - lanes
  require are_in_line(repeats_before[..first], turns, pending_before, 0, count)
  require every at in 0..first { repeats[at] == repeats_before[at] }
  require every k in 0..lanes { has_bit(wanted, k) == (repeats[first + k] != 0) }
  require every turn in 0..count { pending[turn] == pending_before[turn] }
  require every turn in count..count + lanes {
    pending[turn] == first + set_bits[wanted][turn - count]
  }

  claim are_in_line(
    repeats[..first + lanes],
    with_turns(turns, first, wanted, count),
    pending,
    0,
    count + wanted.count_ones(),
  )

  set_bits_are_listed(wanted)
}

proof fn first_flag_is_cleared(word: u64) {
  spec (rest, shift) = (masks.clear_first_set_bit(word), word.trailing_zeros())

  require word != 0, flags.are_flags(word)

  claim flags.are_flags(rest) and (rest & ~word) == 0 and shift < 64 and shift % 4 == 0
  claim half_byte(word, shift / 4) == 1
  claim every year in 0..16 {
    half_byte(rest, year) == if 4 * year == shift { 0 } else { half_byte(word, year) }
  }
}

// Clearing a cell's first flag takes one from what's waiting for its label, and for no other.
proof fn one_is_taken(histories: [u64], gaps: [u64], repeats: [u64], at: Int, label: Label) {
  spec shift = repeats[at].trailing_zeros()
  spec after = repeats.with_item_at(at, masks.clear_first_set_bit(repeats[at]))

  require 0 <= at < repeats.size, histories.size == repeats.size, gaps.size == repeats.size
  require repeats[at] != 0, flags.are_flags(repeats[at]), has_near_gaps(gaps[at], repeats[at])
  require label == Repeats { history: histories[at], gaps: gaps[at] }.label_for(shift / 4)

  claim flags.are_flags(after[at])
    and (after[at] & ~repeats[at]) == 0
    and has_near_gaps(gaps[at], after[at])
  claim is_waiting(histories, gaps, repeats, at, label)
  claim every other in 0..labels {
    is_waiting(histories, gaps, after, at, other)
      == (other != label and is_waiting(histories, gaps, repeats, at, other))
  }

  claim every other in 0..labels {
    waiting(histories, gaps, after, other)
      == waiting(histories, gaps, repeats, other) - Int(other == label)
  } by {
    one_cell_changes(histories, gaps, repeats, after, at, other)
  }

  first_flag_is_cleared(repeats[at])
}

proof fn one_cell_changes(
  histories: [u64],
  gaps: [u64],
  before: [u64],
  after: [u64],
  at: Int,
  label: Label,
) {
  require 0 <= at < before.size,
    after.size == before.size,
    every n in 0..before.size { n == at or after[n] == before[n] }
  claim waiting(histories, gaps, after, label) - Int(is_waiting(histories, gaps, after, at, label))
    == waiting(histories, gaps, before, label) - Int(is_waiting(histories, gaps, before, at, label))

  count_differs_at(
    range_list(0, before.size),
    at,
    n => is_waiting(histories, gaps, after, n, label),
    n => is_waiting(histories, gaps, before, n, label),
  )
}

// Whether the slots before `end` have been emptied, and the words of `used` from `word` are intact.
spec fn is_emptied(slots: Slots, before: Slots, end: Int, word: Int) -> Bool {
  (every label in 0..labels {
    slots.by_label[label] == if label < end { empty_slot } else { before.by_label[label] }
  }) and every later in max(word, 0)..64 { slots.used[later] == before.used[later] }
}

spec fn is_wanted(slots: Slots, early: LabelSet, min_cells: Int, label: Int) -> Bool {
  has_label(early, label) and slots.by_label[label][cells_lane] >= min_cells
}

// Whether these are the marks for the labels before `end`.
spec fn are_listed(marks: [Mark], slots: Slots, early: LabelSet, min_cells: Int, end: Int) -> Bool {
  (every i in 1..marks.size { marks[i - 1].label < marks[i].label })
    and (every mark in marks {
      mark.label < end
        and is_wanted(slots, early, min_cells, mark.label)
        and mark == mark_of(mark.label, slots.by_label[mark.label])
    })
    and every label in 0..end {
      if is_wanted(slots, early, min_cells, label) {
        any mark in marks { mark.label == label }
      }
    }
}

proof fn listing_goes_on(
  before: [Mark],
  marks: [Mark],
  slots: Slots,
  early: LabelSet,
  min_cells: Int,
  end: Int,
  label: Label,
) {
  require min_cells >= 1, 0 <= end <= label, are_listed(before, slots, early, min_cells, end)
  require every skipped in end..label { slots.by_label[skipped] == empty_slot }
  require marks
    == if is_wanted(slots, early, min_cells, label) {
      before + [mark_of(label, slots.by_label[label])]
    } else {
      before
    }

  claim are_listed(marks, slots, early, min_cells, label + 1)
}

proof fn marks_are_the_returns(
  marks: [Mark],
  slots: Slots,
  early: LabelSet,
  cells: [History],
  intervals: Intervals,
  max_gap: Int,
  min_cells: Int,
) {
  require min_cells >= 1, is_wide_enough(max_gap, intervals), are_early(early, intervals)
  require are_counted(slots, cells, max_gap, min_cells),
    are_listed(marks, slots, early, min_cells, labels)
  claim are_the_returns(marks, cells, intervals, min_cells)

  prove every label in 0..labels {
    if is_early(intervals, return_of(label)) {
      cells_with_return(cells, return_of(label))
        == if crop_of(label) == 0 { 0 } else { labeled(cells, label, max_gap) }
    }
  } by {
    if crop_of(label) != 0 { counts_are_the_same(cells, label, max_gap) }
  }
}

proof fn counts_are_the_same(cells: [History], label: Label, max_gap: Int) {
  require return_of(label).again - return_of(label).before <= max_gap
  claim cells_with_return(cells, return_of(label)) == labeled(cells, label, max_gap)

  prove every cell in cells {
    is_labeled(u64(cell), label, max_gap) == is_return(cell, return_of(label))
  } by {
    labels_are_returns(cell, label, max_gap)
  }
}
