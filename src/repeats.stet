// Finds a small field's early returns with vectors. It gives the same answers as rotation.stet
// does.
//
// A repeat is a crop that's seen again within the longest gap that any crop's interval forbids.
// Most of a field's repeats are those of its usual history, and those are counted for all years at
// once. The odd ones, which are mostly specks, are added up one at a time.
part proofs/gaps, proofs/others, proofs/slots, proofs/boxes

import masks
import ./flags { Counter, half_byte, half_byte_sum, lanes, max_sum, ones_below }
import ./footprint { Footprint, Frame, Strip, cells_before, max_extent, strip_at }
import ./history { History, Year, max_years }
import ./notes { Label, Mark, crop_of, earlier_year_of, label_with, labels, year_of }
import ./plot { Plot }
import ./rotation { Intervals, Return, cells_with_return, is_early, is_return, was_seen_twice }
import ./shape { Cell }

// A cell's row in the high byte, and its column in the low one.
type Spot = u16

// What's known of the cells that have one label, in one vector. Its first four lanes have the
// greatest row and column in their high bytes, and then the greatest of their complements, which
// give the least. It's all zeros until there's a cell.
type Slot = [u16; 8]

const empty_slot: Slot = [0; 8]
const bottom_lane = 0
const right_lane = 1
const top_lane = 2
const left_lane = 3
const cells_lane = 4

// A bit for each label.
type LabelSet = [u64; labels / 64]

inline fn add_label(edit set: LabelSet, label: Label) {
  claim every other in 0..labels {
    has_label(set, other) == (other == label or has_label(old set, other))
  }

  set[label / 64] |= u64(1) << (label % 64)
}

type Slots {
  by_label: Box<[Slot; labels]> = Box.of([empty_slot; labels]),
  used: LabelSet = [0; labels / 64],  // The slots that have cells.
}

// A history, and for each year in which it has a repeat, how many years before that the crop was
// last seen. Other years have 0.
data Repeats { history: u64, gaps: u64 }

fn Repeats.new(cell: History, max_gap: Year) -> Repeats {
  claim result.history == u64(cell) and result.is_exact(max_gap)

  var open = flags.nonzero(u64(cell)), gaps: u64 = 0, earlier = u64(cell)
  for gap in 0..max_gap {
    // A year stays open, and its gap grows, until its crop is met.
    invariant is_scanned(u64(cell), gap, open, gaps, earlier)

    proof scan_goes_on(u64(cell), gap, open, gaps, earlier)
    gaps = gaps + open
    earlier = earlier <<% 4
    open &= flags.nonzero(u64(cell) ^ earlier)
  }

  proof closed_gaps_are_kept(gaps, open)
  Repeats { history: u64(cell), gaps: gaps & ~flags.spread(open) }
}

// Flags the years in which the two differ, in their crop or their gap.
inline fn Repeats.differences(self, other: Repeats) -> u64 {
  flags.nonzero((@history ^ other.history) | (@gaps ^ other.gaps))
}

// The label of a year's repeat.
spec fn Repeats.label_for(self, year: Year) -> Int {
  label_with(year, year - half_byte(@gaps, year), half_byte(@history, year))
}

// The label of the repeat whose flag is at `shift`, which is four times its year.
inline fn Repeats.label(self, shift: Int) -> Label {
  // A label's year counts 256 and its earlier year 16, so 68 shifts put the year in both places.
  68 * shift - 16 * Int((@gaps >> shift) & 15) + Int((@history >> shift) & 15)
}

const max_vector_cells = max_extent * max_extent + lanes

type CellCount = Int where 0 <= it <= max_vector_cells

// The cells that don't have the usual history. Each list has an item for each, and room to spare.
type Others {
  count: CellCount = 0,
  histories: List<u64> = [],
  indexes: List<u16> = [],  // Where they are in their plot.
  gaps: List<u64> = [],
  usual_repeats: List<u64> = [],  // Flags for the repeats that the usual history has too.
  odd_repeats: List<u64> = [],    // Flags for the rest.
}

pub type Finder {
  pub readonly intervals: Intervals,
  pub readonly min_cells: Size,
  max_gap: Year,
  early: LabelSet,  // The labels that are early returns.
  others: Others = Others {},
  spots: List<Spot> = [],
  all_usual: List<u64> = [],
  pending: List<u16> = [],
  slots: Slots = Slots {},
}
  claim @min_cells >= 1 and is_wide_enough(@max_gap, @intervals) and are_early(@early, @intervals)

  // Nothing that was found in one field is left for the next.
  claim @slots.are_empty()

pub fn Finder.new(intervals: Intervals, min_cells: Size) -> Finder {
  claim result.intervals == intervals and result.min_cells == max(min_cells, 1)

  var max_gap: Year = 0, early = [u64(0); labels / 64]
  for crop in 1..16 {
    for gap in 1..min(intervals[crop], max_years) {
      invariant every done in 1..crop { min(intervals[done], max_years) <= max_gap + 1 }

      max_gap = max(max_gap, gap)
      for year in gap..max_years {
        invariant are_early_before(early, intervals, crop, gap, year)

        label = notes.label_of(year, year - gap, u8(crop))
        add_label(edit early, label)
      }
    }
  }

  Finder { intervals, min_cells: max(min_cells, 1), max_gap, early }
}

// Adds each early return that's on at least `min_cells`, from the earliest to the latest.
pub fn Finder.find_returns(edit self, field: Plot, edit marks: List<Mark>) {
  spec cells = field.histories()
  claim @intervals == old @intervals and @min_cells == old @min_cells
  claim (old marks).is_prefix_of(marks)
  claim are_the_returns(marks[old marks.size..], cells, @intervals, @min_cells)

  claim every mark in marks[old marks.size..] { is_box(field, mark) }

  // Nobody is blamed for a year in which their land wasn't seen.
  claim every mark in marks[old marks.size..] { was_seen_twice(cells, return_of(mark.label)) }

  if @max_gap == 0 { return }

  usual = Repeats(field.likely_history(), @max_gap)
  @others.select(field.vectors(), usual.history)
  var (usual_counts, odd_counts) = @others.count_repeats(usual, @max_gap)
  for edit count in usual_counts { count += u16(field.vectors().size - @others.count) }

  // An odd repeat never has the same label as a usual one, so each kind can be left out by itself.
  usual_years = years_with(usual_counts, @min_cells) & flags.nonzero(usual.gaps)
  odd_years = years_with(odd_counts, @min_cells)
  proof flags.flags_mask(years_with(usual_counts, @min_cells), flags.nonzero(usual.gaps))
  proof years_are_chosen(
    field, @others, usual, @max_gap, @min_cells, usual_counts, odd_counts, usual_years, odd_years,
  )
  if (usual_years | odd_years) == 0 {
    proof marks_are_the_returns([], @slots, @early, cells, @intervals, @max_gap, @min_cells)
    return
  }

  @spots.grow_to(field.size + step, 0)
  list_spots(field.footprint, edit @spots)
  if usual_years != 0 {
    @others.add_usual(
      field,
      usual,
      proof_only(@max_gap),
      usual_counts,
      usual_years,
      @spots,
      edit @all_usual,
      edit @slots,
    )
  }

  prove has_usual(@slots, cells, usual.history, @max_gap, @min_cells)
  proof odd_are_waiting(field, @others, usual.history, @max_gap)
  prove are_boxed(@slots, cells, @spots, @max_gap)
  if odd_years != 0 {
    spec (others, with_usual) = (@others, @slots)
    @others.add_odd(odd_years, @spots, edit @pending, edit @slots)
    proof odd_are_boxed(
      field, others, usual.history, @max_gap, odd_years, @spots, with_usual, @slots,
    )
  }

  spec filled = @slots
  prove are_counted(filled, cells, @max_gap, @min_cells)
  @slots.take_marks(@early, @min_cells, edit marks)
  prove every mark in marks[old marks.size..] { is_box(field, mark) } by {
    slot_is_box(field, @spots, mark.label, @max_gap, filled.by_label[mark.label])
  }

  proof marks_are_the_returns(
    marks[old marks.size..],
    filled,
    @early,
    cells,
    @intervals,
    @max_gap,
    @min_cells,
  )
}

pub spec fn return_of(label: Int) -> Return {
  at = label.floor_mod(labels)
  Return { again: year_of(at), before: earlier_year_of(at), crop: u8(crop_of(at)) }
}

// Whether there's a mark, in order and with its count, for each early return that's on enough of
// the cells, and for nothing else.
spec fn are_the_returns(
  marks: [Mark],
  cells: [History],
  intervals: Intervals,
  min_cells: Int,
) -> Bool {
  (every i in 1..marks.size { marks[i - 1].label < marks[i].label })
    and (every mark in marks {
      mark.label < labels
        and is_early(intervals, return_of(mark.label))
        and mark.cells == cells_with_return(cells, return_of(mark.label))
        and mark.cells >= min_cells
    })
    and every label in 0..labels {
      back = return_of(label)
      if is_early(intervals, back) and cells_with_return(cells, back) >= min_cells {
        any mark in marks { mark.label == label }
      }
    }
}

// Whether a mark's box is the smallest that holds every cell with its return.
spec fn is_box(field: Plot, mark: Mark) -> Bool {
  frame = field.footprint.frame
  (top, bottom) = (frame.top + mark.top, frame.top + mark.bottom)
  (left, right) = (frame.left + mark.left, frame.left + mark.right)
  cells = field.footprint.cells()
  back = return_of(mark.label)
  (every at, cell in cells {
    if is_return(field.cells[at], back) {
      top <= cell.row <= bottom and left <= cell.column <= right
    }
  })
    and (any at, cell in cells { is_return(field.cells[at], back) and cell.row == top })
    and (any at, cell in cells { is_return(field.cells[at], back) and cell.row == bottom })
    and (any at, cell in cells { is_return(field.cells[at], back) and cell.column == left })
    and (any at, cell in cells { is_return(field.cells[at], back) and cell.column == right })
}

type Lane = u8 where it < lanes

// For each byte, which of its bits are set.
const set_bits = list_set_bits()

fn list_set_bits() -> [[Lane; lanes]; 256] {
  var found: [[Lane; lanes]; 256] = [[0; lanes]; 256]
  for byte in 0..256 {
    var rest = u64(byte), count = 0
    while rest != 0 {
      found[byte][count] = u8(take_first_bit(edit rest))
      count += 1
    }
  }

  found
}

simd fn Others.select(edit self, cells: [History], usual: u64) {
  require cells.size <= max_vector_cells
  proved require cells.size % lanes == 0
  claim @are_from(cells, usual)

  @histories.grow_to(cells.size + lanes, 0)
  @indexes.grow_to(cells.size + lanes, 0)
  edit histories = @histories[..]
  edit indexes = @indexes[..histories.size]
  var count: Size = 0
  for n in 0..cells.size / lanes {
    // Each vector is written whole, and what's past `count` is replaced by the next.
    invariant are_selected(cells[..n * lanes], usual, histories, indexes, count)

    spec (histories_before, indexes_before) = (histories, indexes)
    var vector = [u64(0); lanes], wanted: u8 = 0
    for k in 0..lanes { vector[k] = u64(cells[n * lanes + k]) }
    for k in 0..lanes {
      wanted |= if vector[k] != usual { u8(1) << k } else { 0 }
    }

    picks = set_bits[wanted]
    edit next = histories[count..count + lanes]
    for k in 0..lanes { next[k] = vector[picks[k]] }
    edit next_indexes = indexes[count..count + lanes]
    for k in 0..lanes { next_indexes[k] = u16(picks[k]) + u16(n * lanes) }
    proof vector_is_selected(
      cells,
      n * lanes,
      usual,
      wanted,
      count,
      histories_before,
      indexes_before,
      histories,
      indexes,
    )
    count += wanted.count_ones()
  }

  // These fill the last vector, and have no repeats.
  edit padding = histories[count..count + lanes]
  for k in 0..lanes { padding[k] = 0 }
  @count = count
}

// Finds each one's gaps and repeats. Returns how many have the usual repeat in each year, and
// how many have an odd one.
simd fn Others.count_repeats(
  edit self,
  usual: Repeats,
  max_gap: Year,
) -> ([u16; max_years], [u16; max_years]) {
  proved require max_gap >= 1 and usual.is_exact(max_gap) and @are_padded()
  claim @count == old @count and @histories == old @histories and @indexes == old @indexes
  claim @are_flagged(usual.history, max_gap)
  claim every year in 0..16 {
    result.0[year] == usual_in(@histories[..@count], usual.history, year, max_gap)
      and result.1[year] == odd_in(@histories[..@count], usual.history, year, max_gap)
  }

  size = @count.round_up(lanes)
  @gaps.grow_to(size, 0)
  @usual_repeats.grow_to(size, 0)
  @odd_repeats.grow_to(size, 0)
  histories = @histories[..size]
  edit all_gaps = @gaps[..size]
  edit usual_repeats = @usual_repeats[..size]
  edit odd_repeats = @odd_repeats[..size]

  var usual_counts = Counter(), odd_counts = Counter()
  for first in 0..size / lanes by max_sum {
    spec done = min(first * lanes, size)

    invariant flags_are_right(
      histories, all_gaps, usual_repeats, odd_repeats, done, usual.history, max_gap,
    )
    invariant every year in 0..16 {
      usual_counts.count(year) == flags_in(usual_repeats[..done], year)
        and odd_counts.count(year) == flags_in(odd_repeats[..done], year)
    }

    // These are 16 sums to a word, and `max_sum` keeps each within its half-byte.
    var usual_sums = [u64(0); lanes], odd_sums = [u64(0); lanes]
    for n in first..min(first + max_sum, size / lanes) {
      invariant are_summed(usual_counts, usual_sums, n - first, 0, usual_repeats[..n * lanes])
      invariant are_summed(odd_counts, odd_sums, n - first, 0, odd_repeats[..n * lanes])

      // This is Repeats.new, but it leaves the gaps of years that aren't repeats as they are.
      var vector = [u64(0); lanes], earlier = [u64(0); lanes]
      var seen = [u64(0); lanes], open = [u64(0); lanes], gaps = [u64(0); lanes]
      for k in 0..lanes {
        vector[k] = histories[n * lanes + k]
        earlier[k] = vector[k] <<% 4
        seen[k] = flags.nonzero(vector[k])
        (gaps[k], open[k]) = (seen[k], seen[k] & flags.nonzero(vector[k] ^ earlier[k]))
      }

      prove every k in 0..lanes { is_scanned(vector[k], 1, open[k], gaps[k], earlier[k]) } by {
        scan_starts(vector[k])
      }

      for gap in 1..max_gap {
        invariant every k in 0..lanes { is_scanned(vector[k], gap, open[k], gaps[k], earlier[k]) }

        for k in 0..lanes {
          invariant every j in 0..lanes {
            is_scanned(vector[j], gap + Int(j < k), open[j], gaps[j], earlier[j])
          }

          proof scan_goes_on(vector[k], gap, open[k], gaps[k], earlier[k])
          gaps[k] = gaps[k] + open[k]
          earlier[k] = earlier[k] <<% 4
          open[k] &= flags.nonzero(vector[k] ^ earlier[k])
        }
      }

      for k in 0..lanes {
        spec at = n * lanes + k

        invariant flags_are_right(
          histories, all_gaps, usual_repeats, odd_repeats, at, usual.history, max_gap,
        )

        repeats = seen[k] ^ open[k]
        odd = repeats & usual.differences(Repeats { history: vector[k], gaps: gaps[k] })
        proof scan_ends(vector[k], max_gap, open[k], gaps[k], earlier[k], usual, repeats, odd)
        proof flags_are_summed(
          usual_counts,
          usual_sums,
          n - first,
          k,
          usual_repeats[..at],
          repeats ^ odd,
        )
        proof flags_are_summed(odd_counts, odd_sums, n - first, k, odd_repeats[..at], odd)
        usual_sums[k] = usual_sums[k] +% (repeats ^ odd)
        odd_sums[k] = odd_sums[k] +% odd
        all_gaps[n * lanes + k] = gaps[k]
        usual_repeats[n * lanes + k] = repeats ^ odd
        odd_repeats[n * lanes + k] = odd
      }
    }

    usual_counts.add(usual_sums)
    odd_counts.add(odd_sums)
  }

  proof flags_count_repeats(
    histories, all_gaps, usual_repeats, odd_repeats, @count, size, usual.history, max_gap,
  )
  (usual_counts.totals(), odd_counts.totals())
}

// Flags the years whose count is at least `least`.
fn years_with(counts: [u16; max_years], least: Size) -> u64 {
  claim every year in 0..16 { half_byte(result, year) == Int(counts[year] >= least) }

  var years: u64 = 0
  for year in 0..max_years { years |= u64(Int(counts[year] >= least)) << (4 * year) }
  years
}

// A strip is worked through this many cells at a time.
const step = 32

const margin = max_extent + 1 + step

simd fn list_spots(footprint: Footprint, edit spots: [Spot]) {
  claim are_spots(spots, footprint.frame, footprint.cells())

  var size: Size = 0
  spec var done = 0
  footprint.each_strip((row, start, end) => {
    spec listed = cells_before(footprint.frame, footprint.strips, done)

    invariant size == listed.size and are_spots(spots, footprint.frame, listed)

    prove strip_at(footprint.strips, done) == Strip { row, start, end }
    spec earlier = cells_before(footprint.frame, footprint.strips, done)
    spec done += 1
    var at = size, spot = u16(256 * row + start)
    size += end - start
    loop {
      invariant earlier.size <= at <= spots.size and spot == 256 * row + start + at - earlier.size
      invariant are_spots(spots, footprint.frame, earlier)
      invariant every n in earlier.size..at { spots[n] == 256 * row + start + n - earlier.size }

      edit some_spots = spots[at..at + step]
      for k in 0..step { some_spots[k] = spot + u16(k) }
      (at, spot) = (at + step, spot + step)
      if at >= size { break }
    }
  })
}

// Fills the slots of the usual repeats in `years`.
simd fn Others.add_usual(
  self,
  field: Plot,
  usual: Repeats,
  max_gap: ProofOnly<Year>,
  counts: [u16; max_years],
  years: u64,
  spots: [Spot],
  edit all_usual: List<u64>,
  edit slots: Slots,
) {
  proved require slots.are_empty() and every year in 0..16 { half_byte(years, year) <= 1 }
  proved require usual.is_exact(max_gap)
    and are_spots(spots, field.footprint.frame, field.footprint.cells())
  proved require every year in 0..16 {
    half_byte(years, year) == 0 or half_byte(usual.gaps, year) != 0
  }

  proved require @are_from(field.vectors(), usual.history) and @are_flagged(usual.history, max_gap)
  claim slots.are_tracked()
  claim every label in 0..labels {
    if usual.has(years, label) {
      is_boxed(slots.by_label[label], field.histories(), spots, label, max_gap)
    }
  }

  claim every label in 0..labels {
    if usual.has(years, label) {
      slots.by_label[label][cells_lane] == counts[year_of(label)]
    } else {
      slots.by_label[label] == empty_slot
    }
  }

  // Each cell's usual repeats. The margins are read along with a strip's cells, and then ignored.
  all_usual.grow_to(margin + field.size + margin, 0)
  edit repeats = all_usual[margin..margin + field.vectors().size]
  repeats.fill(years)
  for n, at in @indexes[..@count] {
    invariant every i, cell in field.vectors() {
      if u64(cell) == usual.history or others_in(field.vectors()[..i], usual.history) < n {
        is_marked(repeats[i], u64(cell), usual.history, years, max_gap)
      }
    }

    proof other_is_marked(
      @histories[n],
      @gaps[n],
      @usual_repeats[n],
      @odd_repeats[n],
      usual.history,
      years,
      max_gap,
    )
    repeats[at] = @usual_repeats[n]
  }

  in_cell = all_usual[margin..margin + field.size]
  prove every i, word in in_cell {
    is_marked(word, u64(field.cells[i]), usual.history, years, max_gap)
  }

  by_column = join_columns(field.footprint, all_usual)
  in_column = by_column[..field.footprint.frame.columns]

  // Each side of a year's box is where its repeat is first met, coming in from that side.
  (tops, bottoms) = (first_met(years, in_cell, false), first_met(years, in_cell, true))
  (lefts, rights) = (first_met(years, in_column, false), first_met(years, in_column, true))

  proof flags.flags_are_bits(years)
  var rest = years
  while rest != 0 {
    invariant every k in 0..64 { has_bit(years, k) or not has_bit(rest, k) }
    invariant every label in 0..labels {
      if usual.has(years, label) and not has_bit(rest, 4 * year_of(label)) {
        slots.by_label[label][cells_lane] == counts[year_of(label)]
          and is_boxed(slots.by_label[label], field.histories(), spots, label, max_gap)
      } else {
        slots.by_label[label] == empty_slot
      }
    }

    shift = take_first_bit(edit rest)
    label = usual.label(shift)
    proof label_at_flag(usual, shift)

    year = shift / 4
    var slot = empty_slot
    (slot[top_lane], slot[bottom_lane]) = (~spots[tops[year]], spots[bottoms[year]])
    (slot[left_lane], slot[right_lane]) = (~(lefts[year] << 8), rights[year] << 8)
    slot[cells_lane] = counts[year]
    prove every i, word in in_cell {
      has_bit(word, shift) == is_labeled(u64(field.cells[i]), label, max_gap)
    }

    proof sides_are_met(
      field,
      spots,
      label,
      max_gap,
      all_usual,
      in_cell,
      in_column,
      shift,
      [bottoms[year], rights[year], tops[year], lefts[year]],
      slot,
    )
    slots.by_label[label] = slot
    add_label(edit slots.used, label)
  }
}

// For each of the frame's columns, the flags that any of its cells has. The cells' flags start
// after a margin.
inline fn join_columns(footprint: Footprint, words: [u64]) -> [u64; max_extent + 1] {
  spec frame = footprint.frame
  claim every column in 0..frame.columns {
    result[column] == in_column_of(footprint.cells(), words, frame.left + column)
  }

  var in_column = [u64(0); max_extent + 1]
  for first in 0..Int(footprint.frame.columns) by step {
    found = join_some_columns(footprint, words, first)
    for k in 0..step { in_column[first + k] = found[k] }
  }

  in_column
}

inline fn join_some_columns(footprint: Footprint, words: [u64], first: Size) -> [u64; step] {
  claim every k in 0..step {
    result[k] == in_column_of(footprint.cells(), words, footprint.frame.left + first + k)
  }

  spec left = footprint.frame.left
  var found = [u64(0); step], at: Int = margin + first
  spec var done = 0
  footprint.each_strip((row, start, end) => {
    spec joined = cells_before(footprint.frame, footprint.strips, done)

    invariant at == margin + first + joined.size
    invariant every k in 0..step { found[k] == in_column_of(joined, words, left + first + k) }

    prove strip_at(footprint.strips, done) == Strip { row, start, end }
    spec earlier = cells_before(footprint.frame, footprint.strips, done)
    spec done += 1
    cells = words[at - start..at - start + step]
    (from, size) = (u64.wrap(start - first), u64(end - start))
    for k in 0..step {
      found[k] |= if u64(k) -% from < size { cells[k] } else { 0 }
    }

    prove every k in 0..step {
      found[k] == in_column_of(
        cells_before(footprint.frame, footprint.strips, done),
        words,
        left + first + k,
      )
    } by {
      row_is_joined(
        earlier,
        footprint.frame.top + row,
        left + start,
        left + end,
        words,
        left + first + k,
      )
    }

    at += end - start
  })

  found
}

// For each of the years, where the first word that has its flag is, from the start or from the end.
inline fn first_met(years: u64, words: [u64], is_from_end: Bool) -> [u16; max_years] {
  proved require flags.are_flags(years)
  claim every year in 0..16 {
    if has_bit(years, 4 * year) { is_first_met(words, 4 * year, is_from_end, result[year]) }
  }

  var found = [u16(0); max_years], missing = years
  for n in 0..words.size {
    invariant flags.are_flags(missing) and are_met(years, missing, words, is_from_end, found, n)

    at = if is_from_end { words.size - 1 - n } else { n }
    var met = words[at] & missing
    spec (all_met, before) = (met, found)
    missing ^= met
    while met != 0 {
      invariant every k in 0..64 { has_bit(all_met, k) or not has_bit(met, k) }
      invariant every year in 0..16 {
        found[year]
          == if has_bit(all_met, 4 * year) and not has_bit(met, 4 * year) {
            at
          } else {
            before[year]
          }
      }

      found[take_first_bit(edit met) / 4] = u16(at)
    }

    prove are_met(years, missing, words, is_from_end, found, n + 1)
    if missing == 0 { break }
  }

  found
}

// Clears the lowest bit that's set, and returns where it was.
inline fn take_first_bit(edit bits: u64) -> masks.Lane64 {
  proved require bits != 0
  claim has_bit(old bits, result) and every k in 0..result { not has_bit(old bits, k) }
  claim every k in 0..64 { has_bit(bits, k) == (k > result and has_bit(old bits, k)) }

  first = bits.trailing_zeros()
  bits = masks.clear_first_set_bit(bits)
  first
}

// Adds each odd repeat in `years` to its slot.
simd fn Others.add_odd(
  edit self,
  years: u64,
  spots: [Spot],
  edit queue: List<u16>,
  edit slots: Slots,
) {
  proved require slots.are_tracked() and every year in 0..16 { half_byte(years, year) <= 1 }
  proved require @have_odd_flags()
  claim slots.are_tracked()
  claim every label in 0..labels {
    is_stretched(
      (old self).odd_spots(years, spots, label),
      (old slots).by_label[label],
      slots.by_label[label],
    )
  }

  claim every label in 0..labels {
    slots.by_label[label][cells_lane]
      == (old slots).by_label[label][cells_lane]
        + if half_byte(years, year_of(label)) == 1 { (old self).odd_with(label) } else { 0 }
  }

  size = @count.round_up(lanes)
  queue.grow_to(max_years * size + lanes, 0)
  edit pending = queue[..]
  edit repeats = @odd_repeats[..size]
  (histories, gaps, indexes) = (@histories[..size], @gaps[..size], @indexes[..size])

  var count: Size = 0
  spec var turns = range_list(0, size)  // Where each cell that has repeats left is in the line.
  for n in 0..size / lanes {
    invariant every at in 0..size {
      repeats[at]
        == if at < n * lanes { (old @odd_repeats)[at] & years } else { (old @odd_repeats)[at] }
    }

    invariant turns.size == size and are_in_line(repeats[..n * lanes], turns, pending, 0, count)

    spec (repeats_before, pending_before) = (repeats, pending)
    var wanted: u8 = 0
    for k in 0..lanes { repeats[n * lanes + k] &= years }
    for k in 0..lanes {
      wanted |= if repeats[n * lanes + k] != 0 { u8(1) << k } else { 0 }
    }

    edit next = pending[count..count + lanes]
    for k in 0..lanes { next[k] = u16(set_bits[wanted][k]) + u16(n * lanes) }
    proof vector_joins_line(
      repeats_before,
      repeats,
      n * lanes,
      wanted,
      turns,
      pending_before,
      pending,
      count,
    )
    spec turns = with_turns(turns, n * lanes, wanted, count)
    count += wanted.count_ones()
  }

  spec chosen = repeats
  proof years_are_kept((old self), years, chosen)

  // A cell that has more repeats goes to the back of the line, which takes no branch.
  var done: Size = 0
  while done < count {
    // Each repeat is either in its slot, or still flagged in a cell that's in the line.
    invariant turns.size == size and are_in_line(repeats, turns, pending, done, count)
    invariant slots.are_tracked() and every word in repeats { flags.are_flags(word) }
    invariant every label in 0..labels {
      slots.by_label[label][cells_lane] + waiting(histories, gaps, repeats, label)
        == (old slots).by_label[label][cells_lane] + waiting(histories, gaps, chosen, label)
    }

    invariant every n in 0..size { has_near_gaps(gaps[n], repeats[n]) }
    invariant every label in 0..labels {
      are_still_waiting(histories, gaps, chosen, repeats, label)
        and is_stretched(
          taken_spots(histories, gaps, indexes, spots, chosen, repeats, label),
          (old slots).by_label[label],
          slots.by_label[label],
        )
    }

    spec repeats_before = repeats
    at = pending[done]
    left_over = repeats[at]
    rest = masks.clear_first_set_bit(left_over)
    (repeats[at], pending[count]) = (rest, at)
    spec turns = turns.with_item_at(at, count)
    (done, count) = (done + 1, count + Int(rest != 0))

    label = Repeats { history: histories[at], gaps: gaps[at] }.label(left_over.trailing_zeros())
    proof one_is_taken(histories, gaps, repeats_before, at, label)
    add_label(edit slots.used, label)
    spec slots_before = slots
    edit slot = slots.by_label[label]
    spot = spots[indexes[at]]
    for k in 0..8 {
      slot[k] = max(slot[k], (spot *% to_high_byte[k]) ^ complement[k]) + one_cell[k]
    }

    proof slot_is_stretched(slots_before.by_label[label], spot, slots.by_label[label])
    prove every other in 0..labels {
      is_stretched(
        taken_spots(histories, gaps, indexes, spots, chosen, repeats, other),
        (old slots).by_label[other],
        slots.by_label[other],
      )
    } by {
      spot_is_taken(
        histories,
        gaps,
        indexes,
        spots,
        chosen,
        repeats_before,
        repeats,
        at,
        other,
        (old slots).by_label[other],
        slots_before.by_label[other],
        slots.by_label[other],
      )
    }
  }

  prove every word in repeats { word == 0 }
  prove every label in 0..labels { waiting(histories, gaps, repeats, label) == 0 }
  prove every label in 0..labels {
    taken_spots(histories, gaps, indexes, spots, chosen, repeats, label)
      == (old self).odd_spots(years, spots, label)
  } by {
    all_are_taken(old self, years, spots, chosen, repeats, label)
  }
}

const to_high_byte: Slot = [1, 256, 1, 256, 0, 0, 0, 0]
const complement: Slot = [0, 0, 0xffff, 0xffff, 0, 0, 0, 0]
const one_cell: Slot = [0, 0, 0, 0, 1, 0, 0, 0]

// Empties the slots.
simd fn Slots.take_marks(edit self, early: LabelSet, min_cells: Size, edit marks: List<Mark>) {
  proved require @are_tracked() and min_cells >= 1
  claim @are_empty() and (old marks).is_prefix_of(marks)
  claim are_listed(marks[old marks.size..], old self, early, min_cells, labels)

  var words = masks.bitmask_x64(k => @used[k] != 0)
  spec var next_word = 0
  while words != 0 {
    invariant every k in 0..64 {
      has_bit(words, k) == (k >= next_word and (old self).used[k] != 0)
    }

    invariant (old marks).is_prefix_of(marks)
      and is_emptied(self, old self, 64 * next_word, next_word)
    invariant are_listed(marks[old marks.size..], old self, early, min_cells, 64 * next_word)

    word = take_first_bit(edit words)
    var bits = replace(edit @used[word], 0)
    spec var next = 0
    while bits != 0 {
      invariant 0 <= next <= 64
      invariant every k in 0..64 {
        has_bit(bits, k) == (k >= next and has_bit((old self).used[word], k))
      }

      invariant (old marks).is_prefix_of(marks)
        and is_emptied(self, old self, 64 * word + next, word + 1)
      invariant are_listed(marks[old marks.size..], old self, early, min_cells, 64 * word + next)

      bit = take_first_bit(edit bits)
      prove every label in 64 * word + next..64 * word + bit {
        (old self).by_label[label] == empty_slot
      }

      spec listed = marks[old marks.size..]
      slot = replace(edit @by_label[64 * word + bit], empty_slot)
      if slot[cells_lane] >= min_cells and (early[word] >> bit) % 2 == 1 {
        marks.push(mark_of(64 * word + bit, slot))
      }

      proof listing_goes_on(
        listed,
        marks[old marks.size..],
        old self,
        early,
        min_cells,
        64 * word + next,
        64 * word + bit,
      )
      spec next = bit + 1
    }

    spec next_word = word + 1
  }
}

inline fn mark_of(label: Label, slot: Slot) -> Mark {
  Mark {
    label: u16(label),
    cells: slot[cells_lane],
    top: u8(~slot[top_lane] >> 8),
    bottom: u8(slot[bottom_lane] >> 8),
    left: u8(~slot[left_lane] >> 8),
    right: u8(slot[right_lane] >> 8),
  }
}
