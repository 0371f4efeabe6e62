// Finds a small field's early returns with vectors. It gives the same answers as rotation.stet
// does.
//
// A repeat is a crop that's seen again within the longest gap that any crop's interval forbids.
// Most of a field's repeats are those of its usual history, and those are counted for all years at
// once. The others, which are mostly specks, are added up one at a time.
import arrays
import masks
import ./flags { Counter, every_year, lanes, max_sum }
import ./footprint { Footprint, max_extent }
import ./history { History, Year, max_years }
import ./notes { Label, Mark, labels }
import ./plot { Plot }
import ./rotation { Intervals }

// Strips are worked through this many cells at a time.
const step = 32

// A cell's row and column, and then both of those taken from 255. The greatest of each, over some
// cells, gives the box around them.
type Spot = u32

// What's known of the cells that have one label. `cells` is 0 until there's one.
data Slot { reach: [u8; 4] = [0; 4], cells: u32 = 0 }

pub type Finder {
  min_cells: Size,
  max_gap: Year,

  // For each cell. The two that are flags have `step` more items on either side.
  gaps: List<u64> = [],
  usual_repeats: List<u64> = [],
  odd_repeats: List<u64> = [],
  spots: List<Spot> = [],

  pending: List<u16> = [],  // The cells that have odd repeats left to add.
  slots: Box<[Slot; labels]> = Box.of([Slot {}; labels]),
  used: [u64; labels / 64] = [0; labels / 64],  // A bit for each slot that has cells.
  early: [u64; labels / 64],                    // A bit for each label that's an early return.
}

pub fn Finder.new(intervals: Intervals, min_cells: Size) -> Finder {
  var max_gap: Year = 0, early = [u64(0); labels / 64]
  for crop in 1..16 {
    for gap in 1..min(intervals[crop], max_years) {
      max_gap = max(max_gap, gap)
      for year in gap..max_years {
        label = notes.label_of(year, gap, u8(crop))
        early[label / 64] |= u64(1) << (label % 64)
      }
    }
  }

  Finder { min_cells, max_gap, early }
}

// Adds each early return that's on at least `min_cells`, from the earliest to the latest.
pub fn Finder.find_returns(edit self, field: Plot, edit marks: List<Mark>) {
  room = field.size + lanes
  if @gaps.size < room {
    @gaps.grow_to(room, 0)
    @odd_repeats.grow_to(room, 0)
    @usual_repeats.grow_to(room + 2 * max_extent + step, 0)
    @spots.grow_to(room + step, 0)
    @pending.grow_to(max_years * room, 0)
  }

  usual = field.likely_history()
  (usual_gaps, _) = gaps_in(u64(usual), @max_gap)
  (usual_counts, odd_counts) = sort_repeats(
    field.vectors(),
    usual,
    usual_gaps,
    @max_gap,
    edit @gaps,
    edit @usual_repeats[max_extent..],
    edit @odd_repeats,
  )

  // An odd repeat never has the same label as a usual one, so each kind can be left out by itself.
  (usual_years, odd_years) =
    (years_with(usual_counts, @min_cells), years_with(odd_counts, @min_cells))
  if usual_years != 0 {
    @add_usual(field, usual, usual_gaps, usual_counts, usual_years)
  }

  if odd_years != 0 {
    list_spots(field.footprint, edit @spots)
    add_odd(
      field.vectors(),
      @gaps,
      @spots,
      odd_years,
      edit @odd_repeats,
      edit @pending,
      edit @slots,
      edit @used,
    )
  }

  if (usual_years | odd_years) != 0 { @take_marks(edit marks) }
}

// Returns how many years before each one its crop was last seen, and flags the years that are
// repeats. The gaps of other years mean nothing.
inline fn gaps_in(cell: u64, max_gap: Year) -> (u64, u64) {
  seen = flags.nonzero(cell)
  var open = seen, gaps: u64 = 0, earlier = cell
  for _ in 0..max_gap {
    gaps = gaps +% open
    earlier = earlier <<% 4
    open &= flags.nonzero(cell ^ earlier)
  }

  (gaps, seen ^ open)
}

// Flags each cell's usual repeats and its odd ones, and counts both kinds for each year.
simd fn sort_repeats(
  cells: [History],
  usual: History,
  usual_gaps: u64,
  max_gap: Year,
  edit all_gaps: [u64],
  edit usual_repeats: [u64],
  edit odd_repeats: [u64],
) -> ([u16; max_years], [u16; max_years]) {
  require cells.size <= all_gaps.size, cells.size <= usual_repeats.size
  require cells.size <= odd_repeats.size

  var usual_counts = Counter(), odd_counts = Counter()
  for first in 0..cells.size / lanes by max_sum {
    var usual_sums = [u64(0); lanes], odd_sums = [u64(0); lanes]
    for n in first..min(first + max_sum, cells.size / lanes) {
      var vector = [u64(0); lanes], earlier = [u64(0); lanes]
      var seen = [u64(0); lanes], open = [u64(0); lanes], gaps = [u64(0); lanes]
      for k in 0..lanes {
        vector[k] = u64(cells[n * lanes + k])
        earlier[k] = vector[k]
        seen[k] = flags.nonzero(vector[k])
        open[k] = seen[k]
      }

      for _ in 0..max_gap {
        for k in 0..lanes {
          gaps[k] = gaps[k] +% open[k]
          earlier[k] = earlier[k] <<% 4
          open[k] &= flags.nonzero(vector[k] ^ earlier[k])
        }
      }

      for k in 0..lanes {
        repeats = seen[k] ^ open[k]
        odd = repeats & flags.nonzero((vector[k] ^ u64(usual)) | (gaps[k] ^ usual_gaps))
        usual_sums[k] = usual_sums[k] +% (repeats ^ odd)
        odd_sums[k] = odd_sums[k] +% odd
        all_gaps[n * lanes + k] = gaps[k]
        usual_repeats[n * lanes + k] = repeats ^ odd
        odd_repeats[n * lanes + k] = odd
      }
    }

    usual_counts.add(usual_sums)
    odd_counts.add(odd_sums)
  }

  (usual_counts.totals(), odd_counts.totals())
}

// Flags the years whose count is at least `least`, and isn't 0.
fn years_with(counts: [u16; max_years], least: Size) -> u64 {
  var years: u64 = 0
  for year in 0..max_years {
    years |= u64(Int(counts[year] >= max(least, 1))) << (4 * year)
  }

  years
}

inline fn label_at(shift: Int, cell: u64, gaps: u64) -> Label {
  notes.label_of(shift / 4, Int((gaps >> shift) & 15), u8((cell >> shift) & 15))
}

// Fills the slots of the usual repeats in `years`.
simd fn Finder.add_usual(
  edit self,
  field: Plot,
  usual: History,
  usual_gaps: u64,
  counts: [u16; max_years],
  years: u64,
) {
  frame = field.footprint.frame
  var in_column = [u64(0); max_extent + 1]
  for first in 0..frame.columns by step {
    var found = [u64(0); step], at: Int = max_extent + first
    field.footprint.each_strip((_, start, end) => {
      repeats = @usual_repeats[at - start..at - start + step]
      (from, size) = (u64.wrap(start - first), u64(end - start))
      for k in 0..step {
        found[k] |= if u64(k) -% from < size { repeats[k] } else { 0 }
      }

      at += end - start
    })

    for k in 0..step { in_column[first + k] = found[k] }
  }

  // Each side of a year's box is where its repeat is first met, coming in from that side.
  var reaches = [[u8(0); 4]; max_years]
  repeats = @usual_repeats[max_extent..max_extent + field.size]
  first_met(years, frame.columns, n => in_column[n], (year, n) => { reaches[year][3] = ~u8(n) })
  first_met(
    years,
    frame.columns,
    n => in_column[frame.columns - 1 - n],
    (year, n) => { reaches[year][1] = u8(frame.columns - 1 - n) },
  )

  list_spots(field.footprint, edit @spots)
  first_met(
    years,
    field.size,
    n => repeats[n],
    (year, n) => { reaches[year][2] = ~u8.wrap(@spots[n]) },
  )
  first_met(
    years,
    field.size,
    n => repeats[field.size - 1 - n],
    (year, n) => { reaches[year][0] = u8.wrap(@spots[field.size - 1 - n]) },
  )

  var rest = years
  while rest != 0 {
    shift = rest.trailing_zeros()
    label = label_at(shift, u64(usual), usual_gaps)
    @slots[label] = Slot { reach: reaches[shift / 4], cells: counts[shift / 4] }
    @used[label / 64] |= u64(1) << (label % 64)
    rest = masks.clear_first_set_bit(rest)
  }
}

// Passes on each of the years with the first number below `count` whose flags have it.
inline fn first_met(years: u64, count: Size, flags_at: fn(Size) -> u64, handle: fn(Year, Size)) {
  var missing = years
  for n in 0..count {
    var met = flags_at(n) & missing
    missing ^= met
    while met != 0 {
      handle(met.trailing_zeros() / 4, n)
      met = masks.clear_first_set_bit(met)
    }

    if missing == 0 { return }
  }
}

simd fn list_spots(footprint: Footprint, edit spots: [Spot]) {
  var at = 0
  footprint.each_strip((row, start, end) => {
    for column in start..end by step {
      edit some_spots = spots[at + column - start..at + column - start + step]
      first = u32.wrap(row + (column << 8) + ((255 - row) << 16) + ((255 - column) << 24))
      for k in 0..step { some_spots[k] = first +% (u32(k) *% 0xff00_0100) }
    }

    at += end - start
  })
}

// For each byte, which of its bits are set.
const set_bits: [[u16; lanes]; 256] = arrays.filled_by(byte => {
  var found = [u16(0); lanes], count = 0
  for bit in 0..lanes {
    if (byte >> bit) % 2 == 1 {
      found[count] = u16(bit)
      count += 1
    }
  }

  found
})

// Adds each odd repeat in `years` to its slot.
simd fn add_odd(
  cells: [History],
  gaps: [u64],
  spots: [Spot],
  years: u64,
  edit repeats: [u64],
  edit pending: [u16],
  edit slots: [Slot; labels],
  edit used: [u64; labels / 64],
) {
  require cells.size <= gaps.size, cells.size <= spots.size, cells.size <= repeats.size

  var count: Size = 0
  for n in 0..cells.size / lanes {
    var has_any: u8 = 0
    for k in 0..lanes {
      has_any |= if (repeats[n * lanes + k] & years) != 0 { u8(1) << k } else { 0 }
    }

    edit next = pending[count..count + lanes]
    for k in 0..lanes { next[k] = set_bits[has_any][k] +% u16.wrap(n * lanes) }
    count += has_any.count_ones()
  }

  // A cell that has more repeats goes to the back of the line, which takes no branch.
  var done: Size = 0
  while done < count {
    at = pending[done]
    left_over = repeats[at] & years
    rest = masks.clear_first_set_bit(left_over)
    (repeats[at], pending[count]) = (rest, at)
    (done, count) = (done + 1, count + Int(rest != 0))

    label = label_at(left_over.trailing_zeros() % 64, u64(cells[at]), gaps[at])
    used[label / 64] |= u64(1) << (label % 64)
    edit slot = slots[label]
    slot.cells = slot.cells +% 1
    spot = spots[at].le_bytes()
    for k in 0..4 { slot.reach[k] = max(slot.reach[k], spot[k]) }
  }
}

// Empties the slots.
simd fn Finder.take_marks(edit self, edit marks: List<Mark>) {
  var words = masks.bitmask_x64(k => @used[k] != 0)
  while words != 0 {
    word = words.trailing_zeros()
    words = masks.clear_first_set_bit(words)
    var bits = replace(edit @used[word], 0)
    while bits != 0 {
      bit = bits.trailing_zeros()
      bits = masks.clear_first_set_bit(bits)
      Slot { reach, cells } = replace(edit @slots[64 * word + bit], Slot {})
      if cells >= @min_cells and (@early[word] >> bit) % 2 == 1 {
        marks.push(Mark {
          label: u16(64 * word + bit),
          cells: u16(cells),
          top: ~reach[2],
          bottom: reach[0],
          left: ~reach[3],
          right: reach[1],
        })
      }
    }
  }
}
