// Finds a small field's sequence with vectors. It gives the same answers as sequence.stet does.
import masks
import ./census { Census }
import ./flags { Counter, lanes }
import ./history { Code, History, Year, max_years, never_seen, unseen }
import ./plot { Plot, block_cells }
import ./sequence { Finding, Share, reaches }

// How a field's cells compare with one history.
pub data Tally {
  usual: History,
  seen: [u16; max_years],       // The cells that were seen in each year.
  different: [u16; max_years],  // Those of them that had another crop than the usual one.
  identical: Int,               // The cells that have just that history, unless it's never_seen.
}

// Compares the cells with the crop that was seen on the most of them in each year. A tie goes to
// the lower code.
pub fn Tally.new(field: Plot) -> Tally {
  guessed = compare(field, field.likely_history())

  // The guess is right wherever it has most of the cells that were seen.
  var commonest = guessed.usual
  for year in 0..max_years {
    if guessed.different[year] > 0 and 2 * Int(guessed.different[year]) >= guessed.seen[year] {
      crop = commonest_crop(count_crops(field, year))
      commonest = History(u64(commonest.without(year)) | u64(crop) << (4 * year))
    }
  }

  if commonest == guessed.usual { guessed } else { compare(field, commonest) }
}

// A vector has this many bytes, and each is two years of one cell.
const byte_lanes = 8 * lanes

// A count is kept in a byte for this many vectors.
const group_cells = 255 * lanes

simd fn compare(field: Plot, usual: History) -> Tally {
  cells = field.vectors()
  var unseen_cells = Counter(), usual_cells = Counter(), identical = [u64(0); lanes]
  for first in 0..cells.size by group_cells {
    var unseen_even = [u8(0); byte_lanes], unseen_odd = [u8(0); byte_lanes]
    var usual_even = [u8(0); byte_lanes], usual_odd = [u8(0); byte_lanes]
    group = cells[first..min(first + group_cells, cells.size)]
    for n in 0..group.size / lanes {
      // A count gains at most 1 in each pass, so it never wraps.
      invariant n <= 255
      invariant every k in 0..byte_lanes { unseen_even[k] <= n and unseen_odd[k] <= n }
      invariant every k in 0..byte_lanes { usual_even[k] <= n and usual_odd[k] <= n }

      vector = group.chunk(n, lanes)
      var words = [u64(0); lanes], changes = [u64(0); lanes]
      for k in 0..lanes {
        (words[k], changes[k]) = (u64(vector[k]), u64(vector[k]) ^ u64(usual))
        identical[k] = if words[k] == u64(usual) { identical[k] + 1 } else { identical[k] }
      }

      count_zeros(words, edit unseen_even, edit unseen_odd)
      count_zeros(changes, edit usual_even, edit usual_odd)
    }

    unseen_cells.add_bytes(unseen_even, unseen_odd)
    usual_cells.add_bytes(usual_even, usual_odd)
  }

  var seen = unseen_cells.totals(), different = usual_cells.totals()
  for year in 0..max_years {
    seen[year] = u16(cells.size) - seen[year]
    different[year] = seen[year] - if usual.code(year) == unseen { 0 } else { different[year] }
  }

  Tally { usual, seen, different, identical: Int(flags.sum(identical)) }
}

// Counts the half-bytes that are 0. Even years are in the low halves. The caller shows that the
// counts don't wrap.
inline fn count_zeros(
  words: [u64; lanes],
  edit even: [u8; byte_lanes],
  edit odd: [u8; byte_lanes],
) {
  for k in 0..byte_lanes {
    byte = u8.wrap(words[k / 8] >> (8 * (k % 8)))
    even[k] = if (byte & 0x0f) == 0 { even[k] +% 1 } else { even[k] }
    odd[k] = if (byte & 0xf0) == 0 { odd[k] +% 1 } else { odd[k] }
  }
}

// How many cells had each crop in a year. The count for `unseen` is left at 0.
pub simd fn count_crops(field: Plot, year: Year) -> [u16; 16] {
  var counts = [u16(0); 16]
  for n in 0..field.size.ceil_div(block_cells) {
    codes = plot.codes_in(field.cells.chunk(n, block_cells), year)
    for crop in 1..16 {
      counts[crop] += u16(masks.bitmask_x64(k => codes[k] == u8(crop)).count_ones())
    }
  }

  counts
}

fn commonest_crop(counts: [u16; 16]) -> Code {
  var commonest: Code = 1
  for crop in 2..16 {
    if counts[crop] > counts[commonest] { commonest = u8(crop) }
  }

  commonest
}

pub fn find_sequence(field: Plot, counted: Tally, share: Share) -> Finding {
  tested claim if counted == Tally(field) {
    result == sequence.find_sequence(field.runs(), Census(field.runs()), share)
  }

  if field.size == 0 { return :empty }
  if counted.usual == never_seen { return :cloudy }
  if reaches(counted.identical, share, field.size) {
    return :agreed(counted.usual, counted.identical)
  }

  // Unless a cloud hid just some of the cells, any that isn't identical was seen with another crop.
  var partly_seen = 0
  for seen in counted.seen { partly_seen += Int((seen > 0) & (seen < field.size)) }
  if partly_seen == 0 { return :disputed }
  if not reaches(count_agreeing(field, never_seen, counted.usual), share, field.size) {
    return :disputed
  }

  // Only clouds can be in the way now, so leave out years until enough cells were seen in the rest.
  var named = counted.usual
  while named != never_seen {
    named = named.without(counted.cloudiest_year(named))
    if named != never_seen
        and reaches(counted.seen[counted.cloudiest_year(named)], share, field.size) {
      agreeing = count_agreeing(field, named, counted.usual)
      if reaches(agreeing, share, field.size) { return :agreed(named, agreeing) }
    }
  }

  :cloudy
}

// Of the years that a sequence names, the one with the fewest cells seen. A tie goes to the
// earlier.
fn Tally.cloudiest_year(self, named: History) -> Year {
  var least = Int.max_value()
  for year in 0..max_years {
    seen = if named.code(year) == unseen { 1 << 16 } else { Int(@seen[year]) }
    least = min(least, seen * max_years + year)
  }

  least % max_years
}

// A cell agrees if it differs from the usual history only by being unseen in years that aren't
// named.
simd fn count_agreeing(field: Plot, named: History, usual: History) -> Int {
  cells = field.vectors()
  named_years = flags.nonzero(u64(named))
  var agreeing = [u64(0); lanes]
  for n in 0..cells.size / lanes {
    vector = cells.chunk(n, lanes)
    for k in 0..lanes {
      cell = u64(vector[k])
      differs = flags.nonzero(cell ^ u64(usual)) & (flags.nonzero(cell) | named_years)
      agreeing[k] = if differs == 0 { agreeing[k] + 1 } else { agreeing[k] }
    }
  }

  // The cells after the field's were never seen, so they agree only if no year is named.
  Int(flags.sum(agreeing)) - if named == never_seen { cells.size - field.size } else { 0 }
}
