// Finds a small field's sequence with vectors. It gives the same answers as sequence.stet does.
import masks
import ./flags { Counter, lanes, max_sum }
import ./history { Code, History, Year, max_years, never_seen, unseen }
import ./plot { Plot, block_cells }
import ./sequence { Finding, Share, reaches }

// How a field's cells compare with one history.
pub data Tally {
  usual: History,
  seen: [u16; max_years],       // The cells that were seen in each year.
  different: [u16; max_years],  // Those of them that had another crop than the usual one.
  undisputed: Int,              // The cells that were never seen with another crop.
  identical: Int,               // The cells that have just that history, unless it's never_seen.
}

// Compares the cells with the crop that was seen on the most of them in each year. A tie goes to
// the lower code.
pub fn Tally.new(field: Plot) -> Tally {
  guessed = compare(field, field.likely_history())

  // The guess is right wherever it has most of the cells that were seen.
  var commonest = guessed.usual
  for year in 0..max_years {
    if guessed.different[year] > 0 and 2 * Int(guessed.different[year]) >= guessed.seen[year] {
      crop = commonest_crop(count_crops(field, year))
      commonest = History(u64(commonest.without(year)) | u64(crop) << (4 * year))
    }
  }

  if commonest == guessed.usual { guessed } else { compare(field, commonest) }
}

simd fn compare(field: Plot, usual: History) -> Tally {
  cells = field.vectors()
  var seen = Counter(), different = Counter()
  var disputed = [u64(0); lanes], identical = [u64(0); lanes]
  for first in 0..cells.size by max_sum * lanes {
    var seen_sums = [u64(0); lanes], different_sums = [u64(0); lanes]
    group = cells[first..min(first + max_sum * lanes, cells.size)]
    for n in 0..group.size / lanes {
      vector = group.chunk(n, lanes)
      for k in 0..lanes {
        cell = u64(vector[k])
        was_seen = flags.nonzero(cell)
        differs = flags.nonzero(cell ^ u64(usual)) & was_seen
        seen_sums[k] = seen_sums[k] +% was_seen
        different_sums[k] = different_sums[k] +% differs
        disputed[k] = if differs != 0 { disputed[k] +% 1 } else { disputed[k] }
        identical[k] = if cell == u64(usual) { identical[k] +% 1 } else { identical[k] }
      }
    }

    seen.add(seen_sums)
    different.add(different_sums)
  }

  Tally {
    usual,
    seen: seen.totals(),
    different: different.totals(),
    undisputed: field.size - Int(flags.sum(disputed)),
    identical: Int(flags.sum(identical)),
  }
}

// How many cells had each crop in a year. The count for `unseen` is left at 0.
pub simd fn count_crops(field: Plot, year: Year) -> [u16; 16] {
  var counts = [u16(0); 16]
  for n in 0..field.size.ceil_div(block_cells) {
    codes = plot.codes_in(field.cells.chunk(n, block_cells), year)
    for crop in 1..16 {
      counts[crop] += u16(masks.bitmask_x64(k => codes[k] == u8(crop)).count_ones())
    }
  }

  counts
}

fn commonest_crop(counts: [u16; 16]) -> Code {
  var commonest: Code = 1
  for crop in 2..16 {
    if counts[crop] > counts[commonest] { commonest = u8(crop) }
  }

  commonest
}

pub fn find_sequence(field: Plot, counted: Tally, share: Share) -> Finding {
  if field.size == 0 { return :empty }
  if not reaches(counted.undisputed, share, field.size) { return :disputed }

  // Only clouds can be in the way now, so leave out years until enough cells were seen in the rest.
  var named = counted.usual
  while named != never_seen {
    cloudiest = counted.cloudiest_year(named)
    if reaches(counted.seen[cloudiest], share, field.size) {
      agreeing = if named == counted.usual {
        counted.identical
      } else {
        count_agreeing(field, named, counted.usual)
      }

      if reaches(agreeing, share, field.size) { return :agreed(named, agreeing) }
    }

    named = named.without(cloudiest)
  }

  :cloudy
}

// Of the years that a sequence names, the one with the fewest cells seen. A tie goes to the
// earlier.
fn Tally.cloudiest_year(self, named: History) -> Year {
  var least = Int.max_value()
  for year in 0..max_years {
    seen = if named.code(year) == unseen { 1 << 16 } else { Int(@seen[year]) }
    least = min(least, seen * max_years + year)
  }

  least % max_years
}

// A cell agrees if it differs from the usual history only by being unseen in years that aren't
// named. At least one year is, so the cells after the field's never do.
simd fn count_agreeing(field: Plot, named: History, usual: History) -> Int {
  cells = field.vectors()
  named_years = flags.nonzero(u64(named))
  var agreeing = [u64(0); lanes]
  for n in 0..cells.size / lanes {
    vector = cells.chunk(n, lanes)
    for k in 0..lanes {
      cell = u64(vector[k])
      differs = flags.nonzero(cell ^ u64(usual)) & (flags.nonzero(cell) | named_years)
      agreeing[k] = if differs == 0 { agreeing[k] +% 1 } else { agreeing[k] }
    }
  }

  Int(flags.sum(agreeing))
}
