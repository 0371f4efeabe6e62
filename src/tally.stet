// Finds a small field's sequence with vectors. It gives the same answers as sequence.stet does.
part proofs/tally

import masks
import ./census { Census, count_of, is_commonest, is_commonest_in }
import ./doubt
import ./flags { Counter, byte_sum, half_byte, lane_sum, lanes }
import ./history { Code, History, Year, max_years, never_seen, unseen }
import ./plot { Plot, block_cells }
import ./run_length { Run }
import ./sequence {
  Finding, Share, agreeing_cells, agrees, has_share, is_judged, reaches, shortened,
}

// How a field's cells compare with one history.
pub data Tally {
  usual: History,
  seen: [u16; max_years],       // The cells that were seen in each year.
  different: [u16; max_years],  // Those of them that had another crop than the usual one.
  identical: Int,               // The cells that have just that history, unless it's never_seen.
}

spec fn Tally.is_exact(self, cells: [History]) -> Bool {
  (@usual == never_seen or @identical == cells.count(cell => cell == @usual))
    and every year in 0..16 { is_year_exact(cells, @usual, @seen, @different, year) }
}

spec fn is_year_exact(
  cells: [History],
  usual: History,
  seen: [u16; max_years],
  different: [u16; max_years],
  year: Year,
) -> Bool {
  crop = usual.code(year)
  seen[year] == cells.size - count_of(cells, year, unseen)
    and different[year] == seen[year] - if crop == unseen { 0 } else { count_of(cells, year, crop) }
}

pub spec fn Tally.is_of(self, field: Plot) -> Bool {
  @is_exact(field.histories()) and is_commonest(field.histories(), @usual)
}

// Compares the cells with the crop that was seen on the most of them in each year. A tie goes to
// the lower code.
pub fn Tally.new(field: Plot) -> Tally {
  claim result.is_of(field)

  guessed = compare(field, field.likely_history())

  // The guess is right wherever it has most of the cells that were seen.
  var commonest = guessed.usual
  for year in 0..max_years {
    invariant every done in 0..year {
      is_commonest_in(field.histories(), done, commonest.code(done))
    }

    invariant every later in year..16 { commonest.code(later) == guessed.usual.code(later) }

    proof guess_is_judged(field.histories(), guessed, year)
    if guessed.different[year] > 0 and 2 * Int(guessed.different[year]) >= guessed.seen[year] {
      crop = commonest_crop(count_crops(field, year))
      commonest = commonest.replaced(year, crop)
    }
  }

  if commonest == guessed.usual { guessed } else { compare(field, commonest) }
}

// A vector has this many bytes, and each is two years of one cell.
const byte_lanes = 8 * lanes

// A count is kept in a byte for this many vectors.
const group_cells = 255 * lanes

simd fn compare(field: Plot, usual: History) -> Tally {
  claim result.usual == usual and result.is_exact(field.histories())

  cells = field.vectors()
  var unseen_cells = Counter(), usual_cells = Counter(), identical = [u64(0); lanes]
  for first in 0..cells.size by group_cells {
    spec done = cells[..min(first, cells.size)]

    invariant lane_sum(identical) == done.count(cell => cell == usual)
    invariant every year in 0..16 {
      unseen_cells.count(year) == count_of(done, year, unseen)
        and usual_cells.count(year) == count_of(done, year, usual.code(year))
    }

    var unseen_even = [u8(0); byte_lanes], unseen_odd = [u8(0); byte_lanes]
    var usual_even = [u8(0); byte_lanes], usual_odd = [u8(0); byte_lanes]
    group = cells[first..min(first + group_cells, cells.size)]
    for n in 0..group.size / lanes {
      // A count gains at most 1 in each pass, so it never wraps.
      invariant n <= 255
      invariant every k in 0..byte_lanes { unseen_even[k] <= n and unseen_odd[k] <= n }
      invariant every k in 0..byte_lanes { usual_even[k] <= n and usual_odd[k] <= n }
      invariant lane_sum(identical) == cells[..first + n * lanes].count(cell => cell == usual)
      invariant are_counted(unseen_even, unseen_odd, group[..n * lanes], never_seen)
      invariant are_counted(usual_even, usual_odd, group[..n * lanes], usual)

      vector = group.chunk(n, lanes)
      var words = [u64(0); lanes], changes = [u64(0); lanes]
      for k in 0..lanes {
        (words[k], changes[k]) = (u64(vector[k]), u64(vector[k]) ^ u64(usual))
        identical[k] = if words[k] == u64(usual) { identical[k] + 1 } else { identical[k] }
      }

      proof zeros_are_matches(group, n * lanes, never_seen, words)
      proof zeros_are_matches(group, n * lanes, usual, changes)
      count_zeros(words, edit unseen_even, edit unseen_odd)
      count_zeros(changes, edit usual_even, edit usual_odd)
    }

    prove group[..group.size / lanes * lanes] == group
    proof counts_join(cells, first, first + group.size)
    unseen_cells.add_bytes(unseen_even, unseen_odd)
    usual_cells.add_bytes(usual_even, usual_odd)
  }

  proof padding_is_unseen(field, cells.size, usual)
  var seen = unseen_cells.totals(), different = usual_cells.totals()
  for year in 0..max_years {
    invariant every later in year..16 {
      seen[later] == unseen_cells.count(later) and different[later] == usual_cells.count(later)
    }

    invariant every done in 0..year {
      is_year_exact(field.histories(), usual, seen, different, done)
    }

    seen[year] = u16(cells.size) - seen[year]
    different[year] = seen[year] - if usual.code(year) == unseen { 0 } else { different[year] }
  }

  Tally { usual, seen, different, identical: Int(flags.sum(identical)) }
}

// Counts the half-bytes that are 0. Even years are in the low halves.
inline fn count_zeros(
  words: [u64; lanes],
  edit even: [u8; byte_lanes],
  edit odd: [u8; byte_lanes],
) {
  proved require every k in 0..byte_lanes { even[k] < 255 and odd[k] < 255 }
  claim every k in 0..byte_lanes { even[k] <= old even[k] + 1 and odd[k] <= old odd[k] + 1 }
  claim every year in 0..16 {
    byte_sum(even, odd, year) == byte_sum(old even, old odd, year) + zeros_in(words, year)
  }

  for k in 0..byte_lanes {
    invariant every j in k..byte_lanes { even[j] == old even[j] and odd[j] == old odd[j] }
    invariant every j in 0..k {
      even[j] == old even[j] + Int(half_byte(words[j / 8], 2 * (j % 8)) == 0)
        and odd[j] == old odd[j] + Int(half_byte(words[j / 8], 2 * (j % 8) + 1) == 0)
    }

    byte = u8.wrap(words[k / 8] >> (8 * (k % 8)))
    even[k] = if (byte & 0x0f) == 0 { even[k] +% 1 } else { even[k] }
    odd[k] = if (byte & 0xf0) == 0 { odd[k] +% 1 } else { odd[k] }
  }
}

// How many cells had each crop in a year. The count for `unseen` is left at 0.
pub simd fn count_crops(field: Plot, year: Year) -> [u16; 16] {
  claim result[unseen] == 0
  claim every crop in 1..16 { result[crop] == count_of(field.histories(), year, crop) }

  var counts = [u16(0); 16]
  for n in 0..field.size.ceil_div(block_cells) {
    codes = plot.codes_in(field.cells.chunk(n, block_cells), year)
    for crop in 1..16 {
      invariant every other in 1..16 {
        counts[other] == count_of(field.cells[..(n + Int(other < crop)) * block_cells], year, other)
      }

      has_crop = masks.bitmask_x64(k => codes[k] == u8(crop))
      proof block_is_counted(field.cells, n * block_cells, year, crop, has_crop)
      counts[crop] += u16(has_crop.count_ones())
    }
  }

  counts
}

fn commonest_crop(counts: [u16; 16]) -> Code {
  claim result != unseen and every other in 1..16 {
    counts[other] < counts[result] or (counts[other] == counts[result] and result <= other)
  }

  var commonest: Code = 1
  for crop in 2..16 {
    if counts[crop] > counts[commonest] { commonest = u8(crop) }
  }

  commonest
}

pub fn find_sequence(field: Plot, counted: Tally, share: Share) -> Finding {
  spec cells = field.histories()
  proved require counted.is_of(field)
  claim is_judged(cells, share, counted.usual, result)

  // A field gets a sequence only when the required share of its cells agree.
  claim if result is :agreed(_, agreeing) { 100 * agreeing >= share * field.size }

  // A sequence never names a crop that most of the field wasn't seen to have in that year.
  claim if result is :agreed(named, _) { sequence.names_majorities(cells, named) } by {
    if result is :agreed(listed, _) and has_share(cells, share, listed, counted.usual) {
      sequence.share_is_majority(cells, share, listed, counted.usual)
    }
  }

  // Clouds are never what makes a field disputed.
  claim if result is :disputed { sequence.is_disputed(cells, share) }

  proof doubt.commonest_is_first(cells, share, counted.usual)
  if field.size == 0 { return :empty }
  proof shortcuts_hold(cells, counted)
  if counted.usual == never_seen { return :cloudy }
  if reaches(counted.identical, share, field.size) {
    return :agreed(counted.usual, counted.identical)
  }

  // Unless a cloud hid just some of the cells, any that isn't identical was seen with another crop.
  var partly_seen = 0
  for year, seen in counted.seen {
    invariant partly_seen >= 0
    invariant partly_seen > 0 or every done in 0..year { not (0 < counted.seen[done] < field.size) }

    partly_seen += Int((seen > 0) & (seen < field.size))
  }

  if partly_seen == 0
      or not reaches(count_agreeing(field, never_seen, counted.usual), share, field.size) {
    return second_look(field, counted, share)
  }

  // Only clouds can be in the way now, so leave out years until enough cells were seen in the rest.
  var named = counted.usual
  while named != never_seen {
    invariant is_part_of(named, counted.usual)
    invariant named == never_seen or not has_share(cells, share, named, counted.usual)
    invariant shortened(cells, share, named, counted.usual)
      == shortened(cells, share, counted.usual, counted.usual)

    year = counted.cloudiest_year(named)
    proof sequence.shortens(cells, share, named, counted.usual, year)
    named = named.without(year)
    proof unseen_never_agree(cells, named, counted.usual, counted.cloudiest_year(named))
    if named != never_seen
        and reaches(counted.seen[counted.cloudiest_year(named)], share, field.size) {
      agreeing = count_agreeing(field, named, counted.usual)
      if reaches(agreeing, share, field.size) { return :agreed(named, agreeing) }
    }
  }

  :cloudy
}

// Judges a field that doesn't agree with its commonest crops. Few are in doubt, and the plain code
// takes those.
fn second_look(field: Plot, counted: Tally, share: Share) -> Finding {
  spec cells = field.histories()
  proved require counted.is_of(field) and not has_share(cells, share, never_seen, counted.usual)
  claim is_judged(cells, share, counted.usual, result)

  // These are what `find_sequence` claims of the share, the majority and the clouds.
  claim if result is :agreed(_, agreeing) { 100 * agreeing >= share * field.size }
  claim if result is :agreed(named, _) { sequence.names_majorities(cells, named) }
  claim if result is :disputed { sequence.is_disputed(cells, share) }

  settled = counted.usual.without_years(year => {
    seen = Int(counted.seen[year])
    doubt.is_open(seen - counted.different[year], field.size - seen, field.size, share)
  })

  proof doubt.settled_crops_decide(cells, share, counted.usual, settled)
  if settled == counted.usual { return :disputed }
  fitting = field.cells[..field.size].count(cell => cell.fits(settled))
  if not reaches(fitting, share, field.size) { return :disputed }

  runs = field.runs()
  sequence.find_sequence(runs, Census(runs), share)
}

// A field's size decides which code judges it, and never what's found.
pub proof fn gives_plain_finding(field: Plot, runs: [Run], share: Share) {
  require run_length.histories(runs) == field.histories()
  claim if Tally(field) returns counted
      and find_sequence(field, counted, share) returns quick
      and Census(runs) returns all
      and all.commonest() returns _
      and sequence.find_sequence(runs, all, share) returns plain {
    quick == plain
  }
}

// Of the years that a sequence names, the one with the fewest cells seen. A tie goes to the
// earlier.
fn Tally.cloudiest_year(self, named: History) -> Year {
  claim if named != never_seen {
    named.code(result) != unseen and every year in 0..16 {
      named.code(year) == unseen or (@seen[result], result) <= (@seen[year], year)
    }
  }

  var least = Int.max_value()
  for year in 0..max_years {
    invariant if year == 0 {
      least == Int.max_value()
    } else {
      least >= 0 and least == cloud_rank(self, named, least % 16)
    }

    invariant every done in 0..year { least <= cloud_rank(self, named, done) }

    seen = if named.code(year) == unseen { 1 << 16 } else { Int(@seen[year]) }
    least = min(least, seen * max_years + year)
  }

  least % max_years
}

// A cell agrees if it differs from the usual history only by being unseen in years that aren't
// named.
simd fn count_agreeing(field: Plot, named: History, usual: History) -> Int {
  proved require is_part_of(named, usual)
  claim result == agreeing_cells(field.histories(), named, usual)

  cells = field.vectors()
  named_years = flags.nonzero(u64(named))
  var agreeing = [u64(0); lanes]
  for n in 0..cells.size / lanes {
    invariant lane_sum(agreeing) == agreeing_cells(cells[..n * lanes], named, usual)

    vector = cells.chunk(n, lanes)
    for k in 0..lanes {
      proof agreement_by_flags(vector[k], named, usual)
      cell = u64(vector[k])
      differs = flags.nonzero(cell ^ u64(usual)) & (flags.nonzero(cell) | named_years)
      agreeing[k] = if differs == 0 { agreeing[k] + 1 } else { agreeing[k] }
    }
  }

  proof padding_agrees(field, cells.size, named, usual)

  // The cells after the field's were never seen, so they agree only if no year is named.
  Int(flags.sum(agreeing)) - if named == never_seen { cells.size - field.size } else { 0 }
}
