// Which cells `Others` has, and what's been counted of them.
part of repeats

const are_set_bits_listed: Bool = lists_set_bits(set_bits)

fn lists_set_bits(table: [[Lane; lanes]; 256]) -> Bool {
  every byte in 0..256 {
    every k in 0..lanes { is_listed(table[byte], u8(byte), k) }
  }
}

fn is_listed(picks: [Lane; lanes], byte: u8, k: Int) -> Bool {
  require 0 <= k < lanes

  ((byte >> k) & 1 == 0 or picks[(byte & ((u8(1) << k) - 1)).count_ones() % lanes] == k)
    and (k >= byte.count_ones() or (byte >> picks[k]) & 1 == 1)
}

proof fn set_bits_are_listed(byte: u8) {
  claim byte.count_ones() == ones_below(byte, lanes)
  claim every k in 0..lanes {
    if has_bit(byte, k) {
      0 <= ones_below(byte, k) < byte.count_ones() and set_bits[byte][ones_below(byte, k)] == k
    }
  }

  claim every j in 0..byte.count_ones() { j < lanes and has_bit(byte, set_bits[byte][j]) }

  prove are_set_bits_listed
  prove every k in 0..lanes { is_listed(set_bits[byte], byte, k) }
}

spec fn others_in(cells: [History], usual: u64) -> Int { cells.count(cell => u64(cell) != usual) }

// Whether the lists start with the cells that aren't `usual`, in order.
spec fn are_selected(
  cells: [History],
  usual: u64,
  histories: [u64],
  indexes: [u16],
  count: Int,
) -> Bool {
  count == others_in(cells, usual)
    and count <= histories.size
    and count <= indexes.size
    and (every at, cell in cells {
      n = others_in(cells[..at], usual)
      u64(cell) == usual or (0 <= n < count and indexes[n] == at and histories[n] == u64(cell))
    })
    and every n in 0..count {
      indexes[n] < cells.size and histories[n] == u64(cells[indexes[n]]) and histories[n] != usual
    }
}

spec fn Others.are_padded(self) -> Bool {
  @count + lanes <= @histories.size and every n in @count..@count + lanes { @histories[n] == 0 }
}

spec fn Others.are_from(self, cells: [History], usual: u64) -> Bool {
  @are_padded() and are_selected(cells, usual, @histories, @indexes, @count)
}

proof fn vector_is_selected(
  cells: [History],
  at: Int,
  usual: u64,
  wanted: u8,
  count: Int,
  histories_before: [u64],
  indexes_before: [u16],
  histories: [u64],
  indexes: [u16],
) {
  require 0 <= at <= cells.size - lanes,
    0 <= count <= histories.size - lanes,
    indexes.size == histories.size
  require are_selected(cells[..at], usual, histories_before, indexes_before, count)
  require every k in 0..lanes { has_bit(wanted, k) == (u64(cells[at + k]) != usual) }
  require every n in 0..count {
    histories[n] == histories_before[n] and indexes[n] == indexes_before[n]
  }

  require every n in count..count + lanes {
    indexes[n] == at + set_bits[wanted][n - count] and histories[n] == u64(cells[indexes[n]])
  }

  claim are_selected(cells[..at + lanes], usual, histories, indexes, count + wanted.count_ones())

  set_bits_are_listed(wanted)
  prove every k in 0..lanes + 1 {
    others_in(cells[..at + k], usual) == count + ones_below(wanted, k)
  }
}

spec fn flags_are_right(
  histories: [u64],
  gaps: [u64],
  usual_flags: [u64],
  odd_flags: [u64],
  count: Int,
  usual: u64,
  max_gap: Int,
) -> Bool {
  count <= min(min(histories.size, gaps.size), min(usual_flags.size, odd_flags.size))
    and every n in 0..count {
      is_flagged(histories[n], gaps[n], usual_flags[n], odd_flags[n], usual, max_gap)
    }
}

spec fn Others.are_flagged(self, usual: u64, max_gap: Int) -> Bool {
  flags_are_right(
    @histories,
    @gaps,
    @usual_repeats,
    @odd_repeats,
    @count.round_up(lanes),
    usual,
    max_gap,
  )
}

spec fn flags_in(words: [u64], year: Year) -> Int { words.sum(word => half_byte(word, year)) }

spec fn usual_in(histories: [u64], usual: u64, year: Year, max_gap: Int) -> Int {
  histories.count(cell => is_usual(cell, usual, year, max_gap))
}

spec fn odd_in(histories: [u64], usual: u64, year: Year, max_gap: Int) -> Int {
  histories.count(cell => is_odd(cell, usual, year, max_gap))
}

// Whether a counter and the sums beside it have these flags, after some passes and `k` more lanes.
spec fn are_summed(
  counter: Counter,
  sums: [u64; lanes],
  passes: Int,
  k: Int,
  words: [u64],
) -> Bool {
  every year in 0..16 {
    counter.count(year) + half_byte_sum(sums, year) == flags_in(words, year)
      and flags_in(words, year) <= words.size
      and every j in 0..lanes { half_byte(sums[j], year) <= passes + Int(j < k) }
  }
}

proof fn flags_are_summed(
  counter: Counter,
  sums: [u64; lanes],
  passes: Int,
  k: Int,
  words: [u64],
  added: u64,
) {
  require passes < max_sum, 0 <= k < lanes, are_summed(counter, sums, passes, k, words)
  require every year in 0..16 { half_byte(added, year) <= 1 }
  claim are_summed(counter, with_lane(sums, k, sums[k] +% added), passes, k + 1, words + [added])

  flags.half_bytes_add(sums[k], added)
  prove every year in 0..16 {
    half_byte_sum(with_lane(sums, k, sums[k] +% added), year)
      == half_byte_sum(sums, year) + half_byte(added, year)
  }
}

spec fn with_lane(row: [u64; lanes], k: Int, word: u64) -> [u64; lanes] {
  var changed = row
  if 0 <= k < lanes { changed[k] = word }
  changed
}

proof fn flags_count_repeats(
  histories: [u64],
  gaps: [u64],
  usual_flags: [u64],
  odd_flags: [u64],
  count: Int,
  size: Int,
  usual: u64,
  max_gap: Int,
) {
  require 0 <= count <= size,
    flags_are_right(histories, gaps, usual_flags, odd_flags, size, usual, max_gap)
  require every n in count..size { histories[n] == 0 }
  claim every year in 0..16 {
    flags_in(usual_flags[..size], year) == usual_in(histories[..count], usual, year, max_gap)
      and flags_in(odd_flags[..size], year) == odd_in(histories[..count], usual, year, max_gap)
  } by {
    prove every n in 0..size {
      half_byte(usual_flags[n], year)
          == Int(n < count and is_usual(histories[n], usual, year, max_gap))
        and half_byte(odd_flags[n], year)
          == Int(n < count and is_odd(histories[n], usual, year, max_gap))
    }

    prove every n in 0..size + 1 {
      flags_in(usual_flags[..n], year) == usual_in(histories[..min(n, count)], usual, year, max_gap)
    }

    prove every n in 0..size + 1 {
      flags_in(odd_flags[..n], year) == odd_in(histories[..min(n, count)], usual, year, max_gap)
    }
  }
}
