// A Counter's word is four counts of 16 bits.
part of flags

spec fn quarter(word: u64, part: Int) -> Int {
  if 0 <= part < 4 { Int((word >> (16 * part)) & 0xffff) } else { 0 }
}

spec fn quarter_sum(row: [u64; lanes], part: Int) -> Int {
  range_list(0, lanes).sum(k => quarter(row[k], part))
}

// Adding two rows adds up each quarter, if there's room in them all.
proof fn rows_are_added(before: [u64; lanes], added: [u64; lanes], after: [u64; lanes]) {
  require every k in 0..lanes { after[k] == before[k] +% added[k] }
  claim if every part in 0..4 {
    quarter_sum(before, part) + quarter_sum(added, part) <= max_count
  } {
    every part in 0..4 {
      quarter_sum(after, part) == quarter_sum(before, part) + quarter_sum(added, part)
    }
  } by {
    prove every k in 0..lanes {
      every part in 0..4 {
        quarter(after[k], part) == quarter(before[k], part) + quarter(added[k], part)
      }
    } by {
      prove every other in 0..4 {
        quarter(before[k], other) + quarter(added[k], other) <= max_count
      }

      words_are_added(before[k], added[k])
    }
  }
}

proof fn words_are_added(a: u64, b: u64) {
  require every part in 0..4 { quarter(a, part) + quarter(b, part) <= max_count }
  claim every part in 0..4 { quarter(a +% b, part) == quarter(a, part) + quarter(b, part) }
}

spec fn row_of(word_in: fn(Lane) -> u64) -> [u64; lanes] {
  [word_in(0), word_in(1), word_in(2), word_in(3), word_in(4), word_in(5), word_in(6), word_in(7)]
}

spec fn half_bytes_for(sums: [u64; lanes], n: RowNumber) -> [u64; lanes] {
  claim every k in 0..lanes { result[k] == (sums[k] >> (4 * n)) & low_half_bytes }

  row_of(k => (sums[k] >> (4 * n)) & low_half_bytes)
}

type RowNumber = Int where 0 <= it < 4

proof fn half_bytes_are_added(before: Counter, after: Counter, sums: [u64; lanes]) {
  require every n in 0..4 {
    every k in 0..lanes {
      after.rows[n][k] == before.rows[n][k] +% ((sums[k] >> (4 * n)) & low_half_bytes)
    }
  }

  claim if every year in 0..16 { before.count(year) + half_byte_sum(sums, year) <= max_count } {
    every year in 0..16 {
      after.count(year) == before.count(year) + half_byte_sum(sums, year)
    }
  } by {
    prove every year in 0..16 {
      after.count(year) == before.count(year) + half_byte_sum(sums, year)
    } by {
      n = year % 4
      added = half_bytes_for(sums, n)
      prove every part in 0..4 {
        quarter_sum(added, part) == half_byte_sum(sums, 4 * part + n)
      } by {
        prove every k in 0..lanes { quarter(added[k], part) == half_byte(sums[k], 4 * part + n) }
      }

      prove every part in 0..4 {
        quarter_sum(before.rows[n], part) == before.count(4 * part + n)
      }

      rows_are_added(before.rows[n], added, after.rows[n])
    }
  }
}

spec fn bytes_for(even: [u8; 8 * lanes], odd: [u8; 8 * lanes], n: RowNumber, k: Lane) -> u64 {
  claim every part in 0..4 {
    quarter(result, part) == (if n % 2 == 0 { even } else { odd })[8 * k + 2 * part + n / 2]
  }

  (word_at(if n % 2 == 0 { even } else { odd }, k) >> (8 * (n / 2))) & low_bytes
}

proof fn bytes_are_added(
  before: Counter,
  after: Counter,
  even: [u8; 8 * lanes],
  odd: [u8; 8 * lanes],
) {
  require every n in 0..4 {
    every k in 0..lanes {
      after.rows[n][k] == before.rows[n][k] +% bytes_for(even, odd, n, k)
    }
  }

  claim if every year in 0..16 { before.count(year) + byte_sum(even, odd, year) <= max_count } {
    every year in 0..16 {
      after.count(year) == before.count(year) + byte_sum(even, odd, year)
    }
  } by {
    prove every year in 0..16 {
      after.count(year) == before.count(year) + byte_sum(even, odd, year)
    } by {
      n = year % 4
      added = row_of(k => bytes_for(even, odd, n, k))
      prove every part in 0..4 {
        quarter_sum(added, part) == byte_sum(even, odd, 4 * part + n)
      }

      prove every part in 0..4 {
        quarter_sum(before.rows[n], part) == before.count(4 * part + n)
      }

      rows_are_added(before.rows[n], added, after.rows[n])
    }
  }
}

// How many of a word's lowest `count` bits are set.
pub spec fn ones_below(word: u64, count: Int) -> Int {
  if count <= 0 { 0 } else { ones_below(word, count - 1) + Int(has_bit(word, count - 1)) }
}

pub proof fn ones_are_counted(word: u64) {
  claim word.count_ones() == ones_below(word, 64)

  prove word.count_ones() == (word & ((u64(1) << 63) - 1)).count_ones() + Int(has_bit(word, 63))
}

pub proof fn half_bytes_add(a: u64, b: u64) {
  require every year in 0..16 { half_byte(a, year) + half_byte(b, year) <= 15 }
  claim every year in 0..16 {
    half_byte(a +% b, year) == half_byte(a, year) + half_byte(b, year)
  }
}

pub proof fn half_bytes_shift(word: u64) {
  claim every year in 0..16 {
    half_byte(word <<% 4, year) == if year == 0 { 0 } else { half_byte(word, year - 1) }
  }
}

pub proof fn half_bytes_differ(a: u64, b: u64) {
  claim every year in 0..16 {
    (half_byte(a ^ b, year) == 0) == (half_byte(a, year) == half_byte(b, year))
  }
}

pub proof fn flags_mask(a: u64, b: u64) {
  claim every year in 0..16 {
    if half_byte(a, year) <= 1 and half_byte(b, year) <= 1 {
      half_byte(a & b, year) == min(half_byte(a, year), half_byte(b, year))
    }
  }
}

pub proof fn flags_flip(a: u64, b: u64) {
  claim every year in 0..16 {
    if half_byte(a, year) <= 1 and half_byte(b, year) <= 1 {
      half_byte(a ^ b, year) == Int(half_byte(a, year) != half_byte(b, year))
    }
  }
}

pub proof fn flags_are_bits(word: u64) {
  claim are_flags(word) == every year in 0..16 { half_byte(word, year) <= 1 }
  claim if are_flags(word) {
    every k in 0..64 {
      has_bit(word, k) == (k % 4 == 0 and half_byte(word, k / 4) == 1)
    }
  }
}

pub proof fn bits_combine(a: u64, b: u64) {
  claim every k in 0..64 { has_bit(a | b, k) == (has_bit(a, k) or has_bit(b, k)) }
  claim every k in 0..64 { has_bit(a & b, k) == (has_bit(a, k) and has_bit(b, k)) }
}
