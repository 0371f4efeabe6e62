// Works on all 16 years of a history at once. A word of flags has a 1 or a 0 in each half-byte.
import ./history { max_years }

// How many histories there are in a vector of AVX-512, or in two of AVX2.
pub const lanes = 8

pub const every_year: u64 = 0x1111_1111_1111_1111

const low_bits: u64 = 0x7777_7777_7777_7777

// Flags each half-byte that isn't 0. Adding 7 to its low bits carries into its top bit.
pub inline fn nonzero(word: u64) -> u64 {
  claim every year in 0..16 {
    ((result >> (4 * year)) & 15) == if ((word >> (4 * year)) & 15) == 0 { 0 } else { 1 }
  }

  ((((word & low_bits) + low_bits) | word) >> 3) & every_year
}

// Turns each flag into a half-byte of ones.
pub inline fn spread(flags: u64) -> u64 { (flags <<% 4) -% flags }

// Words of flags are added up as they are, so a sum has to be put in its Counter after this many.
pub const max_sum = 15

// Counts the flags for each year, up to 65,535 in all. Row `n` has every fourth year from `n`, in
// 16 bits each. A word is four counts, so a guard on its sum would only watch the last. What keeps
// them all in range is that a plot has fewer cells than that.
pub type Counter { rows: [[u64; lanes]; 4] = [[0; lanes]; 4] }

pub inline fn Counter.new() -> Counter { Counter {} }

pub inline fn Counter.add(edit self, sums: [u64; lanes]) {
  for n in 0..4 {
    for k in 0..lanes {
      @rows[n][k] = @rows[n][k] +% ((sums[k] >> (4 * n)) & 0x000f_000f_000f_000f)
    }
  }
}

// Adds counts that have a byte for each even year of each lane, and a byte for each odd one.
pub inline fn Counter.add_bytes(edit self, even: [u8; 8 * lanes], odd: [u8; 8 * lanes]) {
  for k in 0..lanes {
    var even_word: u64 = 0, odd_word: u64 = 0
    for byte in 0..8 {
      even_word |= u64(even[8 * k + byte]) << (8 * byte)
      odd_word |= u64(odd[8 * k + byte]) << (8 * byte)
    }

    @rows[0][k] = @rows[0][k] +% (even_word & low_bytes)
    @rows[1][k] = @rows[1][k] +% (odd_word & low_bytes)
    @rows[2][k] = @rows[2][k] +% ((even_word >> 8) & low_bytes)
    @rows[3][k] = @rows[3][k] +% ((odd_word >> 8) & low_bytes)
  }
}

const low_bytes: u64 = 0x00ff_00ff_00ff_00ff

pub inline fn Counter.totals(self) -> [u16; max_years] {
  var totals = [u16(0); max_years]
  for n in 0..4 {
    word = sum(@rows[n])
    for part in 0..4 { totals[4 * part + n] = u16.wrap(word >> (16 * part)) }
  }

  totals
}

pub inline fn sum(row: [u64; lanes]) -> u64 {
  var total: u64 = 0
  for k in 0..lanes { total = total +% row[k] }
  total
}
