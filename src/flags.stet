// Works on all 16 years of a history at once. A word of flags has a 1 or a 0 in each half-byte.
part proofs/flags

import ./history { History, Year, max_years }

// How many histories there are in a vector of AVX-512, or in two of AVX2.
pub const lanes = 8

type Lane = Int where 0 <= it < lanes

pub const every_year: u64 = 0x1111_1111_1111_1111

const low_bits: u64 = 0x7777_7777_7777_7777

// A word's half-byte for one year.
pub spec fn half_byte(word: u64, year: Year) -> Int { Int(History(word).code(year)) }

pub spec fn are_flags(word: u64) -> Bool { (word & ~every_year) == 0 }

// Flags each half-byte that isn't 0. Adding 7 to its low bits carries into its top bit.
pub inline fn nonzero(word: u64) -> u64 {
  claim every year in 0..16 {
    half_byte(result, year) == if half_byte(word, year) == 0 { 0 } else { 1 }
  }

  ((((word & low_bits) + low_bits) | word) >> 3) & every_year
}

// Turns each flag into a half-byte of ones.
pub inline fn spread(flags: u64) -> u64 { (flags <<% 4) -% flags }

// Words of flags are added up as they are, so a sum has to be put in its Counter after this many.
pub const max_sum = 15

// Counts the flags for each year, up to 65,535 in all. Row `n` has every fourth year from `n`, in
// 16 bits each. A word is four counts, so a guard on its sum would only watch the last. The claims
// show that none runs into the next while there's room, and callers' claims show that there is.
pub type Counter { rows: [[u64; lanes]; 4] = [[0; lanes]; 4] }

pub const max_count = 65_535

pub spec fn Counter.count(self, year: Year) -> Int { quarter_sum(@rows[year % 4], year / 4) }

// The sum of every lane's half-byte for a year.
pub spec fn half_byte_sum(row: [u64; lanes], year: Year) -> Int {
  range_list(0, lanes).sum(k => half_byte(row[k], year))
}

// The sum of every lane's byte for a year.
pub spec fn byte_sum(even: [u8; 8 * lanes], odd: [u8; 8 * lanes], year: Year) -> Int {
  bytes = if year % 2 == 0 { even } else { odd }
  range_list(0, lanes).sum(k => bytes[8 * k + year / 2])
}

pub inline fn Counter.new() -> Counter {
  claim every year in 0..16 { result.count(year) == 0 }

  Counter {}
}

pub inline fn Counter.add(edit self, sums: [u64; lanes]) {
  claim if every year in 0..16 { old @count(year) + half_byte_sum(sums, year) <= max_count } {
    every year in 0..16 { @count(year) == old @count(year) + half_byte_sum(sums, year) }
  }

  spec before = self
  for n in 0..4 {
    for k in 0..lanes {
      @rows[n][k] = @rows[n][k] +% ((sums[k] >> (4 * n)) & low_half_bytes)
    }
  }

  proof half_bytes_are_added(before, self, sums)
}

const low_half_bytes: u64 = 0x000f_000f_000f_000f

// Adds counts that have a byte for each even year of each lane, and a byte for each odd one.
pub inline fn Counter.add_bytes(edit self, even: [u8; 8 * lanes], odd: [u8; 8 * lanes]) {
  claim if every year in 0..16 { old @count(year) + byte_sum(even, odd, year) <= max_count } {
    every year in 0..16 { @count(year) == old @count(year) + byte_sum(even, odd, year) }
  }

  spec before = self
  for k in 0..lanes {
    (even_word, odd_word) = (word_at(even, k), word_at(odd, k))
    @rows[0][k] = @rows[0][k] +% (even_word & low_bytes)
    @rows[1][k] = @rows[1][k] +% (odd_word & low_bytes)
    @rows[2][k] = @rows[2][k] +% ((even_word >> 8) & low_bytes)
    @rows[3][k] = @rows[3][k] +% ((odd_word >> 8) & low_bytes)
  }

  proof bytes_are_added(before, self, even, odd)
}

inline fn word_at(bytes: [u8; 8 * lanes], k: Lane) -> u64 {
  var word: u64 = 0
  for byte in 0..8 { word |= u64(bytes[8 * k + byte]) << (8 * byte) }
  word
}

const low_bytes: u64 = 0x00ff_00ff_00ff_00ff

pub inline fn Counter.totals(self) -> [u16; max_years] {
  claim if every year in 0..16 { @count(year) <= max_count } {
    every year in 0..16 { result[year] == @count(year) }
  }

  var totals = [u16(0); max_years]
  for n in 0..4 {
    word = sum(@rows[n])
    prove every part in 0..4 { quarter_sum(@rows[n], part) == @count(4 * part + n) }
    for part in 0..4 { totals[4 * part + n] = u16.wrap(word >> (16 * part)) }
  }

  totals
}

pub spec fn lane_sum(row: [u64; lanes]) -> Int { range_list(0, lanes).sum(k => row[k]) }

pub inline fn sum(row: [u64; lanes]) -> u64 {
  claim if lane_sum(row) <= u64.max_value() { result == lane_sum(row) }

  claim if every part in 0..4 { quarter_sum(row, part) <= max_count } {
    every part in 0..4 { quarter(result, part) == quarter_sum(row, part) }
  }

  var total: u64 = 0
  for k in 0..lanes { total = total +% row[k] }

  total
}
