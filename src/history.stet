// A history is one word that holds a cell's crop in each of up to 16 years.

pub const max_years = 16

// A year, counted from the first one in the study.
pub type Year = Int where 0 <= it < max_years

// A code in the common legend.
pub type Code = u8 where it <= 15

// The code for a year in which a cell wasn't seen, because it was cloudy or there's no map.
pub const unseen: Code = 0

// Year 0 is in the lowest four bits. Years after the study's last are unseen.
pub type History = distinct u64

pub const never_seen = History(0)

pub fn History.code(self, year: Year) -> Code { u8((u64(self) >> (4 * year)) & 15) }

// The lowest bit of each year's code.
const year_bits: u64 = 0x1111_1111_1111_1111

// Sets the lowest bit of each half-byte that isn't 0, and clears all the other bits.
fn nonzero_years(word: u64) -> u64 {
  pairs = word | (word >> 1)
  (pairs | (pairs >> 2)) & year_bits
}

// Whether `other` has this history's crop in every year in which this one was seen.
pub fn History.is_confirmed_by(self, other: History) -> Bool {
  claim result == every year in 0..16 { @code(year) == unseen or @code(year) == other.code(year) }

  (nonzero_years(u64(self)) & nonzero_years(u64(self) ^ u64(other))) == 0
}

// Whether the two have the same crop in every year in which both were seen.
pub fn History.fits(self, other: History) -> Bool {
  claim result == every year in 0..16 {
    @code(year) == unseen or other.code(year) == unseen or @code(year) == other.code(year)
  }

  (nonzero_years(u64(self)) & nonzero_years(u64(other)) & nonzero_years(u64(self) ^ u64(other)))
    == 0
}

// Whether the two were seen with the same crop in some year.
pub fn History.shares_a_crop(self, other: History) -> Bool {
  claim result == any year in 0..16 { @code(year) != unseen and @code(year) == other.code(year) }

  (nonzero_years(u64(self)) & ~nonzero_years(u64(self) ^ u64(other))) != 0
}

// Whether, in some year in which `other` was seen, this history has the same crop or is unseen.
pub fn History.may_share_a_crop(self, other: History) -> Bool {
  claim result == any year in 0..16 {
    other.code(year) != unseen and (@code(year) == unseen or @code(year) == other.code(year))
  }

  differing = nonzero_years(u64(self)) & nonzero_years(u64(self) ^ u64(other))
  (nonzero_years(u64(other)) & ~differing) != 0
}

pub fn History.without(self, year: Year) -> History {
  claim every other in 0..16 {
    result.code(other) == if other == year { unseen } else { @code(other) }
  }

  claim @code(year) == unseen or u64(result) < u64(self)

  History(u64(self) & ~(u64(15) << (4 * year)))
}

pub fn History.without_years(self, is_left_out: fn(Year) -> Bool) -> History {
  claim every year in 0..16 {
    result.code(year) == if is_left_out(year) { unseen } else { @code(year) }
  }

  var kept = self
  for year in 0..max_years {
    invariant every other in 0..16 {
      kept.code(other) == if other < year and is_left_out(other) { unseen } else { @code(other) }
    }

    if is_left_out(year) { kept = kept.without(year) }
  }

  kept
}

pub fn History.replaced(self, year: Year, code: Code) -> History {
  claim every other in 0..16 {
    result.code(other) == if other == year { code } else { @code(other) }
  }

  History(u64(@without(year)) | u64(code) << (4 * year))
}

// Returns the history that starts with these codes.
pub fn History.of_codes(codes: [Code]) -> History {
  require codes.size <= max_years
  claim every year in 0..16 { result.code(year) == (codes.get(year) else unseen) }

  var word: u64 = 0
  for year, code in codes { word |= u64(code) << (4 * year) }
  History(word)
}

// Every rule is stated with `code`, so this ties it to the layout that README.md gives.
pub proof fn code_is_a_hex_digit(cell: History, year: Year) {
  claim cell.code(year) == u64(cell) / (1 << (4 * year)) % 16
}

// A history has nothing in it but its codes.
pub proof fn codes_decide(a: History, b: History) {
  claim (a == b) == every year in 0..16 { a.code(year) == b.code(year) }
}

expect History.of_codes([1, 0, 15]) == History(0xf01)
expect History(0xf000_0000_0000_0021).code(1) == 2
expect History(0xf000_0000_0000_0021).code(15) == 15
expect History(0x801).is_confirmed_by(History(0x821))
expect not History(0x821).is_confirmed_by(History(0x801))
