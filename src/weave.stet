// Recodes one row of every year's map, and transposes the half-bytes into a history for each cell.
import ./history { History, Year, max_years }

// What each of a map's 16 codes becomes: a code in the common legend, or `unlisted`.
pub type Lookup = [u8; 16]

// This has a bit that no code has, so a whole row can be tested for it at once.
pub const unlisted: u8 = 0x80

// A map has a code that its legend doesn't list.
pub data Unlisted { year: Year, column: Size, code: u8 }

// Each of `rows` has two cells in a byte, with the left one in the high half. If the width is odd,
// the last half-byte is padding, and may hold anything.
pub fn weave_row(rows: [[u8]; max_years], lookups: [Lookup; max_years], edit out: [History]) {
  require every row in rows { out.size <= 2 * row.size }
  tested claim if succeeds {
    every column in 0..out.size {
      every year in 0..max_years {
        byte = rows[year][column / 2]
        out[column].code(year) == lookups[year][if column % 2 == 0 { byte / 16 } else { byte % 16 }]
      }
    }
  }

  // The blocks don't say where an unlisted code is, so in that case the row is done again. A block
  // of 64 lanes is a vector of AVX-512, or two of AVX2.
  is_woven = if out.size >= 128 {
    weave_blocks<64>(rows, lookups, edit out)
  } else {
    out.size >= 32 and weave_blocks<16>(rows, lookups, edit out)
  }

  start = if is_woven { out.size / 2 * 2 } else { 0 }
  for column in start..out.size { out[column] = weave_cell(rows, lookups, column) }
}

fn weave_cell(rows: [[u8]; max_years], lookups: [Lookup; max_years], column: Size) -> History {
  var word: u64 = 0
  for year in 0..max_years {
    byte = rows[year][column / 2]
    code = if column % 2 == 0 { byte >> 4 } else { byte & 15 }
    recoded = lookups[year][code]
    if recoded > 15 { fail Unlisted { year, column, code } }
    word |= u64(recoded) << (4 * year)
  }

  History(word)
}

// Weaves each whole byte, in blocks of `lanes` bytes. Returns false if any of their codes was
// unlisted.
simd fn weave_blocks<lanes>(
  rows: [[u8]; max_years],
  lookups: [Lookup; max_years],
  edit out: [History],
) -> Bool {
  require out.size >= 2 * lanes, every year in 0..max_years { out.size / 2 <= rows[year].size }

  var bits_used = [u8(0); lanes]
  bytes = out.size / 2
  for block in 0..bytes.ceil_div(lanes) {
    at = min(block * lanes, bytes - lanes)  // The last block may overlap the one before.

    // A byte of a map is two cells in one year. Trading halves with the next year's byte makes it
    // two years of one cell. Each lookup is a single shuffle of every lane.
    var left = [[u8(0); lanes]; max_years / 2], right = [[u8(0); lanes]; max_years / 2]
    for pair in 0..max_years / 2 {
      (early, late) = (rows[2 * pair][at..at + lanes], rows[2 * pair + 1][at..at + lanes])
      (early_lookup, late_lookup) = (lookups[2 * pair], lookups[2 * pair + 1])
      for k in 0..lanes {
        (early_left, early_right) = (early_lookup[early[k] >> 4], early_lookup[early[k] & 15])
        (late_left, late_right) = (late_lookup[late[k] >> 4], late_lookup[late[k] & 15])
        bits_used[k] |= early_left | early_right | late_left | late_right
        left[pair][k] = early_left | (late_left <<% 4)
        right[pair][k] = early_right | (late_right <<% 4)
      }
    }

    // What's left is a transpose of whole bytes, which compiles to a network of vector unpacks.
    edit histories = out[2 * at..2 * (at + lanes)]
    for k in 0..lanes {
      var left_word: u64 = 0, right_word: u64 = 0
      for pair in 0..max_years / 2 {
        left_word |= u64(left[pair][k]) << (8 * pair)
        right_word |= u64(right[pair][k]) << (8 * pair)
      }

      histories[2 * k] = History(left_word)
      histories[2 * k + 1] = History(right_word)
    }
  }

  bits_used.all(bits => bits <= 15)
}
