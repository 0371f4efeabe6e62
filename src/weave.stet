// Recodes one row of every year's map, and transposes the half-bytes into a history for each cell.
import ./history { History, Year, max_years }

// What each of a map's 16 codes becomes: a code in the common legend, or `unlisted`.
pub type Lookup = [u8; 16]

// This has a bit that no code has, so a whole row can be tested for it at once.
pub const unlisted: u8 = 0x80

// A map has a code that its legend doesn't list.
pub data Unlisted { year: Year, column: Size, code: u8 }

// The code that a map has in a column, before it's translated.
spec fn map_code(row: [u8], column: Int) -> u8 {
  claim result <= 15

  byte = row.get(column / 2) else 0
  if column % 2 == 0 { byte / 16 } else { byte % 16 }
}

// Whether a history holds exactly the translated code for each year of a column.
pub spec fn is_woven_from(
  cell: History,
  rows: [[u8]; max_years],
  lookups: [Lookup; max_years],
  column: Int,
) -> Bool {
  every year in 0..16 {
    cell.code(year) == lookups[year][map_code(rows[year], column)]
  }
}

spec fn is_listed(rows: [[u8]; max_years], lookups: [Lookup; max_years], column: Int) -> Bool {
  every year in 0..16 { lookups[year][map_code(rows[year], column)] <= 15 }
}

// Each of `rows` has two cells in a byte, with the left one in the high half. If the width is odd,
// the last half-byte is padding, and may hold anything.
pub fn weave_row(rows: [[u8]; max_years], lookups: [Lookup; max_years], edit out: [History]) {
  require every row in rows { out.size <= 2 * row.size }
  claim if succeeds {
    every column in 0..out.size { is_woven_from(out[column], rows, lookups, column) }
  }

  // An unlisted code is never guessed at.
  claim if succeeds {
    every column in 0..out.size { is_listed(rows, lookups, column) }
  }

  // It only fails for such a code, and says where the first one is.
  claim if fails Unlisted { year, column, code } {
    column < out.size
      and code == map_code(rows[year], column)
      and lookups[year][code] > 15
      and every earlier in 0..column { is_listed(rows, lookups, earlier) }
  }

  // The blocks don't say where an unlisted code is, so in that case the row is done again. A block
  // of 64 lanes is a vector of AVX-512, or two of AVX2.
  is_woven = if out.size >= 128 {
    weave_blocks<64>(rows, lookups, edit out)
  } else {
    out.size >= 32 and weave_blocks<16>(rows, lookups, edit out)
  }

  start = if is_woven { out.size / 2 * 2 } else { 0 }
  for column in start..out.size { out[column] = weave_cell(rows, lookups, column) }
}

fn weave_cell(rows: [[u8]; max_years], lookups: [Lookup; max_years], column: Size) -> History {
  claim if succeeds { is_woven_from(result, rows, lookups, column) }
  claim if fails Unlisted { year, column: at, code } {
    at == column and code == map_code(rows[year], column) and lookups[year][code] > 15
  }

  var word: u64 = 0
  for year in 0..max_years {
    byte = rows[year][column / 2]
    code = if column % 2 == 0 { byte >> 4 } else { byte & 15 }
    recoded = lookups[year][code]
    if recoded > 15 { fail Unlisted { year, column, code } }
    word |= u64(recoded) << (4 * year)
  }

  History(word)
}

// Weaves each whole byte, in blocks of `lanes` bytes. Returns false if any of their codes was
// unlisted.
simd fn weave_blocks<lanes>(
  rows: [[u8]; max_years],
  lookups: [Lookup; max_years],
  edit out: [History],
) -> Bool {
  require out.size >= 2 * lanes, every year in 0..max_years { out.size / 2 <= rows[year].size }
  claim if result {
    every column in 0..out.size / 2 * 2 { is_woven_from(out[column], rows, lookups, column) }
  }

  var bits_used = [u8(0); lanes]
  bytes = out.size / 2
  for block in 0..bytes.ceil_div(lanes) {
    invariant if every k in 0..lanes { bits_used[k] <= 15 } {
      every column in 0..2 * min(block * lanes, bytes) {
        is_woven_from(out[column], rows, lookups, column)
      }
    }

    at = min(block * lanes, bytes - lanes)  // The last block may overlap the one before.
    spec used_before = bits_used

    // A byte of a map is two cells in one year. Trading halves with the next year's byte makes it
    // two years of one cell. Each lookup is a single shuffle of every lane.
    var left = [[u8(0); lanes]; max_years / 2], right = [[u8(0); lanes]; max_years / 2]
    for pair in 0..max_years / 2 {
      invariant every k in 0..lanes {
        if bits_used[k] <= 15 {
          used_before[k] <= 15 and every done in 0..pair {
            holds_pair(left[done][k], rows, lookups, 2 * (at + k), done)
              and holds_pair(right[done][k], rows, lookups, 2 * (at + k) + 1, done)
          }
        }
      }

      spec (used_then, left_then, right_then) = (bits_used, left, right)
      (early, late) = (rows[2 * pair][at..at + lanes], rows[2 * pair + 1][at..at + lanes])
      (early_lookup, late_lookup) = (lookups[2 * pair], lookups[2 * pair + 1])
      for k in 0..lanes {
        invariant every other in 0..8 {
          other == pair or (left[other] == left_then[other] and right[other] == right_then[other])
        }

        invariant every j in k..lanes { bits_used[j] == used_then[j] }
        invariant every j in 0..k {
          if bits_used[j] <= 15 {
            used_then[j] <= 15
              and holds_pair(left[pair][j], rows, lookups, 2 * (at + j), pair)
              and holds_pair(right[pair][j], rows, lookups, 2 * (at + j) + 1, pair)
          }
        }

        (early_left, early_right) = (early_lookup[early[k] >> 4], early_lookup[early[k] & 15])
        (late_left, late_right) = (late_lookup[late[k] >> 4], late_lookup[late[k] & 15])
        bits_used[k] |= early_left | early_right | late_left | late_right
        left[pair][k] = early_left | (late_left <<% 4)
        right[pair][k] = early_right | (late_right <<% 4)
        prove if bits_used[k] <= 15 {
          used_then[k] <= 15
            and early_left == left[pair][k] % 16
            and late_left == left[pair][k] / 16
            and early_right == right[pair][k] % 16
            and late_right == right[pair][k] / 16
        }
      }
    }

    // What's left is a transpose of whole bytes, which compiles to a network of vector unpacks.
    edit histories = out[2 * at..2 * (at + lanes)]
    for k in 0..lanes {
      invariant every j in 0..k {
        has_bytes(histories[2 * j], left, j) and has_bytes(histories[2 * j + 1], right, j)
      }

      histories[2 * k] = join_pairs(left, k)
      histories[2 * k + 1] = join_pairs(right, k)
    }

    prove every column in 2 * at..2 * (at + lanes) {
      if bits_used[column / 2 - at] <= 15 { is_woven_from(out[column], rows, lookups, column) }
    } by {
      spec k = column / 2 - at
      if column % 2 == 0 {
        pairs_make_history(out[column], left, k, rows, lookups, column)
      } else {
        pairs_make_history(out[column], right, k, rows, lookups, column)
      }
    }
  }

  bits_used.all(bits => bits <= 15)
}

inline fn join_pairs<lanes>(pairs: [[u8; lanes]; max_years / 2], k: Size) -> History {
  require k < lanes
  claim has_bytes(result, pairs, k)

  var word: u64 = 0
  for pair in 0..max_years / 2 { word |= u64(pairs[pair][k]) << (8 * pair) }
  History(word)
}

// Whether a byte has a column's translated codes for the two years of a pair.
spec fn holds_pair(
  byte: u8,
  rows: [[u8]; max_years],
  lookups: [Lookup; max_years],
  column: Int,
  pair: Int,
) -> Bool {
  0 <= pair < 8
    and byte % 16 == lookups[2 * pair][map_code(rows[2 * pair], column)]
    and byte / 16 == lookups[2 * pair + 1][map_code(rows[2 * pair + 1], column)]
}

spec fn has_bytes<lanes>(cell: History, pairs: [[u8; lanes]; max_years / 2], k: Int) -> Bool {
  0 <= k < lanes and every pair in 0..8 {
    cell.code(2 * pair) == pairs[pair][k] % 16 and cell.code(2 * pair + 1) == pairs[pair][k] / 16
  }
}

proof fn pairs_make_history<lanes>(
  cell: History,
  pairs: [[u8; lanes]; max_years / 2],
  k: Int,
  rows: [[u8]; max_years],
  lookups: [Lookup; max_years],
  column: Int,
) {
  require has_bytes(cell, pairs, k)
  require every pair in 0..8 { holds_pair(pairs[pair][k], rows, lookups, column, pair) }
  claim is_woven_from(cell, rows, lookups, column)
}
