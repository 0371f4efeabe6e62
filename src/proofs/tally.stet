// Why the vectors' counts are the cells' counts, and why each shortcut is safe.
part of tally

spec fn zeros_in(words: [u64; lanes], year: Year) -> Int {
  range_list(0, lanes).sum(k => Int(half_byte(words[k], year) == 0))
}

// Whether the bytes count the cells that have `wanted`'s code in each year.
spec fn are_counted(
  even: [u8; byte_lanes],
  odd: [u8; byte_lanes],
  cells: [History],
  wanted: History,
) -> Bool {
  every year in 0..16 {
    byte_sum(even, odd, year) == count_of(cells, year, wanted.code(year))
  }
}

proof fn zeros_are_matches(cells: [History], at: Int, wanted: History, words: [u64; lanes]) {
  require 0 <= at <= cells.size - lanes
  require every k in 0..lanes { words[k] == u64(cells[at + k]) ^ u64(wanted) }
  claim every year in 0..16 {
    count_of(cells[..at + lanes], year, wanted.code(year))
      == count_of(cells[..at], year, wanted.code(year)) + zeros_in(words, year)
  } by {
    prove every k in 0..lanes {
      (half_byte(words[k], year) == 0) == (cells[at + k].code(year) == wanted.code(year))
    }
  }
}

proof fn counts_join(cells: [History], middle: Int, end: Int) {
  require 0 <= middle <= end <= cells.size
  claim every year in 0..16 {
    every code in 0..16 {
      count_of(cells[..end], year, code)
        == count_of(cells[..middle], year, code) + count_of(cells[middle..end], year, code)
    }
  }
}

proof fn block_is_counted(cells: [History], at: Int, year: Year, crop: Int, has_crop: u64) {
  require 0 <= at <= cells.size - 64
  require every k in 0..64 { has_bit(has_crop, k) == (cells[at + k].code(year) == crop) }
  claim count_of(cells[..at + 64], year, crop)
    == count_of(cells[..at], year, crop) + has_crop.count_ones()

  flags.ones_are_counted(has_crop)
  prove every k in 0..65 {
    count_of(cells[..at + k], year, crop)
      == count_of(cells[..at], year, crop) + flags.ones_below(has_crop, k)
  }
}

// Counting on into the padding only adds to the cells that weren't seen.
proof fn padding_is_unseen(field: Plot, end: Int, usual: History) {
  require field.size <= end <= field.cells.size
  claim every year in 0..16 {
    every code in 0..16 {
      count_of(field.cells[..end], year, code)
        == count_of(field.histories(), year, code)
          + if code == unseen { end - field.size } else { 0 }
    }
  }

  claim usual == never_seen
    or field.cells[..end].count(cell => cell == usual)
      == field.histories().count(cell => cell == usual)
}

proof fn padding_agrees(field: Plot, end: Int, named: History, usual: History) {
  require field.size <= end <= field.cells.size
  claim agreeing_cells(field.cells[..end], named, usual)
    == agreeing_cells(field.histories(), named, usual)
      + if named == never_seen { end - field.size } else { 0 }
}

pub proof fn codes_share_cells(cells: [History], year: Year, a: Int, b: Int) {
  require a != unseen, b != unseen, a != b
  claim count_of(cells, year, a) + count_of(cells, year, b) + count_of(cells, year, unseen)
    <= cells.size
}

// A guess is right if most of the cells that were seen have it. If not, some crop was seen.
proof fn guess_is_judged(cells: [History], guessed: Tally, year: Year) {
  spec guess = guessed.usual.code(year)

  require guessed.is_exact(cells)
  require guess == unseen or any cell in cells { cell.code(year) == guess }

  claim if guessed.different[year] > 0 and 2 * guessed.different[year] >= guessed.seen[year] {
    any crop in 1..16 { count_of(cells, year, crop) > 0 }
  } else {
    is_commonest_in(cells, year, guess)
  }

  prove every other in 1..16 {
    other == guess or count_of(cells, year, other) <= guessed.different[year]
  }

  if cells.first_where(cell => cell.code(year) != unseen) is some(cell) {
    prove count_of(cells, year, cell.code(year)) > 0
  }
}

// Whether `named` is `usual` with some years left out.
spec fn is_part_of(named: History, usual: History) -> Bool {
  every year in 0..16 {
    named.code(year) == unseen or named.code(year) == usual.code(year)
  }
}

proof fn agreement_by_flags(cell: History, named: History, usual: History) {
  require is_part_of(named, usual)
  claim agrees(cell, named, usual)
    == ((flags.nonzero(u64(cell) ^ u64(usual))
        & (flags.nonzero(u64(cell)) | flags.nonzero(u64(named))))
      == 0) by bits
}

proof fn shortcuts_hold(cells: [History], counted: Tally) {
  spec usual = counted.usual
  spec undisputed = agreeing_cells(cells, never_seen, usual)

  require counted.is_exact(cells), is_commonest(cells, usual)

  claim agreeing_cells(cells, usual, usual) == cells.count(cell => cell == usual) by {
    prove every cell in cells { agrees(cell, usual, usual) == (cell == usual) } by {
      history.codes_decide(cell, usual)
    }
  }

  claim agreeing_cells(cells, usual, usual) <= undisputed
  claim if usual == never_seen { undisputed == cells.size } by {
    prove every cell in cells { agrees(cell, never_seen, usual) } by {
      prove every year in 0..16 { cell.code(year) == unseen } by {
        prove count_of(cells, year, cell.code(year)) > 0
      }
    }
  }

  claim if every seen in counted.seen { seen == 0 or seen >= cells.size } {
    undisputed == agreeing_cells(cells, usual, usual)
  } by {
    prove every cell in cells {
      agrees(cell, never_seen, usual) == agrees(cell, usual, usual)
    }
  }
}

// A cell that wasn't seen in a named year doesn't agree.
proof fn unseen_never_agree(cells: [History], named: History, usual: History, year: Year) {
  claim named.code(year) == unseen
    or agreeing_cells(cells, named, usual) + count_of(cells, year, unseen) <= cells.size
}

spec fn cloud_rank(counted: Tally, named: History, year: Year) -> Int {
  16 * (if named.code(year) == unseen { 1 << 16 } else { Int(counted.seen[year]) }) + year
}
