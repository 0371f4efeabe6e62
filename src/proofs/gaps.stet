// What the words of gaps and flags say about one history.
part of repeats

// How many years before `year` its crop was last seen, or 0 if that's over `max_gap`.
spec fn gap_in(cell: u64, year: Year, max_gap: Int) -> Int {
  claim 0 <= result <= year and result <= max(max_gap, 0)
  claim result == 0 or half_byte(cell, year) != 0

  if max_gap <= 0 { return 0 }
  nearer = gap_in(cell, year, max_gap - 1)
  if nearer != 0 or max_gap > year { return nearer }
  crop = half_byte(cell, year)
  if crop != 0 and half_byte(cell, year - max_gap) == crop { max_gap } else { 0 }
}

// The label of a year's repeat, or 0 if it has none.
spec fn label_in(cell: u64, year: Year, max_gap: Int) -> Int {
  claim 0 <= result < labels and (result == 0 or year_of(result) == year)

  gap = gap_in(cell, year, max_gap)
  if gap == 0 { 0 } else { label_with(year, year - gap, half_byte(cell, year)) }
}

spec fn Repeats.is_exact(self, max_gap: Int) -> Bool {
  every year in 0..16 { half_byte(@gaps, year) == gap_in(@history, year, max_gap) }
}

// The state of a search that has looked `gap` years back.
spec fn is_scanned(cell: u64, gap: Int, open: u64, gaps: u64, earlier: u64) -> Bool {
  gap >= 0 and every year in 0..16 {
    found = gap_in(cell, year, gap)
    is_open = half_byte(cell, year) != 0 and found == 0
    half_byte(open, year) == Int(is_open)
      and half_byte(gaps, year) == (if is_open { gap } else { found })
      and half_byte(earlier, year) == if year >= gap { half_byte(cell, year - gap) } else { 0 }
  }
}

proof fn scan_starts(cell: u64) {
  spec seen = flags.nonzero(cell)
  claim is_scanned(cell, 1, seen & flags.nonzero(cell ^ (cell <<% 4)), seen, cell <<% 4)
}

proof fn scan_goes_on(cell: u64, gap: Int, open: u64, gaps: u64, earlier: u64) {
  spec shifted = earlier <<% 4

  require gap < 15, is_scanned(cell, gap, open, gaps, earlier)

  claim is_scanned(cell, gap + 1, open & flags.nonzero(cell ^ shifted), gaps +% open, shifted)

  flags.half_bytes_add(gaps, open)
  flags.half_bytes_shift(earlier)
  flags.half_bytes_differ(cell, shifted)
  flags.flags_mask(open, flags.nonzero(cell ^ shifted))
}

proof fn closed_gaps_are_kept(gaps: u64, open: u64) {
  require every year in 0..16 { half_byte(open, year) <= 1 }
  claim every year in 0..16 {
    half_byte(gaps & ~flags.spread(open), year)
      == if half_byte(open, year) == 0 { half_byte(gaps, year) } else { 0 }
  }
}

spec fn is_usual(cell: u64, usual: u64, year: Year, max_gap: Int) -> Bool {
  0 != label_in(cell, year, max_gap)
    and label_in(cell, year, max_gap) == label_in(usual, year, max_gap)
}

spec fn is_odd(cell: u64, usual: u64, year: Year, max_gap: Int) -> Bool {
  0 != label_in(cell, year, max_gap)
    and label_in(cell, year, max_gap) != label_in(usual, year, max_gap)
}

// Whether these are a cell's gaps, and the flags for its usual repeats and its odd ones.
spec fn is_flagged(
  cell: u64,
  gaps: u64,
  usual_flags: u64,
  odd_flags: u64,
  usual: u64,
  max_gap: Int,
) -> Bool {
  opaque
  every year in 0..16 {
    (gap_in(cell, year, max_gap) == 0 or half_byte(gaps, year) == gap_in(cell, year, max_gap))
      and half_byte(usual_flags, year) == Int(is_usual(cell, usual, year, max_gap))
      and half_byte(odd_flags, year) == Int(is_odd(cell, usual, year, max_gap))
  }
}

proof fn scan_ends(
  cell: u64,
  max_gap: Int,
  open: u64,
  gaps: u64,
  earlier: u64,
  usual: Repeats,
  repeats: u64,
  odd: u64,
) {
  require is_scanned(cell, max_gap, open, gaps, earlier), usual.is_exact(max_gap)
  require repeats == flags.nonzero(cell) ^ open
  require odd == repeats & usual.differences(Repeats { history: cell, gaps })
  claim is_flagged(cell, gaps, repeats ^ odd, odd, usual.history, max_gap)
  claim every year in 0..16 {
    half_byte(repeats ^ odd, year) <= 1 and half_byte(odd, year) <= 1
  }

  differing = usual.differences(Repeats { history: cell, gaps })
  prove every year in 0..16 {
    half_byte(differing, year) == Int(
      half_byte(usual.history, year) != half_byte(cell, year)
        or half_byte(usual.gaps, year) != half_byte(gaps, year)
    )
  } by bits

  flags.flags_flip(flags.nonzero(cell), open)

  flags.flags_mask(repeats, differing)

  flags.flags_flip(repeats, odd)
}
