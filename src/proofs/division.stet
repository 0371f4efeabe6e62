// Why cells that are joined end up in one patch.
part of division

spec fn is_piece(runs: [Run], year: Year, piece: Piece) -> Bool {
  are_in_reading_order(cells_of(runs))
    and piece.cells.size > 0
    and piece.is_in(cells_of(runs), histories(runs), year)
}

spec fn are_sorted(runs: [Run]) -> Bool {
  every j in 0..runs.size {
    every i in 0..j {
      (runs[i].span.row, runs[i].span.end) <= (runs[j].span.row, runs[j].span.start)
    }
  }
}

spec fn holds(run: Run, cell: Cell) -> Bool {
  run.span.row == cell.row and run.span.start <= cell.column < run.span.end
}

spec fn have_cell(runs: [Run], year: Year, crop: Code, cell: Cell) -> Bool {
  any run in runs { holds(run, cell) and run.history.code(year) == crop }
}

// Each cell is in one of the runs, and each run has its first cell and its last.
proof fn cells_are_in_runs(runs: [Run]) {
  claim every at, cell in cells_of(runs) {
    any run in runs { holds(run, cell) and run.history == histories(runs)[at] }
  }

  claim every run in runs {
    cells_of(runs).has(Cell { row: run.span.row, column: run.span.end - 1 })
  }

  claim if are_in_reading_order(cells_of(runs)) { are_sorted(runs) }

  if runs.last() is some(last) {
    rest = runs[..runs.size - 1]
    cells_are_in_runs(rest)
    prove cells_of(runs)[cells_of(rest).size]
      == Cell { row: last.span.row, column: last.span.start }
  }
}

proof fn piece_is_in_runs(runs: [Run], year: Year, piece: Piece) {
  require is_piece(runs, year, piece)
  claim are_sorted(runs) and every cell in piece.cells { have_cell(runs, year, piece.crop, cell) }

  cells_are_in_runs(runs)
}

proof fn run_is_counted(runs: [Run], at: Int, year: Year) {
  require 0 <= at < runs.size
  claim count_of(histories(runs), year, runs[at].history.code(year)) > 0

  if at < runs.size - 1 { run_is_counted(runs[..runs.size - 1], at, year) }
}

spec fn are_longest(runs: [Run], year: Year) -> Bool {
  every i in 1..runs.size { not is_continued_by(runs[i - 1], runs[i], year) }
}

// Whether each run is inside one of `joined` that has its crop.
spec fn keeps_cells(runs: [Run], joined: [Run], year: Year) -> Bool {
  every run in runs {
    any whole in joined { is_inside(run, whole, year) }
  }
}

spec fn is_inside(run: Run, whole: Run, year: Year) -> Bool {
  whole.span.row == run.span.row
    and whole.span.start <= run.span.start
    and run.span.end <= whole.span.end
    and whole.history.code(year) == run.history.code(year)
}

// Whether following the links from each run leads to its root.
spec fn is_forest(links: [Int], roots: [Int]) -> Bool {
  links.size == roots.size and every at in 0..links.size {
    0 <= links[at] <= at
      and 0 <= roots[at] <= at
      and roots[links[at]] == roots[at]
      and roots[roots[at]] == roots[at]
      and (links[at] == at) == (roots[at] == at)
  }
}

spec fn merged(roots: [Int], a: Int, b: Int) -> [Int] {
  spec (root_a, root_b) = (roots.get(a) else 0, roots.get(b) else 0)
  claim result.size == roots.size
  claim every at, root in result {
    root == if roots[at] == max(root_a, root_b) { min(root_a, root_b) } else { roots[at] }
  }

  (one, other) = (roots.get(a) else 0, roots.get(b) else 0)
  roots.map(root => if root == max(one, other) { min(one, other) } else { root })
}

spec fn keeps_crops(runs: [Run], year: Year, roots: [Int]) -> Bool {
  roots.size == runs.size and every at, root in roots {
    0 <= root <= at
      and roots[root] == root
      and runs[root].history.code(year) == runs[at].history.code(year)
  }
}

spec fn is_passed(earlier: Run, run: Run) -> Bool {
  (earlier.span.row + 1, Int(earlier.span.end)) <= (Int(run.span.row), Int(run.span.start))
}

// If one run is on top of another with its crop, they have the same root.
spec fn is_linked(runs: [Run], year: Year, roots: [Int], upper: Int, lower: Int) -> Bool {
  if not (0 <= upper < lower < runs.size and roots.size == runs.size) { return true }
  (a, b) = (runs[upper], runs[lower])
  a.span.row + 1 != b.span.row
    or max(a.span.start, b.span.start) >= min(a.span.end, b.span.end)
    or a.history.code(year) != b.history.code(year)
    or roots[upper] == roots[lower]
}

spec fn are_linked(runs: [Run], year: Year, roots: [Int], count: Int) -> Bool {
  every lower in 0..count {
    every upper in 0..lower { is_linked(runs, year, roots, upper, lower) }
  }
}

// How many cells the first `count` runs have with this root.
spec fn cells_under(runs: [Run], roots: [Int], root: Int, count: Int) -> Int {
  if count <= 0 or count > runs.size { return 0 }
  cells_under(runs, roots, root, count - 1)
    + if roots.get(count - 1) == root { runs[count - 1].cells() } else { 0 }
}

proof fn later_roots_are_empty(runs: [Run], roots: [Int], at: Int) {
  require 0 <= at <= roots.size, every i, root in roots { root <= i }
  claim cells_under(runs, roots, at, at) == 0
}

spec fn are_collected(
  runs: [Run],
  year: Year,
  roots: [Int],
  found: [Patch],
  patch_of: [Size],
) -> Bool {
  patch_of.size <= min(runs.size, roots.size) and every at, index in patch_of {
    index < found.size
      and patch_of.get(roots[at]) == index
      and found[index].year == year
      and found[index].crop == runs[at].history.code(year)
      and found[index].place.cells >= cells_under(runs, roots, roots[at], patch_of.size)
  }
}

spec fn is_under(runs: [Run], roots: [Int], root: Int, count: Int, cell: Cell) -> Bool {
  any at in 0..min(count, runs.size) { roots.get(at) == root and holds(runs[at], cell) }
}

proof fn row_holds_few(cells: [Cell], row: Int, start: Int, end: Int) {
  require are_joined(cells), start <= end
  decreases end - start
  claim cells.count(cell => cell.row == row and start <= cell.column < end) <= end - start

  if start < end {
    last = Cell { row, column: end - 1 }
    row_holds_few(cells, row, start, end - 1)
    prove cells.count(cell => cell.row == row and start <= cell.column < end)
      == cells.count(cell => cell.row == row and start <= cell.column < end - 1)
        + cells.count(cell => cell == last)
  }
}

proof fn root_holds_few(runs: [Run], roots: [Int], root: Int, count: Int, cells: [Cell]) {
  require are_joined(cells), 0 <= count <= runs.size
  claim cells.count(cell => is_under(runs, roots, root, count, cell))
    <= cells_under(runs, roots, root, count)

  if count > 0 {
    (row, start, end) =
      (runs[count - 1].span.row, runs[count - 1].span.start, runs[count - 1].span.end)
    root_holds_few(runs, roots, root, count - 1, cells)
    row_holds_few(cells, row, start, end)

    prove cells.count(cell => is_under(runs, roots, root, count, cell))
      <= cells.count(cell => is_under(runs, roots, root, count - 1, cell))
        + if roots.get(count - 1) == root {
          cells.count(cell => cell.row == row and start <= cell.column < end)
        } else {
          0
        }
  }
}

proof fn neighbors_share_root(
  runs: [Run],
  year: Year,
  roots: [Int],
  i: Int,
  j: Int,
  a: Cell,
  b: Cell,
) {
  require are_sorted(runs),
    are_longest(runs, year),
    roots.size == runs.size,
    are_linked(runs, year, roots, runs.size)
  require 0 <= i < runs.size,
    0 <= j < runs.size,
    holds(runs[i], a),
    holds(runs[j], b),
    a == b or splits.touch(a, b)
  require runs[i].history.code(year) == runs[j].history.code(year)
  claim roots[i] == roots[j]
}

// Whether every run that has this cell and crop has this root.
spec fn is_rooted(
  runs: [Run],
  year: Year,
  roots: [Int],
  crop: Code,
  cell: Cell,
  root: Int,
) -> Bool {
  every at, run in runs {
    if holds(run, cell) and run.history.code(year) == crop { roots.get(at) == root }
  }
}

proof fn piece_has_one_root(
  runs: [Run],
  year: Year,
  roots: [Int],
  piece: Piece,
  first: Int,
  j: Int,
) {
  require are_sorted(runs),
    are_longest(runs, year),
    roots.size == runs.size,
    are_linked(runs, year, roots, runs.size)
  require are_joined(piece.cells),
    every cell in piece.cells { have_cell(runs, year, piece.crop, cell) }
  require 0 <= j < piece.cells.size, 0 <= first < runs.size
  require holds(runs[first], piece.cells[0]), runs[first].history.code(year) == piece.crop
  decreases j
  claim is_rooted(runs, year, roots, piece.crop, piece.cells[j], roots[first])

  cell = piece.cells[j]
  prove every at in 0..runs.size {
    if holds(runs[at], cell) and runs[at].history.code(year) == piece.crop {
      roots[at] == roots[first]
    }
  } by {
    if piece.cells[..j].find_where(earlier => splits.touch(earlier, cell)) is some(i) {
      piece_has_one_root(runs, year, roots, piece, first, i)
      if runs.find_where(run => holds(run, piece.cells[i]) and run.history.code(year) == piece.crop)
          is some(beside) {
        neighbors_share_root(runs, year, roots, beside, at, piece.cells[i], cell)
      }
    }
  }
}

proof fn piece_is_collected(
  runs: [Run],
  year: Year,
  roots: [Int],
  found: [Patch],
  patch_of: [Size],
  piece: Piece,
) {
  require are_sorted(runs),
    are_longest(runs, year),
    roots.size == runs.size,
    are_linked(runs, year, roots, runs.size)
  require are_joined(piece.cells),
    piece.cells.size > 0,
    every cell in piece.cells { have_cell(runs, year, piece.crop, cell) }
  require patch_of.size == runs.size, are_collected(runs, year, roots, found, patch_of)
  claim has_part(found, year, piece)

  start = piece.cells[0]
  if runs.find_where(run => holds(run, start) and run.history.code(year) == piece.crop)
      is some(first) {
    root = roots[first]
    prove every j in 0..piece.cells.size {
      is_under(runs, roots, root, runs.size, piece.cells[j])
    } by {
      piece_has_one_root(runs, year, roots, piece, first, j)
    }

    root_holds_few(runs, roots, root, runs.size, piece.cells)
  }
}

proof fn two_parts_cover(parts: [Patch], year: Int, first: Piece, second: Piece) {
  require has_part(parts, year, first), has_part(parts, year, second), first.crop != second.crop
  require every part in parts { part.place.cells >= 0 }
  claim parts.sum(part => part.place.cells) >= first.cells.size + second.cells.size
}

spec fn is_large_crop(counted: Census, year: Year, part_share: PartShare, crop: Int) -> Bool {
  cells = count_of(counted.of, year, crop)
  cells > 1 and 100 * cells >= part_share * counted.cells
}

spec fn large_before(counted: Census, year: Year, part_share: PartShare, end: Int) -> Int {
  claim result >= 0

  if end <= 1 { return 0 }
  large_before(counted, year, part_share, end - 1)
    + Int(is_large_crop(counted, year, part_share, end - 1))
}

proof fn split_has_large_crops(
  runs: [Run],
  counted: Census,
  share: Share,
  part_share: PartShare,
  split: Split,
) {
  require counted.of == histories(runs), is_split(runs, share, part_share, split)
  claim large_before(counted, split.year, part_share, 16) >= 2

  splits.piece_is_counted(split.first, cells_of(runs), histories(runs), split.year)
  splits.piece_is_counted(split.second, cells_of(runs), histories(runs), split.year)
  prove every end in 1..17 {
    large_before(counted, split.year, part_share, end)
      >= Int(split.first.crop < end) + Int(split.second.crop < end)
  }
}
