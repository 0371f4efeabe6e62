// Tells a field that was planted in parts from one whose cells just disagree here and there.
part proofs/division

import ./census { Census, count_of }
import ./history { Code, Year, max_years, unseen }
import ./place { Place }
import ./run_length { Run, cells_of, histories }
import ./sequence { Share, reaches }
import ./shape { Cell, are_in_reading_order }
import ./splits { Piece, Split, are_joined }

// The smallest percentage of a field's cells that counts as a part of it.
pub type PartShare = Int where 1 <= it <= 50

// Cells that had the same code in one year, and are joined by their sides.
pub data Patch { year: Year, crop: Code, place: Place }

// Returns the parts for each year in which the field was divided, by year and then in reading
// order.
pub fn find_parts(
  runs: [Run],
  counted: Census,
  share: Share,
  part_share: PartShare,
) -> List<Patch> {
  proved require counted.of == histories(runs)

  // Clouds alone never divide a field.
  claim every part in result {
    part.crop != unseen
      and any other in result { other.year == part.year and other.crop != part.crop }
  }

  claim every part in result { count_of(histories(runs), part.year, part.crop) > 0 }

  // A field that's split in two is always found.
  claim every split: Split {
    if is_split(runs, share, part_share, split) { has_part(result, split.year, split.first) }
  }

  var parts = List<Patch>()
  for year in 0..max_years {
    invariant every split: Split {
      if split.year < year and is_split(runs, share, part_share, split) {
        has_part(parts, split.year, split.first)
      }
    }

    // Most years don't have enough of a second crop for their patches to matter.
    var large_crops = 0
    for crop in 1..16 {
      invariant large_crops == large_before(counted, year, part_share, crop)

      large_crops += Int(is_large(counted.cells_with(year, u8(crop)), counted.cells, part_share))
    }

    prove every split: Split {
      if split.year == year and is_split(runs, share, part_share, split) { large_crops >= 2 }
    } by {
      split_has_large_crops(runs, counted, share, part_share, split)
    }

    if large_crops >= 2 {
      parts.append(parts_in_year(runs, counted, year, share, part_share))
    }
  }

  parts
}

pub spec fn is_split(runs: [Run], share: Share, part_share: PartShare, split: Split) -> Bool {
  are_in_reading_order(cells_of(runs))
    and split.is_in(cells_of(runs), histories(runs), share, part_share)
}

pub spec fn has_part(parts: [Patch], year: Int, piece: Piece) -> Bool {
  any part in parts {
    part.year == year and part.crop == piece.crop and part.place.cells >= piece.cells.size
  }
}

// A lone cell isn't a part, however small its field is.
pub fn is_large(cells: Int, field_cells: Size, part_share: PartShare) -> Bool {
  cells > 1 and reaches(cells, part_share, field_cells)
}

// A field was divided if its large patches have more than one crop, and hold the required share of
// the cells that were seen. Otherwise it has no parts.
fn parts_in_year(
  runs: [Run],
  counted: Census,
  year: Year,
  share: Share,
  part_share: PartShare,
) -> List<Patch> {
  proved require counted.of == histories(runs)
  claim every part in result { part.year == year and part.crop != unseen }
  claim every part in result { count_of(histories(runs), year, part.crop) > 0 }
  claim every split: Split {
    if split.year == year and is_split(runs, share, part_share, split) {
      has_part(result, year, split.first)
    }
  }

  claim result.is_empty() or any part in result { part.crop != result[0].crop }

  parts = patches(runs, year).filter(patch => {
    patch.crop != unseen and is_large(patch.place.cells, counted.cells, part_share)
  })

  has_two_crops = parts.any(patch => patch.crop != parts[0].crop)
  covered = parts.sum(patch => patch.place.cells)
  prove every split: Split {
    if split.year == year and is_split(runs, share, part_share, split) {
      has_part(parts, year, split.first)
        and has_two_crops
        and 100 * covered >= share * counted.seen(year)
    }
  } by {
    prove has_part(parts, year, split.first) and has_part(parts, year, split.second)
    two_parts_cover(parts, year, split.first, split.second)
  }

  if has_two_crops and reaches(covered, share, counted.seen(year)) { parts } else { [] }
}

// For each crop, how many cells are in its patches that are large enough to be parts of
// `field_cells`.
pub fn cells_in_large_patches(
  runs: [Run],
  year: Year,
  field_cells: Size,
  part_share: PartShare,
) -> [Int; 16] {
  claim splits.are_of_seen_crops(result, histories(runs), year)
  claim if are_in_reading_order(cells_of(runs)) {
    splits.hold_large_pieces(result, cells_of(runs), histories(runs), year, field_cells, part_share)
  }

  var covered = [0; 16]
  found = patches(runs, year)
  for at, patch in found {
    invariant splits.are_of_seen_crops(covered, histories(runs), year)
    invariant every done in found[..at] {
      if done.crop != unseen and is_large(done.place.cells, field_cells, part_share) {
        covered[done.crop] >= done.place.cells
      }
    }

    if patch.crop != unseen and is_large(patch.place.cells, field_cells, part_share) {
      covered[patch.crop] += patch.place.cells
    }
  }

  covered
}

// The runs have to be in reading order.
fn patches(all_years: [Run], year: Year) -> List<Patch> {
  claim every patch in result { patch.year == year }
  claim every patch in result { count_of(histories(all_years), year, patch.crop) > 0 }

  // Cells that are joined are never put in different patches.
  claim every piece: Piece {
    if is_piece(all_years, year, piece) { has_part(result, year, piece) }
  }

  runs = runs_in_year(all_years, year)

  // Each run links to an earlier one in its patch, and the patch's first run links to itself.
  var links = List.filled_by(runs.size, at => at), above = 0
  spec var roots = range_list(0, runs.size)  // Where each run's links lead.
  for at, run in runs {
    invariant links.size == runs.size and is_forest(links, roots) and keeps_crops(runs, year, roots)
    invariant 0 <= above <= at
    invariant if are_sorted(runs) { are_linked(runs, year, roots, at) }
    invariant if are_sorted(runs) and at > 0 {
      every other in 0..above { is_passed(runs[other], runs[at - 1]) }
    }

    crop = run.history.code(year)

    // This skips the runs that end before the cell above this one's first.
    while (runs[above].span.row + 1, runs[above].span.end) <= (run.span.row, run.span.start) {
      above += 1
    }

    for other in above..at {
      invariant links.size == runs.size
        and is_forest(links, roots)
        and keeps_crops(runs, year, roots)
      invariant if are_sorted(runs) {
        are_linked(runs, year, roots, at)
          and every done in 0..other { is_linked(runs, year, roots, done, at) }
      }

      if runs[other].span.row == run.span.row or runs[other].span.start >= run.span.end { break }
      if runs[other].history.code(year) == crop {
        join(edit links, other, at)
        spec roots = merged(roots, other, at)
      }
    }
  }

  var found = List<Patch>(), patch_of = List<Size>()
  for at, run in runs {
    invariant patch_of.size == at and are_collected(runs, year, roots, found, patch_of)

    proof later_roots_are_empty(runs, roots, at)
    if links[at] == at {
      patch_of.push(found.size)
      found.push(Patch { year, crop: run.history.code(year), place: Place(run.span) })
    } else {
      patch_of.push(patch_of[links[at]])
      found[patch_of[at]].place.add(run.span)
    }
  }

  prove every piece: Piece {
    if is_piece(all_years, year, piece) { has_part(found, year, piece) }
  } by {
    piece_is_in_runs(all_years, year, piece)
    piece_is_collected(runs, year, roots, found, patch_of, piece)
  }

  found
}

// Joins the neighboring runs that differ only in other years, which usually leaves far fewer.
fn runs_in_year(runs: [Run], year: Year) -> List<Run> {
  claim every run in result { count_of(histories(runs), year, run.history.code(year)) > 0 }
  claim if are_sorted(runs) {
    are_sorted(result) and are_longest(result, year) and keeps_cells(runs, result, year)
  }

  var joined = List<Run>()
  for at, run in runs {
    invariant if joined.last() is some(last) {
      at > 0 and last.span.row == runs[at - 1].span.row and last.span.end == runs[at - 1].span.end
    }

    proof run_is_counted(runs, at, year)
    if edit joined.last() is some(last) and is_continued_by(last, run, year) {
      last.span.end = run.span.end
    } else {
      joined.push(run)
    }
  }

  joined
}

fn is_continued_by(left: Run, right: Run, year: Year) -> Bool {
  left.span.row == right.span.row
    and left.span.end == right.span.start
    and left.history.code(year) == right.history.code(year)
}

fn join(edit links: [Int], a: Int, b: Int) {
  claim every roots: List<Int> {
    if is_forest(old links, roots) and 0 <= a < roots.size and 0 <= b < roots.size {
      is_forest(links, merged(roots, a, b))
    }
  }

  (first_a, first_b) = (first_run(edit links, a), first_run(edit links, b))
  links[max(first_a, first_b)] = min(first_a, first_b)
}

// Follows the links to the start of a patch, and shortens them on the way.
fn first_run(edit links: [Int], from: Int) -> Int {
  claim every roots: List<Int> {
    if is_forest(old links, roots) { is_forest(links, roots) and roots.get(from) == result }
  }

  var at = from
  while links[at] != at {
    invariant every roots: List<Int> {
      if is_forest(old links, roots) {
        is_forest(links, roots) and roots.get(from) == roots.get(at)
      }
    }

    links[at] = links[links[at]]
    at = links[at]
  }

  at
}
