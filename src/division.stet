// Tells a field that was planted in parts from one whose cells just disagree here and there.
import ./census { Census }
import ./history { Code, Year, max_years, unseen }
import ./place { Place }
import ./run_length { Run }
import ./sequence { Share, reaches }

// The smallest percentage of a field's cells that counts as a part of it.
pub type PartShare = Int where 1 <= it <= 50

// Cells that had the same code in one year, and are joined by their sides.
pub data Patch { year: Year, crop: Code, place: Place }

// Returns the parts for each year in which the field was divided, by year and then in reading
// order.
pub fn find_parts(
  runs: [Run],
  counted: Census,
  share: Share,
  part_share: PartShare,
) -> List<Patch> {
  // Clouds alone never divide a field.
  claim every part in result {
    part.crop != unseen
      and any other in result { other.year == part.year and other.crop != part.crop }
  }

  var parts = List<Patch>()
  for year in 0..max_years {
    // Most years don't have enough of a second crop for their patches to matter.
    var large_crops = 0
    for crop in 1..16 {
      large_crops += Int(is_large(counted.cells_with(year, u8(crop)), counted, part_share))
    }

    if large_crops >= 2 {
      parts.append(parts_in_year(runs, counted, year, share, part_share))
    }
  }

  parts
}

// A lone cell isn't a part, however small its field is.
fn is_large(cells: Int, counted: Census, part_share: PartShare) -> Bool {
  cells > 1 and reaches(cells, part_share, counted.cells)
}

// A field was divided if its large patches have more than one crop, and hold the required share of
// the cells that were seen. Otherwise it has no parts.
fn parts_in_year(
  runs: [Run],
  counted: Census,
  year: Year,
  share: Share,
  part_share: PartShare,
) -> List<Patch> {
  claim every part in result { part.year == year and part.crop != unseen }
  claim result.is_empty() or any part in result { part.crop != result[0].crop }

  parts = patches(runs, year).filter(patch => {
    patch.crop != unseen and is_large(patch.place.cells, counted, part_share)
  })

  has_two_crops = parts.any(patch => patch.crop != parts[0].crop)
  covered = parts.sum(patch => patch.place.cells)
  if has_two_crops and reaches(covered, share, counted.seen(year)) { parts } else { [] }
}

// The runs have to be in reading order.
fn patches(all_years: [Run], year: Year) -> List<Patch> {
  claim every patch in result { patch.year == year }

  runs = runs_in_year(all_years, year)

  // Each run links to an earlier one in its patch, and the patch's first run links to itself.
  var links = List.filled_by(runs.size, at => at), above = 0
  for at, run in runs {
    crop = run.history.code(year)

    // This skips the runs that end before the cell above this one's first.
    while (runs[above].span.row + 1, runs[above].span.end) <= (run.span.row, run.span.start) {
      above += 1
    }

    for other in above..at {
      if runs[other].span.row == run.span.row or runs[other].span.start >= run.span.end { break }
      if runs[other].history.code(year) == crop { join(edit links, other, at) }
    }
  }

  var found = List<Patch>(), patch_of = List<Size>()
  for at, run in runs {
    if links[at] == at {
      patch_of.push(found.size)
      found.push(Patch { year, crop: run.history.code(year), place: Place(run.span) })
    } else {
      patch_of.push(patch_of[links[at]])
      found[patch_of[at]].place.add(run.span)
    }
  }

  found
}

// Joins the neighboring runs that differ only in other years, which usually leaves far fewer.
fn runs_in_year(runs: [Run], year: Year) -> List<Run> {
  var joined = List<Run>()
  for run in runs {
    if edit joined.last() is some(last) and is_continued_by(last, run, year) {
      last.span.end = run.span.end
    } else {
      joined.push(run)
    }
  }

  joined
}

fn is_continued_by(left: Run, right: Run, year: Year) -> Bool {
  left.span.row == right.span.row
    and left.span.end == right.span.start
    and left.history.code(year) == right.history.code(year)
}

fn join(edit links: [Int], a: Int, b: Int) {
  (first_a, first_b) = (first_run(edit links, a), first_run(edit links, b))
  links[max(first_a, first_b)] = min(first_a, first_b)
}

// Follows the links to the start of a patch, and shortens them on the way.
fn first_run(edit links: [Int], from: Int) -> Int {
  var at = from
  while links[at] != at {
    links[at] = links[links[at]]
    at = links[at]
  }

  at
}
