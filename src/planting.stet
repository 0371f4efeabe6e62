// Finds what was planted on a field, judging each year on its own.
import ./census { Census }
import ./division { PartShare, is_large }
import ./history { Code, Year, max_years, unseen }
import ./land { Land }
import ./replanting { TooSoon }
import ./rotation { Intervals }
import ./sequence { Share, reaches }

pub table Verdict | word: Str {
  empty           | "empty"
  whole           | "whole"
  patch           | "patch"  // Another planting, in a year that's whole.
  cloudy          | "cloudy"
  divided         | "divided"
  mixed           | "mixed"
}

// A planting, and all the cells that were seen with its crop. In a year with none, the crop is
// `unseen` and there are no cells.
pub data Row { year: Year, verdict: Verdict, crop: Code, cells: Int, too_soon: TooSoon? = none }

// With intervals, each planting is compared with the earlier ones.
pub data Rules { share: Share, part_share: PartShare, intervals: Intervals? = none }

// Returns a field's rows in the report, for a study with this many years.
pub fn judge_field(land: Land, counted: Census, years: Size, rules: Rules) -> List<Row> {
  rows = find_plantings(land, counted, years, rules.share, rules.part_share)
  intervals = rules.intervals else return rows
  rows.map(row => {
    if row.crop == unseen { return row }
    too_soon = replanting.judge(land, counted, rows, row, intervals[row.crop], rules.part_share)
    Row { ..row, too_soon }
  })
}

// Returns the rows for the first `years`, by year, then most cells first, then by crop.
pub fn find_plantings(
  land: Land,
  counted: Census,
  years: Size,
  share: Share,
  part_share: PartShare,
) -> List<Row> {
  require years <= max_years

  var rows = List<Row>()
  for year in 0..years {
    rows.append(rows_in_year(land, counted, year, share, part_share))
  }

  rows
}

fn rows_in_year(
  land: Land,
  counted: Census,
  year: Year,
  share: Share,
  part_share: PartShare,
) -> List<Row> {
  whole = whole_crop(counted, year, share)

  // Most years don't have enough of any other crop for their patches to matter.
  has_other = crops.any(crop => {
    crop != whole and is_large(counted.cells_with(year, crop), counted, part_share)
  })

  in_patches = if has_other {
    land.cells_in_large_patches(counted, year, part_share)
  } else {
    [0; 16]
  }

  verdict: Verdict = if counted.cells == 0 {
    :empty
  } else if whole is not none {
    :whole
  } else if could_be_whole(counted, year, share) {
    :cloudy
  } else if are_parts(in_patches, counted.seen(year), share) {
    :divided
  } else {
    :mixed
  }

  var rows = List<Row>()
  for crop in crops {
    if crop != whole and in_patches[crop] == 0 { continue }
    shown = if verdict == :whole and crop != whole { :patch } else { verdict }
    rows.push(Row { year, verdict: shown, crop, cells: counted.cells_with(year, crop) })
  }

  if rows.is_empty() { return [Row { year, verdict, crop: unseen, cells: 0 }] }
  rows.sort_by(row => (-row.cells, row.crop))
  rows
}

const crops: [Code; 15] = [1, 2, 3, 4, 5, 6, 7, 8, 9, 10, 11, 12, 13, 14, 15]

// The crop that was seen on the required share of a field that has cells.
fn whole_crop(counted: Census, year: Year, share: Share) -> Code? {
  if counted.cells == 0 { return none }
  crops.first_where(crop => reaches(counted.cells_with(year, crop), share, counted.cells))
}

// Whether some crop would have the share if it were on all the unseen cells too.
fn could_be_whole(counted: Census, year: Year, share: Share) -> Bool {
  clouds = counted.cells_with(year, unseen)
  crops.any(crop => reaches(counted.cells_with(year, crop) + clouds, share, counted.cells))
}

// Large patches are parts if they have more than one crop, and hold the required share of the cells
// that were seen. This has to stay the rule that division.stet has.
fn are_parts(in_patches: [Int; 16], seen: Int, share: Share) -> Bool {
  in_patches.count(cells => cells > 0) >= 2 and reaches(in_patches.sum(), share, seen)
}
