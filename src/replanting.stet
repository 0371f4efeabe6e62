// Decides whether a planting came too soon after an earlier one of its crop.
import ./census { Census }
import ./division { PartShare }
import ./history { Code, History, Year, never_seen, unseen }
import ./land { Land }
import ./planting { Row }
import ./rotation { Interval }
import ./sequence { reaches }

pub type TooSoon =
  | yes(last_planted: Year, repeated: Int)
  | no
  | unknown  // The maps can't tell.

// `now` is one of the plantings in `rows`.
pub fn judge(
  land: Land,
  counted: Census,
  rows: [Row],
  now: Row,
  interval: Interval,
  part_share: PartShare,
) -> TooSoon {
  (year, crop) = (now.year, now.crop)
  planted = never_seen.replaced(year, crop)

  // This has the crop in each year whose planting is repeated now.
  var earlier = never_seen, last_planted: Year = 0
  for row in rows {
    if row.crop != crop or not (0 < year - row.year < interval) { continue }
    twice = planted.replaced(row.year, crop)
    if reaches(land.count(cell => twice.is_confirmed_by(cell)), part_share, counted.cells) {
      (earlier, last_planted) = (earlier.replaced(row.year, crop), max(last_planted, row.year))
    }
  }

  if earlier != never_seen {
    repeated = land.count(cell => planted.is_confirmed_by(cell) & cell.shares_a_crop(earlier))
    return :yes(last_planted, repeated)
  }

  // Any year before the first could have had the crop on all of this planting.
  first = year - (interval - 1)
  if first < 0 { return :unknown }
  for before in first..year {
    if could_repeat(land, counted, before, year, crop, part_share) { return :unknown }
  }

  :no
}

// Whether enough cells would have the crop in both years, if it were on every unseen cell of both.
fn could_repeat(
  land: Land,
  counted: Census,
  before: Year,
  year: Year,
  crop: Code,
  part_share: PartShare,
) -> Bool {
  // The earlier year's counts usually settle it, with no look at the cells.
  at_most = counted.cells_with(before, crop) + counted.cells_with(before, unseen)
  if not reaches(at_most, part_share, counted.cells) { return false }

  twice = never_seen.replaced(year, crop).replaced(before, crop)
  reaches(land.count(cell => cell.fits(twice)), part_share, counted.cells)
}
