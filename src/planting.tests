import random
import ./pictures { any_picture, runs_of, with_land }

// Each of the first year's rows is its verdict, its crop and its cells.
fn expect_rows(picture: Str, expected: Str, share: Share = 80, part_share: PartShare = 10) {
  with_land(picture, land => {
    rows = find_plantings(land, land.census(), 1, share, part_share)
    expect rows.map(row => "{row.verdict.word} {row.crop} {row.cells}").join(", ") == expected
  })
}

test "a crop with the share is whole, and any other planting is a patch" {
  expect_rows("2 2 2 2 1", "whole 2 4")
  expect_rows("2 2 2 2 1", "mixed 2 4", 81)
  expect_rows("1 1 f f f f f f f f", "whole 15 8, patch 1 2")
  expect_rows("1 1 f f f f f f f f", "whole 15 8", 80, 21)
}

test "a crop with the share needs no patch" {
  expect_rows("7", "whole 7 1")
  expect_rows("1 2 1 2 1", "whole 1 3", 60)
}

test "a planting has one row, which counts its specks too" {
  expect_rows("2 2 1 1 2 2 1 / 2 2 1 1 2 2 3", "divided 2 8, divided 1 5")
  expect_rows("3 3 2 2 1 1 / 3 3 2 2 1 4", "divided 2 4, divided 3 4, divided 1 3")
}

test "a year with no planting has one row" {
  expect_rows("", "empty 0 0")
  expect_rows("0 0 / 0 0", "cloudy 0 0")
  expect_rows("1 2 1 2 / 2 1 2 1", "mixed 0 0")
}

test "a year that clouds may keep from being whole is cloudy, even if it has parts" {
  expect_rows("1 1 0 0 0 0 0 0 2 2", "cloudy 1 2, cloudy 2 2")
  expect_rows("1 1 0 0 0 0 0 0 2 2", "divided 1 2, divided 2 2", 81)
  expect_rows("1 1 0 1 1 2 3 2", "mixed 1 4", 66)
}

test "a year that's neither whole nor cloudy is divided just when `divided` finds its parts" (
  seed: u64,
  share: Share,
  part_share: PartShare,
) {
  var rng = random.new(seed)
  picture = any_picture(edit rng, 8, 16)
  runs = runs_of(picture)
  parts = division.find_parts(runs, Census(runs), share, part_share)
  with_land(picture, land => {
    for row in find_plantings(land, land.census(), max_years, share, part_share) {
      if row.verdict is :divided | :mixed {
        expect (row.verdict == :divided) == parts.any(part => part.year == row.year)
      }

      expect row.crop != unseen or not parts.any(part => part.year == row.year)
    }
  })
}
