import ./division { PartShare }
import ./pictures { ignoring, with_land }

// Judges the planting of crop 1 in the picture's last year.
fn expect_answer(
  picture: Str,
  interval: Interval,
  part_share: PartShare,
  expected: TooSoon,
  ignored: Str = "",
) {
  years = picture.cut(' ').0.size
  rules = Rules { share: 80, part_share, ignored: ignoring(ignored) }
  with_land(picture, land => {
    counted = land.census()
    rows = planting.find_plantings(land, counted, years, rules)
    now = rows.first_where(row => row.year == years - 1 and row.crop == 1) else panic("it's drawn")
    expect judge(land, counted, rows, now, interval, rules) == expected
  })
}

test "a planting is compared with the years that are fewer than its interval before it" {
  expect_answer("121 121", 2, 10, :no)
  expect_answer("121 121", 3, 10, :yes(0, 2))
  expect_answer("1222222222222221", 15, 10, :no)
  expect_answer("1222222222222221", each(16, 17, Int.max_value()), 10, :yes(0, 1))
}

test "an interval of 1 always gives no" { expect_answer(each("1 1", "11 11", "01 01"), 1, 10, :no) }

test "nothing is known of the years before the first" {
  expect_answer("21 21", 2, 10, :no)
  expect_answer("21 21", each(3, Int.max_value()), 10, :unknown)
}

test "enough of the same cells have to have the crop both times" {
  expect_answer("12 12 11 21 21", 2, 20, :yes(0, 1))
  expect_answer("12 12 11 21 21", 2, 21, :no)
}

test "scattered cells in the earlier year give neither a yes nor a no" {
  expect_answer("11 21 21 11 21 21", 2, 30, :unknown)
}

test "a cloud in either year can stand in the way of a no, and never gives a yes" {
  expect_answer("01 01", 2, 10, :unknown)
  expect_answer("10 10 21 21", 2, 50, :unknown)
  expect_answer("00 00 21 21", 2, 50, :unknown)
  expect_answer("02 02 21 21", 2, 50, :no)
  expect_answer("11 01 20 20 21 21", 2, 33, :unknown)
}

test "each repeated cell counts once, and only in a year that gives a yes" {
  expect_answer("121 111 211 221 221", 3, 40, :yes(1, 3))
  expect_answer("121 121 221 221 211", 3, 20, :yes(0, 2))
  expect_answer("121 121 221 211 212", 3, 40, :yes(0, 2))
}

test "for a no, a cell that had the crop in several earlier years counts once" {
  expect_answer("111 221 221 221 221", 3, 21, :no)
  expect_answer("121 211 221 221 221", 3, 21, :unknown)
  expect_answer("121 211 221 221 221", 2, 21, :no)
}

test "for a no, a cloud counts as a repeat, but not as one of the planting's cells" {
  expect_answer("21 21 21 10 22 22 22 22", 2, 30, :no)
  expect_answer("21 21 21 10 10 22 22 22", 2, 30, :unknown)
}

test "the cells that repeat are measured against those that are left in the row's own year" {
  expect_answer("11 1f 1f 21 21 21", 2, 25, :yes(0, 1), "f")
  expect_answer("11 1f 1f 21 21 21", 2, 26, :no, "f")
  expect_answer("11 12 f1 f1 f1 21", 2, 25, :no, "f")
  expect_answer("1 1 2 2 f f f f", 2, 50, :unknown, "f")
}

test "an earlier planting is measured against the cells that were left in its year" {
  expect_answer("11 11 22 22 ff ff ff ff", 2, 50, :yes(0, 2), "f")
  expect_answer("11 11 22 22 2f 2f 2f 2f", 2, 50, :unknown, "f")
}

test "a year that was too flooded to have a planting gives no later one a yes" {
  expect_answer("11 f1 f2 ff", 2, 25, :yes(0, 1), "f")
  expect_answer("11 f1 f2 ff", 2, 26, :unknown, "f")
}

test "a cloud that may hide an ignored name stands in the way of a no, just if that could matter" {
  expect_answer("11 12 21 21 20", 2, 25, :no)
  expect_answer("11 12 21 21 2f", 2, 25, :yes(0, 1), "f")
  expect_answer("11 12 21 21 20", 2, 25, :unknown, "f")
  expect_answer("11 12 21 21 20", 2, 26, :no, "f")
  expect_answer("11 12 21 21 f0", 2, 25, :unknown, "f")
  expect_answer("21 21 20 20 20 20", 2, 1, :no, "f")
}

test "a cloud counts either as the crop or as an ignored name, and not as both" {
  expect_answer("10 21 21 21 20", 2, 25, :unknown, "f")
  expect_answer("10 21 21 21 20", 2, 26, :no, "f")
}

// A field of 26 by 26 cells.
fn quarter_section(history_at: fn(Int, Int) -> Text) -> Text {
  List
    .filled_by(26, row => List.filled_by(26, column => history_at(row, column)).join(" "))
    .join("/")
}

test "156 cells aren't cleared when a third of them had the crop in each of three years" {
  thirds = ["1221", "2121", "2211"]
  picture = quarter_section((_, column) => if column < 6 { thirds[column / 2] } else { "2222" })
  expect_answer(picture, 4, 10, :unknown)
}

test "71 cells aren't cleared when 64 of them had the crop the year before" {
  picture = quarter_section((row, column) => {
    if column >= 3 { return "22" }
    if column > 0 or row >= 14 { "11" } else if row < 7 { "12" } else { "21" }
  })

  expect_answer(picture, 2, 10, :unknown)
}
