import random
import ./pictures { history_of, runs_of }

fn finding(picture: Str, share: Share) -> Finding {
  runs = runs_of(picture)
  find_sequence(runs, Census(runs), share)
}

test "exactly the required share is enough, and a cell less isn't" {
  expect finding("12 12 13 12 12", 80) == :agreed(history_of("12"), 4)
  expect finding("12 12 13 12 12", 81) == :disputed
  expect finding("12 12 / 13 13", 51) == :disputed
}

test "a majority in each year isn't a majority for the sequence" {
  expect finding("211 121 112 111 111", 60) == :disputed
}

test "a cloudy cell doesn't agree with a crop" {
  expect finding("12 12 12 12 10", 80) == :agreed(history_of("12"), 4)
  expect finding("12 12 12 10 10", 80) == :agreed(history_of("10"), 5)
  expect finding("1 1 1 0 2", 80) == :cloudy
  expect finding("00 00", 51) == :cloudy
}

test "clouds in different years only cost the years that they have to" {
  expect finding("023 103 123 123 123", 80) == :agreed(history_of("023"), 4)
}

test "cells that differ don't agree, even if the year is too cloudy to name" {
  expect finding("12 12 13 13 10 10", 80) == :disputed
}

test "under heavy cloud, the usual crop may not be the commonest" {
  expect finding("33 33 12 10 10 10", 66) == :agreed(history_of("10"), 4)

  // The corner is only seen to differ in cloudy years, and outnumbers the rest in both.
  expect finding("133 133 120 102 100 100", 66) == :agreed(history_of("100"), 4)

  // No choice helps, since different cells differ in each year.
  expect finding("120 130 102 103 100 100", 67) == :disputed
}

test "a field with too many choices to try is cloudy" {
  // Each cell is seen in one year, where it differs from three others, so only a quarter can agree.
  cells = List.filled_by(64, at => "{"0".repeat(at / 4)}{1 + at % 4}")
  expect finding(cells.join(" "), 80) == :disputed
  expect finding(cells.join(" "), 51) == :cloudy
}

expect finding("", 80) == :empty

type FewCodes = Int where 0 <= it <= 3

fn fitting(cells: [[FewCodes; 3]], usual: [Int]) -> List<[FewCodes; 3]> {
  cells.filter(cell => [0, 1, 2].all(year => cell[year] == 0 or cell[year] == usual[year]))
}

// The plain version works on a list of codes for each cell, with no words or runs.
fn plain_finding(cells: [[FewCodes; 3]], share: Share) -> Finding {
  if cells.is_empty() { return :empty }
  ranked = List.filled_by(3, year => {
    [1, 2, 3].sorted_by(crop => -cells.count(cell => cell[year] == crop))
  })

  // It tries all 27 choices of usual crops, starting with the commonest.
  choices = List.filled_by(27, n => [ranked[0][n / 9], ranked[1][n / 3 % 3], ranked[2][n % 3]])
  usual = choices.first_where(crops => 100 * fitting(cells, crops).size >= share * cells.size)
    else return :disputed
  undisputed = fitting(cells, usual)

  cloudiest_first = [0, 1, 2].sorted_by(year => cells.count(cell => cell[year] != 0))
  for left_out in 0..3 {
    named = cloudiest_first[left_out..]
    agreeing = undisputed.count(cell => named.all(year => cell[year] != 0))
    if 100 * agreeing >= share * cells.size {
      digits = List.filled_by(3, year => if named.has(year) { "{usual[year]}" } else { "0" })
      return :agreed(history_of(digits.join("")), agreeing)
    }
  }

  :cloudy
}

test "any field gets the plain version's finding" (
  others: List<[FewCodes; 3]>,
  usual: [FewCodes; 3],
  copies: u8,
  share: Share,
) {
  cells = others + List.filled(copies % 16, usual)
  picture = cells.map(cell => "{cell[0]}{cell[1]}{cell[2]}").join(" ")
  expect finding(picture, share) == plain_finding(cells, share)
}

test "no cloud makes a field disputed, if it has a sequence without one" (seed: u64, share: Share) {
  var rng = random.new(seed)
  years = 2 + rng.below(5)
  covers = List.filled_by(years, _ => [0, 0, 70, 90][rng.below(4)])

  // Just enough of the 100 cells have one sequence. Clouds only hide those, which is the worst
  // case.
  cells = List.filled_by(100, at => List.filled_by(years, year => {
    if at >= share {
      "{1 + rng.below(3)}"
    } else if rng.below(100) < covers[year] {
      "0"
    } else {
      "2"
    }
  }))

  found = finding(cells.map(cell => cell.join("")).join(" "), share)
  if covers.has(0) {
    expect found is :agreed(_, _)
  } else {
    expect found is :agreed(_, _) | :cloudy
  }
}

test "so does a field that's mostly under clouds" (seed: u64, share: Share) {
  var rng = random.new(seed)
  codes: List<FewCodes> = [0, 0, 0, 0, 0, 0, 1, 2, 3]
  cells = List.filled_by(1 + rng.below(16), _ => [
    codes[rng.below(9)],
    codes[rng.below(9)],
    codes[rng.below(9)],
  ])
  picture = cells.map(cell => "{cell[0]}{cell[1]}{cell[2]}").join(" ")
  expect finding(picture, share) == plain_finding(cells, share)
}

test "the search takes the earliest year first, then the commoner crop, then the lower code" {
  // In each of these the commonest crops won't do, and another choice would leave one more cell.
  // 2 and 3 come before 3 and 2, which give up the earlier year's commonest crop.
  expect finding("100 100 102 123 123 130 132", 51) == :agreed(history_of("1"), 4)

  // 4 and 4 come before 2 and 2, since more cells had 4 in the earlier year.
  expect finding("100 100 100 102 120 122 143 144 144", 51) == :agreed(history_of("1"), 5)

  // 2 and 4 come before 4 and 4, since each crop in the earlier year was on one cell.
  expect finding("100 100 104 104 123 133 140", 51) == :agreed(history_of("1"), 4)
}

test "a clouded field keeps its sequence, whichever year the cloud is in" {
  cloudy_year = each(0..16)
  cells = List.filled_by(6, at => List.filled_by(16, year => {
    if at < 2 { "3" } else if year != cloudy_year { "1" } else if at == 2 { "2" } else { "0" }
  }))

  expect finding(cells.map(codes => codes.join("")).join(" "), 66)
    == :agreed(history_of("1".repeat(16)).without(cloudy_year), 4)
}

// A field of 100 cells. In each year this many of them were seen, each with a crop of its own, and
// no cell was seen twice.
fn scattered(crops_by_year: [Int]) -> Text {
  var cells = List<Text>()
  for year, crops in crops_by_year {
    for crop in 1..=crops { cells.push("{"0".repeat(year)}{crop.to_radix(16, 1)}") }
  }

  cells.grow_to(100, "0")
  cells.join(" ")
}

test "the search has 10,000 tries, and no more" {
  // Every choice fails only in its last year, so this takes 10 + 90 + 900 + 9,000 tries.
  expect finding(scattered([10, 9, 10, 10]), 70) == :disputed
  expect finding(scattered([1, 10, 9, 10, 10]), 70) == :cloudy
}

// Puts three years' codes in these years of the 16, and `other` in all the rest.
fn spread(codes: [Int], years: [Int], other: Int) -> Text {
  List.filled_by(16, year => "{years.find(year).map(at => codes[at]) else other}").join("")
}

test "a field that needs the search gets the plain version's finding, in any of the 16 years" (
  seed: u64,
) {
  var rng = random.new(seed)
  codes: List<FewCodes> = [0, 0, 0, 0, 1, 2, 3]
  var all_years = List.filled_by(16, year => year)
  for _ in 0..50 {
    rng.shuffle(edit all_years)
    (years, share) = (all_years[..3].sorted(), 51 + rng.below(15))

    // The first year is clear, so that the choice shows in the count of an agreed field.
    cells = List.filled_by(8 + rng.below(8), _ => [1, codes[rng.below(7)], codes[rng.below(7)]])
    picture = cells.map(cell => spread(cell.map(code => Int(code)), years, 0)).join(" ")
    expect finding(picture, share) == match plain_finding(cells, share) {
      :agreed(named, agreeing) => {
        :agreed(
          history_of(spread([0, 1, 2].map(year => Int(named.code(year))), years, 0)),
          agreeing,
        )
      }
      else => plain_finding(cells, share)
    }
  }
}
