import random
import ./census { Census }
import ./footprint
import ./pictures { any_picture, runs_of, with_plot }

fn expect_plain_finding(picture: Str, share: Share) {
  runs = runs_of(picture)
  counted = Census(runs)
  with_plot(picture, field => {
    quick = Tally(field)
    expect quick.usual == counted.commonest()
    for year in 0..max_years { expect quick.seen[year] == counted.seen(year) }
    expect find_sequence(field, quick, share) == sequence.find_sequence(runs, counted, share)
  })
}

test "any field gets the plain code's finding" (seed: u64, share: Share) {
  var rng = random.new(seed)
  expect_plain_finding(any_picture(edit rng, 12, 24), each(51, share))
}

test "so does one that's mostly under clouds" (seed: u64, share: Share) {
  var rng = random.new(seed)
  years = 1 + rng.below(5)
  cells = List.filled_by(1 + rng.below(20), _ => {
    List.filled_by(years, _ => "{max(rng.below(9) - 5, 0)}").join("")
  })

  expect_plain_finding(cells.join(" "), each(51, 66, share))
}

test "so do ties, clouds and a field with no cells" {
  picture = each(
    "",
    "00 00",
    "12 21",
    "21 21 12 12",
    "1 1 1 0 2",
    "023 103 123 123 123",
    "12 12 13 13 10 10",
    "{"0 ".repeat(40)} 2 1",
    "211 121 112 111 111",
  )

  expect_plain_finding(picture, each(51, 80, 100))
}

test "the counts don't overflow in the largest field" {
  size = 255 * 255
  cells = List.filled(size, History(u64.max_value())) + List.filled(block_cells, never_seen)
  strips = List.filled_by(2 * 255, at => u8(255 * (at % 2)))
  whole = footprint.Footprint.of(footprint.Frame { rows: 255, columns: 255 }, strips)
  field = Plot(whole else panic("the strips fit"), cells)
  counted = compare(field, History(flags.every_year))
  expect counted.seen == [65_025; 16] and counted.different == [65_025; 16]
  expect count_crops(field, 15)[15] == 65_025
}
