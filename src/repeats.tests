import random
import ./pictures { any_picture, with_plot }

// Returns how many returns there are.
fn expect_plain_returns(edit finder: Finder, picture: Str, intervals: Intervals) -> Int {
  with_plot(picture, field => {
    var quick = List<Mark>()
    finder.find_returns(field, edit quick)
    plain = rotation.find_returns(field.runs(), intervals).filter_map(((back, found)) => {
      label = notes.label_of(back.again, back.before, back.crop)
      if found.cells >= finder.min_cells { Mark(label, found, field.footprint.frame) } else { none }
    })

    expect quick == plain
    quick.size
  })
}

test "any fields have the plain code's returns, one after another" (seed: u64) {
  var rng = random.new(seed)
  var intervals: Intervals = [[1, 2, 3, 3, 4, 16][rng.below(6)]; 16]
  intervals[[1, 2, 15][rng.below(3)]] = 1 + rng.below(4)
  var finder = Finder(intervals, [0, 1, 3, 30][rng.below(4)])
  _ = expect_plain_returns(edit finder, any_picture(edit rng, 12, 16), intervals)
  _ = expect_plain_returns(edit finder, any_picture(edit rng, 3, 70), intervals)
}

test "so do the longest gap, the widest and tallest fields, and one with no cells" {
  intervals: Intervals = [Int.max_value(); 16]
  (picture, count) = each(
    ("f00000000000000f", 1),
    ("ffffffffffffffff 1111111111111111 2222222222222222", 45),
    ("22 {"11 ".repeat(253)} 22 / {". ".repeat(254)} 11", 2),
    ("22 / {"11 /".repeat(253)} 22", 2),
    ("0000 1000 0102", 0),
    ("", 0),
  )

  var finder = Finder(intervals, 1)
  expect expect_plain_returns(edit finder, picture, intervals) == count
}
