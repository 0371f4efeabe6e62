import random
import ./pictures { any_picture, with_plot }

// Returns how many parts there are.
fn expect_plain_parts(picture: Str, share: Share, part_share: PartShare) -> Int {
  with_plot(picture, field => {
    earlier = Mark { label: 0, cells: 1, top: 0, bottom: 0, left: 0, right: 0 }
    var quick: List<Mark> = [earlier], plain: List<Mark> = [earlier]
    find_parts(field, Tally(field), share, part_share, edit quick)
    add_plain_parts(field, share, part_share, edit plain)
    expect quick == plain
    quick.size - 1
  })
}

test "any field has the plain code's parts" (seed: u64, share: Share, part_share: PartShare) {
  var rng = random.new(seed)
  _ = expect_plain_parts(any_picture(edit rng, 10, 20), share, 1 + part_share % 20)
}

test "so does one whose patches wind around" (seed: u64) {
  var rng = random.new(seed)
  width = [3, 9, 63, 64, 65][rng.below(5)]
  cells = List.filled_by(
    width * (1 + rng.below(8)),
    _ => ["1", "1", "1", "1", "2", "2", "."][rng.below(7)],
  )
  _ = expect_plain_parts(cells.chunks(width).map(row => row.join(" ")).join("/"), 51, 1)
}

test "a patch may turn back up, or run the whole width or height of its frame" {
  expect expect_plain_parts("1 2 2 2 2 / 1 2 1 1 1 / 1 2 1 2 1 / 1 2 2 2 1 / 1 1 1 1 1", 100, 1)
    == 2
  expect expect_plain_parts("{"2 ".repeat(63)} 1 / {"1 ".repeat(64)}", 100, 1) == 2
  expect expect_plain_parts("1 2 /".repeat(255), 100, 50) == 2
}
