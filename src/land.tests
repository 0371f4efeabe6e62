import random
import ./pictures { any_picture, with_land }

test "a crop's large patches are added up, and its specks and the clouds aren't" {
  with_land("1 1 2 2 1 1 / 0 0 3 2 4 1 / 0 0 1 3 2 4", land => {
    counted = land.census()
    expect land.cells_in_large_patches(counted, 0, 18, 1)[..5] == [0, 5, 3, 0, 0]
    expect land.cells_in_large_patches(counted, 0, 18, 12)[..5] == [0, 3, 3, 0, 0]
    expect land.cells_in_large_patches(counted, 0, 18, 17) == [0; 16]
  })
}

test "a patch is measured against the size that's given, and a lone cell is never large" {
  with_land("1 1 2 2 2 3 0 0 0 0 0 0", land => {
    counted = land.census()
    expect land.cells_in_large_patches(counted, 0, 9, 25)[..4] == [0, 0, 3, 0]
    expect land.cells_in_large_patches(counted, 0, each(8, 1, 0), 25)[..4] == [0, 2, 3, 0]
  })
}

// Everything that a rule can ask about one year.
fn measures(land: Land, year: Year, part_share: PartShare) -> (Int, List<Int>, [Int; 16]) {
  counted = land.census()
  counts = List.filled_by(16, code => counted.cells_with(year, u8(code)))
  expect counts == List.filled_by(16, code => land.count(cell => cell.code(year) == code))
  (counted.cells, counts, land.cells_in_large_patches(counted, year, counted.cells, part_share))
}

test "any field measures the same, small or large" (seed: u64, part_share: PartShare) {
  var rng = random.new(seed)
  picture = if rng.below(4) == 0 {
    any_picture(edit rng, 3, 90)
  } else {
    any_picture(edit rng, 9, 20)
  }

  runs = pictures.runs_of(picture)
  pictures.with_plot(picture, field => {
    for year in [0, 1, 2, 15] {
      expect measures(:small(field), year, part_share) == measures(:large(runs), year, part_share)
    }
  })
}
