import random
import ./pictures { runs_of }

// Each part's year, crop and number of cells.
fn parts_of(picture: Str, share: Share = 80, part_share: PartShare = 10) -> List<(Int, Int, Int)> {
  runs = runs_of(picture)
  find_parts(runs, Census(runs), share, part_share)
    .map(patch => (Int(patch.year), Int(patch.crop), patch.place.cells))
}

test "a field is divided just in the years when its parts differ" {
  expect parts_of("123 123 143 / 123 123 143") == [(1, 2, 4), (1, 4, 2)]
}

test "strips of the same crop are separate parts" {
  expect parts_of("1 2 1 / 1 2 1") == [(0, 1, 2), (0, 2, 2), (0, 1, 2)]
}

test "scattered cells, and cells that only meet at corners, aren't parts" {
  expect parts_of("1 2 1 2 / 2 1 2 1") == []
  expect parts_of("1 2") == []
}

test "a cloud isn't a part, and nor does it make two of one crop" {
  expect parts_of("1 1 0 0 / 1 1 0 0") == []
  expect parts_of("1 0 1 / 1 0 1") == []
  expect parts_of("1 0 0 2 / 1 0 0 2") == [(0, 1, 2), (0, 2, 2)]
}

test "the parts have to be large enough, and to cover enough" {
  expect parts_of("1 1 1 1 1 1 2 2 3 4", 80, 20) == [(0, 1, 6), (0, 2, 2)]
  expect parts_of("1 1 1 1 1 1 2 2 3 4", 81, 20) == []
  expect parts_of("1 1 1 1 1 1 2 2 3 4", 51, 21) == []
}

// The plain version spreads each cell's number to its neighbors until nothing changes.
fn plain_patches(cells: [Int], width: Int) -> List<Patch> {
  var labels = List.filled_by(cells.size, at => at), has_changed = true
  while has_changed {
    has_changed = false
    for a in 0..cells.size {
      for b in [a - width, a - 1, a + 1, a + width] {
        is_neighbor = 0 <= b < cells.size and (a / width == b / width or a % width == b % width)
        if is_neighbor and cells[a] == cells[b] and labels[b] < labels[a] {
          (labels[a], has_changed) = (labels[b], true)
        }
      }
    }
  }

  all = List.filled_by(cells.size, at => at)
  all.filter(at => labels[at] == at and cells[at] != outside).map(first => {
    members = all.filter(at => labels[at] == first)
    (rows, columns) = (members.map(at => at / width), members.map(at => at % width).sorted())
    place = Place {
      cells: members.size,
      top: rows[0],
      bottom: rows[rows.size - 1] + 1,
      left: columns[0],
      right: columns[columns.size - 1] + 1,
    }

    Patch { year: 0, crop: u8(cells[first]), place }
  })
}

const outside = 3

test "any field has the plain version's patches" (seed: u64, size: u8) {
  // Mostly one crop, so that patches wind around. A second year cuts the runs at other places.
  var rng = random.new(seed)
  width = 1 + Int(size % 8)
  cells = List.filled_by(width * (1 + size / 32), _ => [0, 1, 1, 1, 1, 2, outside][rng.below(7)])
  words = cells.map(cell => if cell == outside { "." } else { "{cell}{rng.below(2)}" })
  picture = words.chunks(width).map(row => row.join(" ")).join("/")
  expect patches(runs_of(picture), 0) == plain_patches(cells, width)
}
