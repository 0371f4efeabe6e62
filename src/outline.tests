import random
import ./field

const padding = "\"\n................................"

// The coordinates, if the whole boundary was read.
fn quickly(edit reader: Outline, boundary: Str) -> List<Int>? {
  end = try reader.read("\"{boundary}{padding}", 1)
  if end == boundary.size + 1 { reader.placed[..reader.count].map(at => Int(at)) } else { none }
}

fn plainly(boundary: Str, layout: Grid) -> List<Int>? {
  polygons = field.parse_boundary(boundary, layout) catch _ { return none }
  polygons.flatten().flatten().flat_map(point => [Int(point.x), Int(point.y)])
}

fn any_digits(edit rng: random.Rng, count: Int) -> Text {
  List.filled_by(count, _ => "{rng.below(10)}").join("")
}

// Usually has the same number of digits each time.
fn any_number(edit rng: random.Rng, whole: Int, places: Int) -> Text {
  fraction = any_digits(edit rng, if rng.below(4) == 0 { rng.below(8) } else { places })
  sign = if rng.below(8) == 0 { "-" } else { "" }
  sign + any_digits(edit rng, whole) + if fraction.is_empty() { "" } else { ".{fraction}" }
}

fn any_boundary(edit rng: random.Rng, whole: Int) -> Text {
  places = rng.below(8)
  points = List.filled_by(3 + rng.below(9), _ => {
    "{any_number(edit rng, whole, places)} {any_number(edit rng, min(whole, 4), places)}"
  })

  ring = (points + points.first_items(1)).join([",", ", "][rng.below(2)])
  ["POLYGON (({ring}))", "POLYGON(({ring}))", "MULTIPOLYGON ((({ring})))"][rng.below(3)]
}

// Holds every number with this many digits before its point.
fn grid_for(whole: Int, cells: Int) -> Grid {
  reach = F64(10.pow(whole))
  Grid {
    columns: cells,
    rows: cells,
    left: -reach,
    top: reach,
    cell_size: 2.0 * reach / F64(cells),
  }
}

test "any usual boundary has the plain version's points" (seed: u64) {
  var rng = random.new(seed)
  whole = 1 + rng.below(8)
  layout = grid_for(whole, [7, 1000, 999_999][rng.below(3)])
  var reader = Outline(layout)
  for _ in 0..3 {
    boundary = any_boundary(edit rng, whole)
    expect quickly(edit reader, boundary) is some(found) and found == plainly(boundary, layout)
  }
}

test "a damaged boundary is left alone, or has the plain version's points" (seed: u64) {
  var rng = random.new(seed)
  whole = 1 + rng.below(8)
  layout = grid_for(whole, 1000)
  var reader = Outline(layout)
  boundary = any_boundary(edit rng, whole)
  for _ in 0..20 {
    at = rng.below(boundary.size)
    inserted = ["", "9", "-", ".", " ", ",", ")", "(", "e1", "+", ":", "/"][rng.below(12)]
    damaged = "{boundary[..at]}{inserted}{boundary[at + rng.below(2)..]}"
    if quickly(edit reader, damaged) is some(found) { expect found == plainly(damaged, layout) }
  }
}

test "ties and the map's edges are the plain version's" {
  // A unit of the boundary is a 1,024th of a cell.
  layout = Grid { columns: 2, rows: 3, left: 0.0, top: 0.0, cell_size: 1024.0 }
  point = each(
    "0.5 -0.5",
    "1.5 -2.5",
    "-0.5 0.5",
    "-0 0",
    "-511.4999999 511.4999999",
    "-511.5 0",
    "0 511.5",
    "2559.4 -3583.4",
    "2559.5 0",
    "0 -3583.5",
  )

  var reader = Outline(layout)
  boundary = "POLYGON ((0 0, 9 0, {point}, 0 0))"
  expect quickly(edit reader, boundary) == plainly(boundary, layout)
}

test "a ring of too few points or too many, or with too many digits, is left alone" {
  var reader = Outline(grid_for(8, 1000))
  expect quickly(edit reader, "POLYGON (({"1 1,".repeat(511)}1 1))") is not none
  start = each(
    "1 1,".repeat(512),
    "1 1,1 1,",
    "1 1,1 1,1.00000000 1,",
    "1 1,1 1,000000001 1,",
    "1 1,1 1,10000000.0000000 10000000.000000,",
  )

  expect quickly(edit reader, "POLYGON (({start}1 1))") is none
}
