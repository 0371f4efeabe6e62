import random
import ./pictures { any_picture, ignoring, runs_of, with_land }

// Each row is its verdict, its crop, its cells and the field's.
fn expect_rows(
  picture: Str,
  expected: Str,
  share: Share = 80,
  part_share: PartShare = 10,
  ignored: Str = "",
  years: Size = 1,
) {
  rules = Rules { share, part_share, ignored: ignoring(ignored) }
  with_land(picture, land => {
    rows = find_plantings(land, land.census(), years, rules)
    shown = rows.map(row => "{row.verdict.word} {row.crop} {row.cells}/{row.field_cells}")
    expect shown.join(", ") == expected
  })
}

test "a crop with the share is whole, and any other planting is a patch" {
  expect_rows("2 2 2 2 1", "whole 2 4/5")
  expect_rows("2 2 2 2 1", "mixed 2 4/5", 81)
  expect_rows("1 1 f f f f f f f f", "whole 15 8/10, patch 1 2/10")
  expect_rows("1 1 f f f f f f f f", "whole 15 8/10", 80, 21)
}

test "a crop with the share needs no patch" {
  expect_rows("7", "whole 7 1/1")
  expect_rows("1 2 1 2 1", "whole 1 3/5", 60)
}

test "a planting has one row, which counts its specks too" {
  expect_rows("2 2 1 1 2 2 1 / 2 2 1 1 2 2 3", "divided 2 8/14, divided 1 5/14")
  expect_rows("3 3 2 2 1 1 / 3 3 2 2 1 4", "divided 2 4/12, divided 3 4/12, divided 1 3/12")
}

test "a year with no planting has one row" {
  expect_rows("", "empty 0 0/0")
  expect_rows("0 0 / 0 0", "cloudy 0 0/4")
  expect_rows("1 2 1 2 / 2 1 2 1", "mixed 0 0/8")
}

test "a year that clouds may keep from being whole is cloudy, even if it has parts" {
  expect_rows("1 1 0 0 0 0 0 0 2 2", "cloudy 1 2/10, cloudy 2 2/10")
  expect_rows("1 1 0 0 0 0 0 0 2 2", "divided 1 2/10, divided 2 2/10", 81)
  expect_rows("1 1 0 1 1 2 3 2", "mixed 1 4/8", 66)
}

test "an ignored cell is left out for that year alone" {
  expect_rows(
    "1f1 1f1 1e1 f21 f21",
    "whole 1 3/3, whole 2 2/2, whole 1 5/5",
    ignored: "ef",
    years: 3,
  )
}

test "the share and the parts are of the cells that are left" {
  expect_rows("1 1 1 1 2 f f f f f", "whole 1 4/5", ignored: "ef")
  expect_rows("1 1 1 2 f f f f f f", "mixed 1 3/4", ignored: "ef")
  expect_rows("1 1 1 2 2 f f f f f", "divided 1 3/5, divided 2 2/5", part_share: 40, ignored: "ef")
  expect_rows("1 1 1 2 2 f f f f f", "mixed 1 3/5", part_share: 41, ignored: "ef")
  expect_rows("f f 1 e e", "whole 1 1/1", ignored: "ef")
}

test "an ignored cell is in no patch, and joins none" {
  expect_rows("1 f 1 f 2 f 2", "mixed 0 0/4", ignored: "ef")
  expect_rows("1 1 1 f f f 2 3 2", "mixed 1 3/6", ignored: "ef")
}

test "a year with no cells left is empty, and a cloud is never left out" {
  expect_rows("f e / f f", "empty 0 0/0", ignored: "ef")
  expect_rows("f e / f 0", "cloudy 0 0/1", ignored: "ef")
  expect_rows("f f f f f f 0 1 1 2 2", "divided 1 2/5, divided 2 2/5", ignored: "ef")
  with_land("1 0", land => {
    rules = Rules { share: 80, part_share: 10, ignored: ignoring("123456789abcdef") }
    expect find_plantings(land, land.census(), 1, rules).map(row => row.verdict) == [:cloudy]
  })
}

test "a year in which too little of the boundary was seen has no planting" {
  expect_rows("1 1 1 1 0 f f f f f", "whole 1 4/5", part_share: 40, ignored: "ef")
  expect_rows("1 1 1 1 0 f f f f f", "cloudy 0 0/5", part_share: 41, ignored: "ef")
  expect_rows("1 1 2 2 0 f f f f f", "divided 1 2/5, divided 2 2/5", part_share: 40, ignored: "ef")
  expect_rows("1 1 2 2 0 f f f f f", "mixed 0 0/5", part_share: 50, ignored: "ef")
  expect_rows("1 1 1 0 f f f f f f", "empty 0 0/4", part_share: 41, ignored: "ef")
}

test "a year that's neither whole nor cloudy is divided just when `divided` finds its parts" (
  seed: u64,
  share: Share,
  part_share: PartShare,
) {
  var rng = random.new(seed)
  picture = any_picture(edit rng, 8, 16)
  runs = runs_of(picture)
  parts = division.find_parts(runs, Census(runs), share, part_share)
  with_land(picture, land => {
    for row in find_plantings(land, land.census(), max_years, Rules { share, part_share }) {
      if row.verdict is :divided | :mixed {
        expect (row.verdict == :divided) == parts.any(part => part.year == row.year)
      }

      expect row.crop != unseen or not parts.any(part => part.year == row.year)
    }
  })
}

// A slow version, from the words in README.md. It shares no code with the real one.
type Model {
  cells: Map<(Int, Int), List<Int>>,
  boundary_cells: Int,
  years: Int,
  share: Int,
  part_share: Int,
  ignored: List<Int>,
}

fn Model.new(picture: Str, years: Int, rules: Rules) -> Model {
  var cells = Map<(Int, Int), List<Int>>()
  for row, line in picture.split('/').list() {
    for column, word in line.words().list() {
      if word != "." {
        cells[(row, column)] = word.bytes.map(digit => Int(digit.to_digit(16) else 0))
      }
    }
  }

  ignored = List.filled_by(16, code => code).filter(code => rules.ignored[code])
  (share, part_share) = (rules.share, rules.part_share)
  Model { boundary_cells: cells.size, cells, years, share, part_share, ignored }
}

// The field as it is in one year, without the cells that were seen with an ignored name.
fn Model.in_year(self, year: Int) -> Model {
  var left = copy self
  left.cells.retain((_, codes) => not @ignored.has(code_in(codes, year)))
  left
}

fn code_in(codes: [Int], year: Int) -> Int { codes.get(year) else 0 }

fn Model.count(self, year: Int, code: Int) -> Int {
  @cells.count((_, codes) => code_in(codes, year) == code)
}

fn Model.has(self, cells: Int, percent: Int) -> Bool { cells * 100 >= @cells.size * percent }

// The crop and the size of each patch that's large enough to be a part.
fn Model.large_patches(self, year: Int) -> List<(Int, Int)> {
  var found = List<(Int, Int)>(), visited = Set<(Int, Int)>()
  for start, codes in @cells {
    crop = code_in(codes, year)
    if crop == 0 or not visited.add(start) { continue }
    var waiting: List<(Int, Int)> = [start], size = 0
    while waiting.pop() is some((row, column)) {
      size += 1
      for near in [(row - 1, column), (row + 1, column), (row, column - 1), (row, column + 1)] {
        if @cells.get(near) is some(theirs)
            and code_in(theirs, year) == crop
            and visited.add(near) {
          waiting.push(near)
        }
      }
    }

    if size > 1 and @has(size, @part_share) { found.push((crop, size)) }
  }

  found
}

fn Model.plantings(self, year: Int) -> List<Row> {
  field_cells = @cells.size
  if field_cells == 0 or 100 * field_cells < @part_share * @boundary_cells {
    return [Row { year, verdict: :empty, crop: 0, cells: 0, field_cells }]
  }

  (counts, patches) = (List.filled_by(16, code => @count(year, code)), @large_patches(year))
  all = List.filled_by(15, at => at + 1)
  if 100 * counts[1..].sum() < @part_share * @boundary_cells {
    is_cloudy = all.any(crop => @has(counts[crop] + counts[0], @share))
    return [
      Row {
        year,
        verdict: if is_cloudy { :cloudy } else { :mixed },
        crop: 0,
        cells: 0,
        field_cells,
      },
    ]
  }

  is_divided = Set.of(patches.map(patch => patch.0)).size > 1
    and 100 * patches.sum(patch => patch.1) >= @share * (@cells.size - counts[0])
  verdict: Verdict = if all.any(crop => @has(counts[crop], @share)) {
    :patch
  } else if all.any(crop => @has(counts[crop] + counts[0], @share)) {
    :cloudy
  } else if is_divided {
    :divided
  } else {
    :mixed
  }

  rows = all
    .filter(crop => @has(counts[crop], @share) or patches.any(patch => patch.0 == crop))
    .sorted_by(crop => -counts[crop])
    .map(crop => Row {
      year,
      verdict: if @has(counts[crop], @share) { :whole } else { verdict },
      crop: u8(crop),
      cells: counts[crop],
      field_cells,
    })

  if rows.is_empty() { [Row { year, verdict, crop: 0, cells: 0, field_cells }] } else { rows }
}

fn Model.too_soon(self, rows: [Row], year: Int, crop: Int, interval: Int) -> TooSoon {
  compared = List.filled_by(interval - 1, n => year - 1 - n)
  repeats = compared.filter(before => {
    both =
      @cells.count((_, codes) => code_in(codes, before) == crop and code_in(codes, year) == crop)
    rows.any(row => row.year == before and row.crop == crop) and @has(both, @part_share)
  })

  if repeats.max() is some(last) {
    return :yes(last, @cells.count((_, codes) => {
      code_in(codes, year) == crop and repeats.any(before => code_in(codes, before) == crop)
    }))
  }

  var counted = 0, other_clouds = 0
  for _, codes in @cells {
    if [0, crop].has(code_in(codes, year))
        and compared.any(before => [0, crop].has(code_in(codes, before))) {
      counted += 1
    } else if code_in(codes, year) == 0 {
      other_clouds += 1
    }
  }

  is_cleared = not @has(counted, @part_share)
    and 2 * counted <= @count(year, crop)
    and (@ignored.is_empty() or 100 * counted < @part_share * (@cells.size - other_clouds))
  if is_cleared { :no } else { :unknown }
}

fn Model.rows(self, intervals: Intervals?) -> List<Row> {
  var rows = List<Row>()
  for year in 0..@years {
    left = @in_year(year)
    for row in left.plantings(year) {
      too_soon: TooSoon? = if intervals is some(by_crop) and row.crop != 0 {
        left.too_soon(rows, year, row.crop, by_crop[row.crop])
      } else {
        none
      }

      rows.push(Row { ..row, too_soon })
    }
  }

  rows
}

fn any_rules(edit rng: random.Rng) -> Rules {
  var intervals: Intervals = [[2, 2, 3, 4, 18][rng.below(5)]; 16]
  intervals[2] = 1 + rng.below(4)
  Rules {
    share: [51, 60, 80, 100][rng.below(4)],
    part_share: [1, 10, 20, 25, 50][rng.below(5)],
    intervals,
  }
}

fn with_any_ignored(edit rng: random.Rng, rules: Rules) -> Rules {
  Rules { ..rules, ignored: ignoring(["f", "2", "1", "8f", "12f", "7"][rng.below(6)]) }
}

// A few cells with few crops, so that counts often tie or land just on a share.
fn any_scatter(edit rng: random.Rng, codes: Str) -> Text {
  (columns, years) = (1 + rng.below(5), [2, 4, 6, 16][rng.below(4)])
  cells = List.filled_by(columns * (1 + rng.below(4)), _ => {
    List.filled_by(years, _ => "{Char(codes[rng.below(codes.size)])}").join("")
  })

  cells.chunks(columns).map(row => row.join(" ")).join("/")
}

fn any_field(edit rng: random.Rng) -> Text {
  match rng.below(5) {
    0 | 1 => any_picture(edit rng, 6, 10)
    2 | 3 => any_scatter(edit rng, "0111122f")
    else => any_scatter(edit rng, "0112ffff")  // Little is left of this one, if f is ignored.
  }
}

test "any field has the slow version's rows" (seed: u64) {
  var rng = random.new(seed)
  (picture, rules, years) = (any_field(edit rng), any_rules(edit rng), [1, 6, 16][rng.below(3)])
  for asked in [rules, with_any_ignored(edit rng, rules)] {
    expected = Model(picture, years, asked).rows(rules.intervals)
    with_land(picture, land => {
      expect judge_field(land, land.census(), years, asked) == expected
    })
  }
}

fn rows_of(picture: Str, rules: Rules) -> List<Row> {
  pictures.with_plot(picture, field => {
    land = Land.small(field)
    judge_field(land, land.census(), max_years, rules)
  })
}

test "no never stands beside a planting if most of its cells had its crop too recently" (
  seed: u64,
) {
  var rng = random.new(seed)
  (picture, usual) = (any_field(edit rng), any_rules(edit rng))
  rules = each(usual, with_any_ignored(edit rng, usual))
  cells = Model(picture, max_years, rules).cells.values()
  for row in rows_of(picture, rules) {
    (some(:no), some(intervals)) = (row.too_soon, rules.intervals) else continue
    recent = List.filled_by(intervals[row.crop] - 1, n => row.year - 1 - n)
    repeated = cells.count(codes => {
      code_in(codes, row.year) == row.crop and recent.any(year => code_in(codes, year) == row.crop)
    })

    expect 2 * repeated <= row.cells
  }
}

// Puts one of these crops on each unseen cell, and adds `earlier` years before the first.
fn lift_clouds(picture: Str, earlier: Int, hidden: Str, edit rng: random.Rng) -> Text {
  picture.split('/')
    .map(line => {
      line.words()
        .map(word => {
          if word == "." { return "." }
          digits = "{"0".repeat(earlier)}{word}".pad_end(max_years, '0')
          digits.bytes[..max_years]
            .map(digit => {
              if digit == '0' { hidden[rng.below(hidden.size)] } else { digit }
            })
            .utf8_lossy()
        })
        .join(" ")
    })
    .join("/")
}

test "whatever the clouds hid, a planting, a yes and a no stand, and a broken year isn't whole" (
  seed: u64,
) {
  var rng = random.new(seed)
  (picture, usual, earlier) = (any_field(edit rng), any_rules(edit rng), rng.below(3))
  rules = each(usual, with_any_ignored(edit rng, usual))
  clouded = rows_of(picture, rules).filter(row => row.year + earlier < max_years)
  for hidden in ["1", "2", "8", "f", "12", "1f", "123456789abcdef"] {
    clear = rows_of(lift_clouds(picture, earlier, hidden, edit rng), rules)
    for row in clouded {
      in_year = clear.filter(other => other.year == row.year + earlier)
      if row.verdict is :divided | :mixed { expect in_year.all(other => other.verdict != :whole) }
      if row.crop == unseen { continue }

      [lifted] = in_year.filter(other => other.crop == row.crop) else panic("a planting was lost")
      if row.verdict == :whole { expect lifted.verdict == :whole }
      if row.too_soon is some(:no) { expect lifted.too_soon is some(:no) }
      if row.too_soon is some(:yes(_, _)) { expect lifted.too_soon is some(:yes(_, _)) }
    }
  }
}

// The answer for crop 1 in the second year, if it's a planting.
fn second_answer(picture: Str, rules: Rules) -> TooSoon? {
  (try rows_of(picture, rules).first_where(row => row.year == 1 and row.crop == 1)).too_soon
}

// Every way to put 1, 2 or f on the unseen cells.
fn fillings(picture: Str) -> List<Text> {
  (before, some(after)) = picture.cut('0') else return [picture]
  fillings(after).flat_map(rest => ["1", "2", "f"].map(code => "{before}{code}{rest}"))
}

// However they're filled in, the cells that repeat also have to be no more than half of those that
// were seen with the crop.
test "a no is given just when every way of filling in the clouds gives one" (seed: u64) {
  var rng = random.new(seed)
  pairs = ["11", "12", "1f", "10", "21", "21", "22", "2f", "20", "20", "f1", "f0", "01", "00"]
  picture = "21 21 21 {List.filled_by(rng.below(4), _ => pairs[rng.below(pairs.size)]).join(" ")}"
  part_share = [17, 20, 25, 26, 34, 50][rng.below(6)]
  rules = Rules { share: 80, part_share, intervals: [2; 16], ignored: ignoring(each("", "f")) }
  seen = picture.words().filter(cell => cell.ends_with("1")).size
  expect (second_answer(picture, rules) == :no) == fillings(picture).all(filled => {
    second_answer(filled, rules) == :no and 2 * filled.count("11") <= seen
  })
}
