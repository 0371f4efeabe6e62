import ./pictures { runs_of }

// Each return's crop, its two years, and its number of cells.
fn returns_in(picture: Str, interval: Interval) -> List<(Int, Int, Int, Int)> {
  find_returns(runs_of(picture), [interval; 16])
    .map(((back, found)) => (Int(back.crop), Int(back.before), Int(back.again), found.cells))
}

test "a return after exactly the interval is on time" {
  expect returns_in("1231", 3) == []
  expect returns_in("1231", 4) == [(1, 0, 3, 1)]
  expect returns_in("1111", 1) == []
}

test "a crop is measured from when it was last seen" {
  expect returns_in("111", 3) == [(1, 0, 1, 1), (1, 1, 2, 1)]
}

test "unseen years repeat nothing, but time passes in them" {
  expect returns_in("0000 1000 0102", 99) == []
  expect returns_in("1001", 3) == []
  expect returns_in("101", 3) == [(1, 0, 2, 1)]
}

test "a crop in the next cell isn't a return" { expect returns_in("12 21 / 10 01", 3) == [] }

test "the first and last years can be a return" {
  expect returns_in("f00000000000000f", Int.max_value()) == [(15, 0, 15, 1)]
  expect returns_in("f00000000000000f", 15) == []
}

test "a return's place is the box around its cells" {
  expect find_returns(runs_of("12 12 12 12 / 12 12 11 11 / 12 110 12 12"), [2; 16]) == [
    (
      Return { again: 1, before: 0, crop: 1 },
      Place { cells: 3, top: 1, bottom: 3, left: 1, right: 4 },
    ),
  ]
}

type FewCodes = Int where 0 <= it <= 3
type FewYears = Int where 1 <= it <= 7

test "any field has the plain version's returns" (cells: List<[FewCodes; 6]>, few: [FewYears; 4]) {
  var intervals: Intervals = [1; 16], expected = List<(Return, Int)>()
  for code, interval in few { intervals[code] = interval }
  for again in 0..6 {
    for before in 0..again {
      for crop in 1..4 {
        count = cells.count(cell => {
          cell[again] == crop and cell[..again].find_last_where(code => code == crop) == before
        })

        if count > 0 and again - before < few[crop] {
          expected.push((Return { again, before, crop: u8(crop) }, count))
        }
      }
    }
  }

  runs = runs_of(cells.map(cell => cell.map(code => "{code}").join("")).join(" "))
  expect find_returns(runs, intervals).map(((back, found)) => (back, found.cells)) == expected
}
