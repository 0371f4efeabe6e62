// These tests put a generated study through the code for small fields, and through the plain code.
import csv
import io
import random
import system { FakeDisk }
import ./footprint { Extent }
import ./pictures { ignoring }
import ./roster

with Fs, Disk, FileInfo, FileControl = FakeDisk.new()

const columns = 70
const rows = 12

fn write(name: Str, bytes: [u8]) { Fs.files["s/{name}"] = copy bytes }

// Each map has one crop on the west and perhaps another on the east, with specks and a cloud.
fn any_map(edit rng: random.Rng, noise: Int) -> List<u8> {
  (west, east) = (1 + rng.below(3), 1 + rng.below(3))
  split = if rng.below(3) == 0 { rng.below(columns) } else { columns }
  cloud = if rng.below(3) == 0 { rng.below(2 * rows) } else { 0 }
  cells = List.filled_by(rows * columns, at => {
    crop = if at % columns < split { west } else { east }
    if at / columns < cloud { 0 } else if rng.below(100) < noise { rng.below(4) } else { crop }
  })

  cells.chunks(2).map(pair => u8(16 * pair[0] + pair[1]))
}

fn any_boundary(edit rng: random.Rng) -> Text {
  points = List.filled_by(3 + rng.below(3), _ => "{rng.below(columns + 1)} {rng.below(rows + 1)}")
  "POLYGON (({points.join(", ")}, {points[0]}))"
}

fn write_any_study(edit rng: random.Rng) {
  last_crop = "long".repeat([1, 1, 6, 12][rng.below(4)])
  write("grid.csv", "columns,rows,left,top,cell_size\n{columns},{rows},0,{rows},1\n")
  write("crops.csv", "code,crop\n1,a\n7,\"peas, \"\"dry\"\"\"\n15,{last_crop}\n")

  var legends = "year,code,crop\n"
  noise = [0, 2, 30][rng.below(3)]
  for year in [2001, 2002, 2003 + rng.below(2), 2005 + 11 * rng.below(2)] {
    for code, crop in ["?", "a", "\"peas, \"\"dry\"\"\"", last_crop] {
      legends.add("{year},{code},{crop}\n")
    }

    write("maps/{year}.map", any_map(edit rng, noise))
  }

  write("legends.csv", legends)
  names = ["a", "\"b, \"\"c\"\"\"", "\u{feff}d", "é".repeat(20), "f".repeat(256)]
  write(
    "fields.csv",
    "field,boundary\n" + names.map(n => "{n},\"{any_boundary(edit rng)}\"\n").join(""),
  )
}

fn whole_report(asked: Question, study: Study, max_small_rows: Extent) -> Text {
  pages = roster.read_pages(io.open("s/fields.csv"), study.grid, max_small_rows, 200)
  found = asked.survey(study, pages)
  printer = Printer(study)
  List
    .filled_by(pages.size, at => asked.page_rows(printer, pages[at], at, found).utf8_lossy())
    .join("")
}

test "small fields get the rows that the plain code gives them" (seed: u64) {
  var rng = random.new(seed)
  write_any_study(edit rng)
  study = Study.open("s", none, none)
  (share, part_share) = ([51, 80, 100][rng.below(3)], [1, 10, 30][rng.below(3)])
  var intervals: Intervals = [[2, 3, 99][rng.below(3)]; 16]
  intervals[7] = 1 + rng.below(4)
  asked: Question = match rng.below(3) {
    0 => :sequences(share, part_share)
    1 => :divided(share, part_share)
    else => :returns(intervals, [0, 1, 5][rng.below(3)])
  }

  rules = Rules { share, part_share, intervals: if rng.below(4) == 0 { none } else { intervals } }
  ignored = ignoring(["1", "f", "7f"][rng.below(3)])
  for question in [asked, :plantings(rules), :plantings(Rules { ..rules, ignored })] {
    expect whole_report(question, study, 255) == whole_report(question, study, 0)
  }
}

test "years with no map at either end change no verdict, count, part or return" (seed: u64) {
  var rng = random.new(seed)
  write_any_study(edit rng)
  _ = Fs.files.swap_remove("s/maps/2016.map")
  tight = Study.open("s", none, none)
  before = rng.below(17 - tight.year_count())
  after = rng.below(17 - tight.year_count() - before)
  wide = Study.open("s", 2001 - before, 2000 + tight.year_count() + after)
  (share, small_rows) = ([51, 80][rng.below(2)], each(255, 0))
  for asked in [Question.divided(share, 10), :returns([99; 16], 1)] {
    expect whole_report(asked, wide, small_rows) == whole_report(asked, tight, small_rows)
  }

  ignored = ignoring(each("", "f"))
  plantings = Question.plantings(Rules { share, part_share: 10, intervals: [3; 16], ignored })
  (kept, added) = (List.filled_by(tight.year_count(), n => "{2001 + n}"), ["cloudy", "empty"])
  wide_rows = csv.rows(whole_report(plantings, wide, small_rows), ',')
  expect wide_rows.filter(row => kept.has(row[1]))
    == csv.rows(whole_report(plantings, tight, small_rows), ',')
  expect wide_rows.all(row => kept.has(row[1]) or (added.has(row[2]) and row[3] == "?"))

  sequences = Question.sequences(share, 10)
  expect csv.rows(whole_report(sequences, wide, small_rows), ',')
    == csv.rows(whole_report(sequences, tight, small_rows), ',').map(row => {
      filler: Text = if row[2] == "agreed" { "?" } else { "" }
      row[..4] + List.filled(before, filler) + row[4..] + List.filled(after, filler)
    })
}
