import random
import ./replanting { TooSoon }

fn any_mark(edit rng: random.Rng, frame: Frame) -> Mark {
  (top, left) = (rng.below(frame.rows), rng.below(frame.columns))
  (rows, columns) = (1 + rng.below(frame.rows - top), 1 + rng.below(frame.columns - left))
  cells = if rows * columns == 1 { 1 } else { [2, rows * columns][rng.below(2)] }
  found = Place { cells, top, bottom: top + rows, left, right: left + columns }
  Mark(rng.below(labels), found, frame)
}

test "any marks are kept exactly" (seed: u64) {
  var rng = random.new(seed)
  sides: [u8; 8] = [1, 2, 3, 26, 32, 33, 129, 255]
  frame = Frame { rows: sides[rng.below(8)], columns: sides[rng.below(8)] }
  marks = List.filled_by(rng.below(9), _ => any_mark(edit rng, frame))
  var note = List<u8>(), found = List<Mark>()
  add_marks(edit note, marks, frame)
  each_mark(note + List.filled(8, u8(0xff)), frame, mark => found.push(mark))
  expect found == marks
}

test "the largest mark is kept" {
  frame = Frame { rows: 255, columns: 255 }
  largest =
    Mark(labels - 1, Place { cells: 65_025, top: 0, bottom: 255, left: 0, right: 255 }, frame)
  var note = List<u8>(), found = List<Mark>()
  add_marks(edit note, [largest], frame)
  each_mark(note, frame, mark => found.push(mark))
  expect found == [largest]
}

fn any_row(edit rng: random.Rng) -> Row {
  counts = [0, 1, 300, 65_025]
  answers: List<TooSoon?> = [none, :no, :unknown, :yes(rng.below(16), counts[rng.below(4)])]
  Row {
    year: rng.below(16),
    verdict: planting.Verdict.all[rng.below(planting.Verdict.all.size)],
    crop: u8(rng.below(16)),
    cells: counts[rng.below(4)],
    field_cells: counts[rng.below(4)],
    too_soon: answers[rng.below(4)],
  }
}

test "any plantings are kept exactly, however the field's size changes" (seed: u64) {
  var rng = random.new(seed)
  rows = List.filled_by(rng.below(9), _ => any_row(edit rng))
  var note = List<u8>(), found = List<Row>()
  add_plantings(edit note, rows)
  each_planting(note, row => found.push(row))
  expect found == rows
}
