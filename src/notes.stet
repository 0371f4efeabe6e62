// What was found in a small field, packed into a few bytes. Nothing is printed until every field
// has been judged, and a report's text can be ten times as large as its notes.
import ./footprint { Frame }
import ./history { Code, History, Year }
import ./place { Place }
import ./planting { Row }

pub table Verdict | word: Str {
  agreed          | "agreed"
  divided         | "divided"
  mixed           | "mixed"
  cloudy          | "cloudy"
  empty           | "empty"
}

// A row of the sequences report. Only an agreed field has the last two.
pub data Summary { verdict: Verdict, cells: u16, agreeing: u16 = 0, sequence: History = History(0) }

pub fn add_summary(edit notes: List<u8>, summary: Summary) {
  notes.push(u8(Int(summary.verdict)))
  notes.put_le16(summary.cells)
  if summary.verdict == :agreed {
    notes.put_le16(summary.agreeing)
    notes.put_le64(u64(summary.sequence))
  }
}

pub fn read_summary(note: [u8]) -> Summary {
  (verdict, cells) = (Verdict.all[note[0]], note.load_le16(1))
  if verdict != :agreed { return Summary { verdict, cells } }
  Summary { verdict, cells, agreeing: note.load_le16(3), sequence: History(note.load_le64(5)) }
}

// Says what a place is: a crop, the year in which it was there, and the year in which it had last
// been there. A part has the same year twice. Returns are reported in their labels' order.
pub type Label = Int where 0 <= it < labels

pub const labels = 4096

// A label is three hex digits: its year, its earlier year and its crop. Claims use these names.
pub spec fn year_of(label: Int) -> Int { label / 256 }
pub spec fn earlier_year_of(label: Int) -> Int { label / 16 % 16 }
pub spec fn crop_of(label: Int) -> Int { label % 16 }

pub spec fn label_with(year: Int, before: Int, crop: Int) -> Int { 256 * year + 16 * before + crop }
pub spec fn part_label(year: Int, crop: Int) -> Int { label_with(year, year, crop) }

pub fn label_of(year: Year, before: Year, crop: Code) -> Label {
  claim result == label_with(year, before, crop)
  claim year_of(result) == year and earlier_year_of(result) == before and crop_of(result) == crop

  year << 8 | before << 4 | crop
}

// A place in a small field. Its rows and columns count from the frame's corner, and are inclusive.
pub data Mark { label: u16, cells: u16, top: u8, bottom: u8, left: u8, right: u8 }

pub fn Mark.new(label: Label, found: Place, frame: Frame) -> Mark {
  Mark {
    label: u16(label),
    cells: u16(found.cells),
    top: u8(found.top - frame.top),
    bottom: u8(found.bottom - 1 - frame.top),
    left: u8(found.left - frame.left),
    right: u8(found.right - 1 - frame.left),
  }
}

// A mark's numbers get just the bits that its frame needs. From the lowest, it has whether it's a
// lone cell, its label, its top and its left. Unless it's a lone cell, it goes on with its bottom,
// its right and one less than its cells. In a field of 26 by 26, that's three bytes or six.
data Packing { row_bits: Bits, column_bits: Bits }

type Bits = Int where 0 <= it <= 8

fn Packing.new(frame: Frame) -> Packing {
  Packing {
    row_bits: (max(frame.rows, 1) - 1).bit_width(),
    column_bits: (max(frame.columns, 1) - 1).bit_width(),
  }
}

fn Packing.corner_bits(self) -> Int { @row_bits + @column_bits }

fn Packing.bytes(self, is_lone: Bool) -> Size {
  (13 + 7 + @corner_bits() * (3 - 2 * Int(is_lone))) / 8
}

// The most bytes that a field's note can have.
pub const max_note_bytes = 2 + 8 * labels + 8

pub simd fn add_marks(edit notes: List<u8>, marks: [Mark], frame: Frame) {
  packing = Packing(frame)
  notes.put_le16(u16(marks.size))
  var at = notes.size
  notes.grow_by(8 * marks.size, 0)
  for mark in marks {
    first = u64(mark.top) | u64(mark.left) << packing.row_bits
    last = u64(mark.bottom) | u64(mark.right) << packing.row_bits
    bits = packing.corner_bits()
    numbers = first | (last | u64(mark.cells - 1) << bits) << bits
    notes.store_le64(at, u64(Int(mark.cells == 1)) | u64(mark.label) << 1 | numbers << 13)
    at += packing.bytes(mark.cells == 1)
  }

  notes.truncate(at)
}

// A note of marks or of plantings starts with how many rows it gives.
pub fn row_count(note: [u8]) -> Size { note.load_le16(0) }

// This reads up to eight bytes past the note's end.
pub inline fn each_mark(note: [u8], frame: Frame, handle: fn(Mark)) {
  packing = Packing(frame)
  bits = packing.corner_bits()
  (row_mask, corner_mask) = ((u64(1) << packing.row_bits) - 1, (u64(1) << bits) - 1)
  (lone_bytes, other_bytes) = (packing.bytes(true), packing.bytes(false))
  var at: Size = 2
  for _ in 0..row_count(note) {
    word = note.load_le64(at)
    rest = (word >> (13 + bits)) & ((word & 1) -% 1)  // Nothing, for a lone cell.
    first = (word >> 13) & corner_mask
    last = (rest | (first & (0 -% (word & 1)))) & corner_mask
    at += other_bytes - Int(word & 1) * (other_bytes - lone_bytes)
    handle(Mark {
      label: u16((word >> 1) % labels),
      cells: u16((rest >> bits) & corner_mask) + 1,
      top: u8(first & row_mask),
      bottom: u8(last & row_mask),
      left: u8(first >> packing.row_bits),
      right: u8(last >> packing.row_bits),
    })
  }
}

// A planting's row starts with its year and its crop in one byte, and its verdict and one of these
// tags in the next. Then come its cells, the field's cells if they aren't as in the row before, and
// for a `yes`, the last year and the repeated cells.
const not_judged = 0
const no_tag = 1
const unknown_tag = 2
const yes_tag = 3

// This is added to the tag of a row that has the field's cells.
const resized_flag = 4

pub fn add_plantings(edit notes: List<u8>, rows: [Row]) {
  notes.put_le16(u16(rows.size))
  var field_cells: Size = 0
  for row in rows {
    tag = match row.too_soon {
      none => not_judged
      some(:no) => no_tag
      some(:unknown) => unknown_tag
      some(:yes(_, _)) => yes_tag
    }

    is_resized = row.field_cells != field_cells
    field_cells = row.field_cells
    notes.push(u8(16 * row.year + row.crop))
    notes.push(u8(16 * Int(row.verdict) + resized_flag * Int(is_resized) + tag))
    notes.put_le16(u16(row.cells))
    if is_resized { notes.put_le16(u16(field_cells)) }
    if row.too_soon is some(:yes(last_planted, repeated)) {
      notes.push(u8(last_planted))
      notes.put_le16(u16(repeated))
    }
  }
}

pub inline fn each_planting(note: [u8], handle: fn(Row)) {
  var at: Size = 2, field_cells: Size = 0
  for _ in 0..row_count(note) {
    (planted, judged, cells) = (note[at], Int(note[at + 1]), note.load_le16(at + 2))
    at += 4
    if (judged & resized_flag) != 0 {
      field_cells = note.load_le16(at)
      at += 2
    }

    tag = judged % resized_flag
    row = Row {
      year: planted / 16,
      crop: planted % 16,
      verdict: planting.Verdict.all[judged / 16],
      cells,
      field_cells,
      too_soon: match tag {
        notes.not_judged => none
        notes.no_tag => :no
        notes.unknown_tag => :unknown
        else => :yes(note[at], note.load_le16(at + 1))
      },
    }

    if tag == yes_tag { at += 3 }
    handle(row)
  }
}
