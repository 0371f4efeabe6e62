// Turns small fields' notes into the rows that report.stet would give them.
import ./footprint { Frame, max_extent }
import ./history { max_years, unseen }
import ./notes { Summary }
import ./planting { Rules }
import ./replanting { TooSoon }
import ./report
import ./study { Study }

// A piece of text that many rows use. A short one is copied as one vector, whatever its size.
const short_bytes = 32

data Short { bytes: [u8; short_bytes], size: ShortSize }

type ShortSize = Int where 0 <= it <= short_bytes

fn Short.of(text: [u8]) -> Short? {
  var bytes = [u8(0); short_bytes]
  size = try ShortSize.of(text.size)
  bytes[..size].copy_from(text)
  Short { bytes, size }
}

inline fn Short.put(self, edit out: [u8], at: Size) -> Size {
  out[at..at + short_bytes].copy_from(@bytes)
  at + @size
}

// A number's word has a comma and its digits, and then their count in the last byte.
inline fn put_number(word: u64, edit out: [u8], at: Size) -> Size {
  out.store_le64(at, word)
  at + Int(word >> 56)
}

fn number_words(count: Size) -> List<u64> {
  var words = List<u64>()
  words.reserve_exact(count)
  for n in 0..count {
    // It's the word for its tens, with one more digit.
    tens = if n < 10 { u64(',') | 1 << 56 } else { words[n / 10] }
    words.push(tens + (u64('0' + n % 10) << (8 * Int(tens >> 56))) + (1 << 56))
  }

  words
}

pub type Printer {
  years: Size,
  numbers: List<u64>,
  year_names: List<Text>,  // Each after a comma.
  crops: List<Text>,       // By code, each after a comma.
  labels: List<Text>,      // The cells between a row's name and its place, each after a comma.

  // These are the same, if they're all short.
  short_crops: List<Short>?,
  short_labels: List<Short>?,
}

pub fn Printer.new(study: Study) -> Printer {
  crops = List.filled_by(16, code => {
    if study.crops.has(u8(code)) { ",{report.cell(study.crops.name(u8(code)))}" } else { "" }
  })

  var texts = List.filled(notes.label_of(study.year_count() - 1, 15, 15) + 1, Text(""))
  years = study.years()
  for again, year in years {
    for crop, name in crops {
      texts[notes.label_of(again, again, u8(crop))] = ",{year}{name}"
      for before in 0..again {
        texts[notes.label_of(again, before, u8(crop))] = "{name},{years[before]},{year}"
      }
    }
  }

  // A frame's rows and columns are looked up by a byte.
  (rows, columns) = (study.grid.rows, study.grid.columns)
  most_cells = min(rows, max_extent) * min(columns, max_extent)
  Printer {
    years: years.size,
    numbers: number_words(max(max(rows, columns) + 256, most_cells + 1)),
    year_names: years.map(year => ",{year}"),
    short_crops: all_short(crops),
    short_labels: all_short(texts),
    crops,
    labels: texts,
  }
}

fn all_short(texts: [Text]) -> List<Short>? {
  shorts = texts.filter_map(text => Short.of(text))
  if shorts.size == texts.size { shorts } else { none }
}

fn Printer.add_number(self, number: Size, edit out: List<u8>) {
  word = @numbers[number]
  end = out.size + Int(word >> 56)
  out.put_le64(word)
  out.truncate(end)
}

pub simd fn Printer.add_summary(self, name: Str, note: [u8], edit out: List<u8>) {
  Summary { verdict, cells, agreeing, sequence } = notes.read_summary(note)
  report.add_cell(name, edit out)
  @add_number(cells, edit out)
  out.push(',')
  out.extend(verdict.word)

  if verdict != :agreed {
    out.grow_by(1 + @years, ',')
  } else if @short_crops is some(crops) {
    @add_number(agreeing, edit out)
    var text = [u8(0); max_years * short_bytes], size: Size = 0
    for year in 0..@years { size = crops[sequence.code(year)].put(edit text, size) }
    out.extend(text[..size])
  } else {
    @add_number(agreeing, edit out)
    for year in 0..@years { out.extend(@crops[sequence.code(year)]) }
  }

  out.push('\n')
}

pub fn Printer.add_plantings(self, name: Str, note: [u8], rules: Rules, edit out: List<u8>) {
  var name_cell = List<u8>()
  report.add_cell(name, edit name_cell)
  notes.each_planting(note, row => {
    out.extend(name_cell)
    out.extend(@year_names[row.year])
    out.push(',')
    out.extend(row.verdict.word)
    out.extend(@crops[row.crop])
    if row.crop == unseen { out.push(',') } else { @add_number(row.cells, edit out) }
    @add_number(row.field_cells, edit out)
    if rules.intervals is not none { @add_too_soon(row.too_soon, edit out) }
    out.push('\n')
  })
}

fn Printer.add_too_soon(self, too_soon: TooSoon?, edit out: List<u8>) {
  match too_soon {
    none => out.extend(",,,")
    some(:no) => out.extend(",no,,")
    some(:unknown) => out.extend(",?,,")
    some(:yes(last_planted, repeated)) => {
      out.extend(",yes")
      out.extend(@year_names[last_planted])
      @add_number(repeated, edit out)
    }
  }
}

// Enough for a short name, a short label, five numbers and a newline.
const short_row_bytes = 2 * short_bytes + 5 * 8

pub fn Printer.add_marks(self, name: Str, frame: Frame, note: [u8], edit out: List<u8>) {
  if notes.row_count(note) == 0 { return }

  start = out.size
  report.add_cell(name, edit out)
  short_name = Short.of(out[start..])
  out.truncate(start)
  if short_name is some(cell) and @short_labels is some(texts) {
    add_short_rows(cell, texts, @numbers, frame, note, edit out)
    return
  }

  notes.each_mark(note, frame, mark => {
    report.add_cell(name, edit out)
    out.extend(@labels[mark.label])
    @add_number(mark.cells, edit out)
    for row in [mark.top, mark.bottom] { @add_number(Int(frame.top) + row, edit out) }
    for column in [mark.left, mark.right] { @add_number(Int(frame.left) + column, edit out) }
    out.push('\n')
  })
}

// Rows are laid out in a small buffer, which has no need to be cleared or to grow.
const buffer_bytes = 1024

simd fn add_short_rows(
  name: Short,
  texts: [Short],
  numbers: [u64],
  frame: Frame,
  note: [u8],
  edit out: List<u8>,
) {
  (rows, columns) =
    (numbers[frame.top..Int(frame.top) + 256], numbers[frame.left..Int(frame.left) + 256])
  var buffer = [u8(0); buffer_bytes + short_row_bytes], size: Filled = 0
  notes.each_mark(note, frame, mark => {
    var at = name.put(edit buffer, size)
    at = texts[mark.label].put(edit buffer, at)
    at = put_number(numbers[mark.cells], edit buffer, at)
    at = put_number(rows[mark.top], edit buffer, at)
    at = put_number(rows[mark.bottom], edit buffer, at)
    at = put_number(columns[mark.left], edit buffer, at)
    at = put_number(columns[mark.right], edit buffer, at)
    buffer[at] = '\n'
    if at < buffer_bytes {
      size = at + 1
    } else {
      out.extend(buffer[..at + 1])
      size = 0
    }
  })

  out.extend(buffer[..size])
}

type Filled = Int where 0 <= it <= buffer_bytes
