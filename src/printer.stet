// Turns small fields' notes into the rows that report.stet would give them.
import ./footprint { Frame, max_extent }
import ./notes { labels }
import ./report
import ./study { Study }

// Text is copied this many bytes at a time, so its source and its target both need room to spare.
const step = 32

// Pieces of text that many rows use.
type Snippets { bytes: List<u8>, starts: List<Int>, longest: Size }

fn Snippets.new(texts: [Text]) -> Snippets {
  var snippets = Snippets { bytes: [], starts: [0], longest: 0 }
  for text in texts {
    snippets.bytes.extend(text)
    snippets.starts.push(snippets.bytes.size)
    snippets.longest = max(snippets.longest, text.size)
  }

  snippets.bytes.grow_by(step, 0)
  snippets
}

inline fn Snippets.put(self, number: Size, edit out: [u8], edit at: Size) {
  put(@bytes[@starts[number]..], @starts[number + 1] - @starts[number], edit out, edit at)
}

inline fn put(text: [u8], size: Size, edit out: [u8], edit at: Size) {
  out[at..at + step].copy_from(text[..step])
  if size > step { out[at..at + size].copy_from(text[..size]) }
  at += size
}

// A number's word has a comma and its digits, and then their count in the last byte.
inline fn put_number(word: u64, edit out: [u8], edit at: Size) {
  out.store_le64(at, word)
  at += Int(word >> 56)
}

fn number_words(count: Size) -> List<u64> {
  var words = List<u64>()
  words.reserve_exact(count)
  for n in 0..count {
    // It's the word for its tens, with one more digit.
    tens = if n < 10 { u64(',') | 1 << 56 } else { words[n / 10] }
    words.push(tens + (u64('0' + n % 10) << (8 * Int(tens >> 56))) + (1 << 56))
  }

  words
}

pub type Printer { years: Size, numbers: List<u64>, crops: Snippets, labels: Snippets }

pub fn Printer.new(maps: Study) -> Printer {
  (rows, columns) = (maps.grid.rows, maps.grid.columns)
  most_cells = min(rows, max_extent) * min(columns, max_extent)
  crops = List.filled_by(16, code => {
    if maps.crops.has(u8(code)) { ",{report.cell(maps.crops.name(u8(code)))}" } else { "" }
  })

  var texts = List.filled(labels, Text(""))
  for year in 0..maps.year_count() {
    calendar_year = maps.first_year + year
    for crop, name in crops {
      texts[notes.label_of(year, 0, u8(crop))] = ",{calendar_year}{name}"
      for gap in 1..=year {
        texts[notes.label_of(year, gap, u8(crop))] = "{name},{calendar_year - gap},{calendar_year}"
      }
    }
  }

  Printer {
    years: maps.year_count(),
    numbers: number_words(max(max(rows, columns), most_cells + 1)),
    crops: Snippets(crops),
    labels: Snippets(texts),
  }
}

// A row has up to five numbers.
const number_room = 5 * 8

pub simd fn Printer.add_summary(self, name: Str, note: [u8], edit out: List<u8>) {
  summary = notes.read_summary(note)
  report.add_cell(name, edit out)
  out.put_le64(0)
  var at: Size = out.size - 8
  out.grow_by(number_room + @years * @crops.longest + step, ',')
  put_number(@numbers[summary.cells], edit out, edit at)
  out[at..at + 8].fill(',')
  word = summary.verdict.word
  out[at + 1..at + 1 + word.size].copy_from(word)
  at += 1 + word.size

  if summary.verdict == :agreed {
    put_number(@numbers[summary.agreeing], edit out, edit at)
    for year in 0..@years { @crops.put(summary.sequence.code(year), edit out, edit at) }
  } else {
    at += 1 + @years
  }

  out[at] = '\n'
  out.truncate(at + 1)
}

pub simd fn Printer.add_marks(self, name: Str, frame: Frame, note: [u8], edit out: List<u8>) {
  count = notes.mark_count(note)
  if count == 0 { return }

  var cell = List<u8>()
  report.add_cell(name, edit cell)
  cell_size = cell.size
  cell.grow_by(step, 0)

  var at: Size = out.size
  out.grow_by(count * (cell_size + @labels.longest + number_room) + step, 0)
  edit room = out[..]
  (rows, columns) = (@numbers[frame.top..], @numbers[frame.left..])
  notes.each_mark(note, frame, mark => {
    put(cell, cell_size, edit room, edit at)
    @labels.put(mark.label, edit room, edit at)
    put_number(@numbers[mark.cells], edit room, edit at)
    put_number(rows[mark.top], edit room, edit at)
    put_number(rows[mark.bottom], edit room, edit at)
    put_number(columns[mark.left], edit room, edit at)
    put_number(columns[mark.right], edit room, edit at)
    room[at] = '\n'
    at += 1
  })

  out.truncate(at)
}
