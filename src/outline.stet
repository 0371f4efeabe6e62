// Quickly reads the usual boundary, which is one ring of plain decimals such as 200015.11. It gives
// the same points as field.stet does, and leaves all other boundaries, and every mistake, to that.
import masks
import ./footprint { spare_coordinates }
import ./grid { Grid }
import ./shape { cell_units, half_cell }

const max_points = 512
const lanes = 8
const room = 2 * max_points + spare_coordinates

// A point's text has to fit in one vector.
const point_bytes = 32

type Offset = Int where 0 <= it < point_bytes

// Where a number's digits are in its point's text. Each of its two parts is read as the eight bytes
// before that part's end, and its mask keeps just the digits' values.
data NumberForm {
  whole_end: Offset = 0,
  whole_mask: u64 = 0,
  end: Offset = 0,
  fraction_mask: u64 = 0,
  scale: F64 = 1.0,  // What the digits are divided by, with the number's sign.
}

// A point usually has its digits in the same places as the point before, so that's tried first.
data PointForm {
  pattern: [u8; point_bytes] = ['1'; point_bytes],  // The text, with 0 for each digit.
  used: u32 = 1,                                    // A bit for each of the pattern's bytes.
  x: NumberForm = NumberForm {},
  y: NumberForm = NumberForm {},
}

// The arrays have an x and then a y for each point.
pub type Outline {
  layout: Grid,
  form: PointForm = PointForm {},
  digits: [u8; 16 * room] = [0; 16 * room],  // Eight before each number's point, and eight after.
  scales: [F64; room] = [1.0; room],
  placed: [i32; room] = [0; room],
  count: Count = 0,
}

type Count = Int where 0 <= it <= 2 * max_points

pub fn Outline.new(layout: Grid) -> Outline { Outline { layout } }

// The x and then the y of each point that was last read, as in a shape.Point, and the spare
// ones that footprint.trace_ring needs.
pub fn Outline.coordinates(self) -> [i32] { @placed[..@count + spare_coordinates] }

// Reads the boundary that starts at `from`, and returns where it ends.
pub fn Outline.read(edit self, text: [u8], from: Size) -> Size? {
  is_multi = text[from..].starts_with("MULTI")
  var at = from + if is_multi { 5 } else { 0 }
  if not text[at..].starts_with("POLYGON") { return none }
  at += 7
  if text.get(at) == ' ' { at += 1 }

  (opening, closing) = if is_multi { ("(((", ")))") } else { ("((", "))") }
  if not text[at..].starts_with(opening) { return none }
  at = try @read_digits(text, at + opening.size)
  if not text[at..].starts_with(closing) or @count < 8 or not @place_points() { return none }

  is_closed = @placed[0] == @placed[@count - 2] and @placed[1] == @placed[@count - 1]
  if is_closed { at + closing.size } else { none }
}

// Reads points until one isn't followed by a comma, and returns where that one ends.
simd fn Outline.read_digits(edit self, text: [u8], from: Size) -> Size? {
  require from >= 8

  var at = from, form = @form
  for point in 0..max_points {
    if at + point_bytes + 2 > text.size { return none }

    if not form.fits(text, at) {
      form = try form_of(text[at..at + point_bytes])
      @form = form
    }

    for axis, number in [form.x, form.y] {
      to = 16 * (2 * point + axis)
      @digits.store_le64(to, text.load_le64(at + number.whole_end - 8) & number.whole_mask)
      @digits.store_le64(to + 8, text.load_le64(at + number.end - 8) & number.fraction_mask)
      @scales[2 * point + axis] = number.scale
    }

    at += form.y.end
    if text[at] != ',' {
      @count = 2 * point + 2
      return at
    }

    // A branch lets the processor start on the next point before it has read this byte.
    if text[at + 1] == ' ' {
      at += 2
      continue
    }

    at += 1
  }

  none
}

inline fn PointForm.fits(self, text: [u8], at: Size) -> Bool {
  require at + point_bytes <= text.size

  differences = masks.bitmask_x32(k => as_pattern(text[at + k]) != @pattern[k])
  (differences & @used) == 0 and (text[at + @y.end] == ',' or text[at + @y.end] == ')')
}

inline fn as_pattern(byte: u8) -> u8 {
  if byte -% '0' < 10 { '0' } else { byte }
}

fn form_of(text: [u8]) -> PointForm? {
  require text.size == point_bytes

  x = try number_form(text, 0)
  if text[x.end] != ' ' { return none }
  y = try number_form(text, x.end + 1)

  var pattern = [u8(0); point_bytes]
  for k in 0..point_bytes { pattern[k] = as_pattern(text[k]) }
  PointForm { pattern, used: (u32(1) << y.end) - 1, x, y }
}

const digit_set = ascii_set("0123456789")
const powers_of_ten = [1.0, 10.0, 100.0, 1e3, 1e4, 1e5, 1e6, 1e7]

// With at most 15 digits, a number's digits and its scale are exact as floats, so dividing them
// gives the nearest float to it.
fn number_form(text: [u8], from: Size) -> NumberForm? {
  is_negative = text.get(from) == '-'
  start = from + Int(is_negative)
  whole_end = text.skip(start, digit_set)
  has_point = text.get(whole_end) == '.'
  end = if has_point { text.skip(whole_end + 1, digit_set) } else { whole_end }
  places = end - whole_end - Int(has_point)
  if not 1 <= whole_end - start <= 8 or not Int(has_point) <= places <= 7 { return none }

  NumberForm {
    whole_end: try Offset.of(whole_end),
    whole_mask: digit_mask(whole_end - start),
    end: try Offset.of(end),
    fraction_mask: digit_mask(places),
    scale: if is_negative { -powers_of_ten[places] } else { powers_of_ten[places] },
  }
}

fn digit_mask(count: Int) -> u64 {
  if count == 0 { 0 } else { u64(0x0f0f_0f0f_0f0f_0f0f) <<% (64 - 8 * count) }
}

// Puts the points on the grid, with the arithmetic of field.on_map. Returns false if one is off it.
simd fn Outline.place_points(edit self) -> Bool {
  var origins = [0.0; lanes], sizes = [0.0; lanes], limits = [0.0; lanes]
  for k in 0..lanes {
    origins[k] = if k % 2 == 0 { @layout.left } else { @layout.top }
    sizes[k] = if k % 2 == 0 { @layout.cell_size } else { -@layout.cell_size }
    side = if k % 2 == 0 { @layout.columns } else { @layout.rows }
    limits[k] = F64(side * cell_units + half_cell)
  }

  var strays = [0; lanes]
  for at in 0..@count by lanes {
    // Neighboring digits are added in pairs, and then those pairs are.
    digits = @digits[16 * at..16 * (at + lanes)]
    var twos = [i16(0); 8 * lanes], fours = [i32(0); 4 * lanes], eights = [u32(0); 2 * lanes]
    for k in 0..8 * lanes { twos[k] = 10 * i16(digits[2 * k]) + i16(digits[2 * k + 1]) }
    for k in 0..4 * lanes { fours[k] = 100 * i32(twos[2 * k]) + i32(twos[2 * k + 1]) }
    for k in 0..2 * lanes {
      eights[k] = 10_000 * u32(fours[2 * k]) + u32(fours[2 * k + 1])
    }

    var units = [0.0; lanes]
    for k in 0..lanes {
      scale = @scales[at + k]
      all_digits = F64(eights[2 * k]) * scale.abs() + F64(eights[2 * k + 1])
      units[k] = ((all_digits / scale - origins[k]) / sizes[k] * F64(cell_units)).round()
    }

    for k in 0..lanes {
      is_on_map = (units[k] > F64(-half_cell)) & (units[k] < limits[k])
      strays[k] = if is_on_map | (at + k >= @count) { strays[k] } else { 1 }
    }

    // The clamp only changes strays, and the lanes past the last point.
    for k in 0..lanes {
      @placed[at + k] = i32(units[k].to_int_clamped(-half_cell, 1 << 30))
    }
  }

  (x, y) = (@placed[0], @placed[1])
  edit spare = @placed[@count..@count + spare_coordinates]
  for k in 0..spare_coordinates {
    spare[k] = if k % 2 == 0 { x } else { y }
  }

  strays.sum() == 0
}
