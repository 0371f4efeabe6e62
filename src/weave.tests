import random

// The plain version unpacks each map, translates each code, and lists every cell's codes by year.
fn plain_weave(rows: [List<u8>], lookups: [Lookup], width: Size) -> List<List<u8>> {
  unpacked = rows.map(row => row.flat_map(byte => [byte / 16, byte % 16]))
  List.filled_by(width, column => List.filled_by(16, year => lookups[year][unpacked[year][column]]))
}

fn fast_weave(rows: [List<u8>], lookups: [Lookup; 16], width: Size) -> List<List<u8>> {
  var slices: [[u8]; 16] = [rows[0][..]; 16]
  for year in 0..16 { slices[year] = rows[year] }

  // Whatever the last row left in the buffer has to be replaced.
  var out = List.filled(width, History(u64.max_value()))
  weave_row(slices, lookups, edit out)
  out.map(cell => List.filled_by(16, year => u8((u64(cell) >> (4 * year)) % 16)))
}

fn expect_plain_result(width: Size, seed: u64) {
  var rng = random.new(seed), lookups = [[u8(0); 16]; 16]
  for edit lookup in lookups {
    for edit code in lookup { code = u8(rng.below(16)) }
  }

  rows = List.filled_by(16, _ => List.filled_by(width.ceil_div(2), _ => u8(rng.below(256))))
  expect fast_weave(rows, lookups, width) == plain_weave(rows, lookups, width)
}

test "any maps and legends give the plain version's histories" (width: u8, seed: u64) {
  expect_plain_result(each(0, 128) + width, seed)
}

test "so do the widths around each block's end" {
  expect_plain_result(
    each(0, 1, 2, 31, 32, 33, 63, 64, 65, 127, 128, 129, 130, 255, 256, 257, 1001),
    7,
  )
}

fn lookups_without_nine() -> [Lookup; 16] {
  var lookup = [u8(3); 16]
  lookup[9] = unlisted
  [lookup; 16]
}

test "an unlisted code is found in any year, in a block or after the last one" {
  year = each(0..16)
  column = each(0, 1, 62, 63, 64, 127, 128, 129, 130)
  var rows = List.filled(16, List.filled(66, u8(0)))
  rows[year][column / 2] = if column % 2 == 0 { 0x90 } else { 0x09 }
  expect fast_weave(rows, lookups_without_nine(), 131) fails Unlisted { year, column, code: 9 }
}

test "so is one in a narrow map" {
  column = each(0, 31, 32, 39, 40)
  var rows = List.filled(16, List.filled(21, u8(0)))
  rows[5][column / 2] = if column % 2 == 0 { 0x90 } else { 0x09 }
  expect fast_weave(rows, lookups_without_nine(), 41) fails Unlisted { year: 5, column, code: 9 }
}

test "the padding after an odd width isn't a cell" {
  width = each(1, 33, 63, 65, 127, 129, 255)
  var rows = List.filled(16, List.filled(width / 2, u8(0)) + [0x09])
  expect fast_weave(rows, lookups_without_nine(), width)
    == List.filled(width, List.filled(16, u8(3)))
}
