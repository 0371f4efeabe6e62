// Saves every cell's history. Most of the time goes to copying the bytes to the system, which one
// core does at a time, and to its sending them to the disk. So weaving and both of those overlap.
import cores
import io
import ./draft
import ./sheet { Mistake }
import ./study { Study }

// About how much a core weaves and writes at once.
const piece_bytes = 1024 * 1024

// One core syncs the file after this many pieces, so that little is left for the last sync.
const pieces_per_sync = 64

pub fn save_histories(maps: Study, out: Path) {
  // Cores may not meet mistakes in order. So after one, `stream` starts again, and finds the first.
  is_saved = draft.save_with(out, file => write_pieces(maps, file)) catch Mistake(_) { false }
  if not is_saved { stream(maps, out) }
}

fn piece_rows(maps: Study) -> Size { max(piece_bytes / (8 * maps.grid.columns), 1) }

fn piece_numbers(maps: Study) -> List<Int> {
  List.filled_by(maps.grid.rows.ceil_div(piece_rows(maps)), n => n)
}

fn write_pieces(maps: Study, file: io.File) {
  _ = cores.map(piece_numbers(maps), n => {
    file.write_at(8 * n * piece_rows(maps) * maps.grid.columns, woven_piece(maps, n))
    if (n + 1) % pieces_per_sync == 0 { file.sync() }
  })
}

// Only the first core can write to a pipe or a link, so weaving and writing take turns.
fn stream(maps: Study, out: Path) {
  io.save_or_print(out, add => {
    for batch in piece_numbers(maps).chunks(2 * cores.count()) {
      pieces = cores.fold(
        batch,
        :in_order,
        List<List<u8>>(),
        n => woven_piece(maps, n),
        (edit all, take bytes) => all.push(bytes),
      )

      for bytes in pieces { add(bytes) }
    }
  })
}

fn woven_piece(maps: Study, number: Size) -> List<u8> {
  top = number * piece_rows(maps)
  bottom = min(top + piece_rows(maps), maps.grid.rows)
  var bytes = List<u8>()
  bytes.reserve_exact(8 * (bottom - top) * maps.grid.columns)
  maps.each_row(top, bottom, 1, (row, woven) => bytes.put_le64s(woven.row(row), cell => u64(cell)))
  bytes
}
