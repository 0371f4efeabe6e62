// Saves every cell's history. Most of the time goes to copying the bytes to the system, which one
// core does at a time, and to its sending them to the disk. So weaving and both of those overlap.
import cores
import io
import ./draft
import ./sheet { Mistake }
import ./study { Study }

// About how much a core weaves and writes at once.
const piece_bytes = 1024 * 1024

// One core syncs the file after this many pieces, so that little is left for the last sync.
const pieces_per_sync = 64

pub fn save_histories(study: Study, out: Path) {
  // Cores may not meet mistakes in order. So after one, `stream` starts again, and finds the first.
  is_saved = draft.save_with(out, file => write_pieces(study, file)) catch Mistake(_) { false }
  if not is_saved { stream(study, out) }
}

fn piece_rows(study: Study) -> Size { max(piece_bytes / (8 * study.grid.columns), 1) }

fn piece_numbers(study: Study) -> List<Int> {
  List.filled_by(study.grid.rows.ceil_div(piece_rows(study)), n => n)
}

fn write_pieces(study: Study, file: io.File) {
  _ = cores.map(piece_numbers(study), n => {
    file.write_at(8 * n * piece_rows(study) * study.grid.columns, woven_piece(study, n))
    if (n + 1) % pieces_per_sync == 0 { file.sync() }
  })
}

// Only the first core can write to a pipe or a link, so weaving and writing take turns.
fn stream(study: Study, out: Path) {
  io.save_or_print(out, add => {
    for batch in piece_numbers(study).chunks(2 * cores.count()) {
      pieces = cores.fold(
        batch,
        :in_order,
        List<List<u8>>(),
        n => woven_piece(study, n),
        (edit all, take bytes) => all.push(bytes),
      )

      for bytes in pieces { add(bytes) }
    }
  })
}

fn woven_piece(study: Study, number: Size) -> List<u8> {
  top = number * piece_rows(study)
  bottom = min(top + piece_rows(study), study.grid.rows)
  var bytes = List<u8>()
  bytes.reserve_exact(8 * (bottom - top) * study.grid.columns)
  study.each_row(top, bottom, 1, (row, woven) => bytes.put_le64s(woven.row(row), cell => u64(cell)))
  bytes
}
