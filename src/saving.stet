// Saves every cell's history. Writing takes far longer than weaving, and only one core can do it at
// a time, so the others weave the next rows meanwhile.
import cores
import file_changes
import file_details
import io
import ./study { Study }

// About how much is woven and written at once, which fits in a core's own cache.
const piece_bytes = 512 * 1024

pub fn save_histories(maps: Study, out: Path) {
  rows = max(piece_bytes / (8 * maps.grid.columns), 1)
  pieces = List.filled_by(maps.grid.rows.ceil_div(rows), n => {
    (n * rows, min((n + 1) * rows, maps.grid.rows))
  })

  is_saved = may_be_plain_file(out) and save_in_file(maps, pieces, out)
  if not is_saved { stream(maps, pieces, out) }
}

// Whether `out` is a file or a new name. If it can't be looked at, `stream` will say why.
fn may_be_plain_file(out: Path) -> Bool {
  found = file_details.metadata(out, follow: false) catch _ { return false }
  (found?.kind else :file) == :file
}

// Returns false if it couldn't begin, as when a name such as /dev/stdout only looked new.
fn save_in_file(maps: Study, pieces: [(Int, Int)], out: Path) -> Bool {
  var has_begun = false
  file_changes.save_by_writer(out, (edit writer) => {
    has_begun = true
    writer = cores.fold(
      pieces,
      :in_order,
      writer.take(),
      ((top, bottom)) => woven_bytes(maps, top, bottom),
      (edit file, take bytes) => file.add(bytes),
    )
  }) catch io.Error(error) {
    if has_begun or error.reason != :invalid { fail error }
  }

  has_begun
}

// Only the first core can write to a pipe or a link, so weaving and writing take turns.
fn stream(maps: Study, pieces: [(Int, Int)], out: Path) {
  io.save_or_print(out, add => {
    for batch in pieces.chunks(4 * cores.count()) {
      woven = cores.fold(
        batch,
        :in_order,
        List<List<u8>>(),
        ((top, bottom)) => woven_bytes(maps, top, bottom),
        (edit all, take bytes) => all.push(bytes),
      )

      for bytes in woven { add(bytes) }
    }
  })
}

fn woven_bytes(maps: Study, top: Size, bottom: Size) -> List<u8> {
  var bytes = List<u8>()
  bytes.reserve_exact(8 * (bottom - top) * maps.grid.columns)
  maps.each_row(top, bottom, 1, (row, woven) => bytes.put_le64s(woven.row(row), cell => u64(cell)))
  bytes
}
