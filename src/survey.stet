// Sweeps down the maps on all cores, and judges each field as the sweep passes its last row. Only
// the last few rows are in memory, so the maps can be far larger than that.
import cores
import ./field { Field }
import ./footprint { Extent, max_extent }
import ./gathering { Gathering }
import ./grid { Grid }
import ./history { History }
import ./notes { max_note_bytes }
import ./page { Page }
import ./plot { Plot, block_cells }
import ./run_length { Run }
import ./study { Study }

// The most memory for each core's window. On a very wide map, it makes more of the fields large.
const max_window_bytes = 64 << 20

// The most rows that a small field can have.
pub fn max_small_rows(layout: Grid) -> Extent {
  min(max_window_bytes / (8 * layout.columns), max_extent)
}

// Notes are kept on sheets of this size, so that none has to be moved as it grows.
const sheet_bytes = 256 * 1024

pub type Findings {
  firsts: List<Size>,  // The number of each page's first field.
  sheets: List<List<u8>> = [],
  starts: List<Int>,  // By number, where a small field's note is, as if the sheets were all full.
  texts: Map<Size, Text> = Map(),  // By number, for the large fields.
}

// A small field's note, and at least eight more bytes.
pub fn Findings.note(self, page: Size, index: Size) -> [u8] {
  start = @starts[@firsts[page] + index]
  @sheets[start / sheet_bytes][start % sheet_bytes..]
}

pub fn Findings.text(self, page: Size, index: Size) -> Str {
  @texts.get(@firsts[page] + index) else panic("every large field is judged")
}

data Member { page: u32, index: u32 }

// What was found in the fields that end in one band of rows.
type BandFindings {
  sheets: List<List<u8>> = [],
  starts: List<(Member, Int)> = [],
  texts: List<(Member, Text)> = [],
}

fn Findings.add(edit self, take band: BandFindings) {
  for (member, start) in band.starts {
    @starts[@firsts[member.page] + member.index] = @sheets.size * sheet_bytes + start
  }

  for (member, text) in take band.texts { @texts[@firsts[member.page] + member.index] = text }
  @sheets.append(take band.sheets)
}

// A band also weaves the rows above it that its fields reach, so it's far taller than a field.
const usual_band_rows = 128

type BandRows = Int where 1 <= it <= usual_band_rows

// Each band has a copy of `judge` for `add_note` to use. A large field's runs are in reading order.
// Every row is woven, so an unlisted code is found even if no field has it.
pub fn judge_fields<J: Copy + Owned>(
  study: Study,
  pages: [Page],
  judge: J,
  add_note: concurrent fn(edit J, Plot, edit List<u8>),
  judge_large: concurrent fn(Str, [Run]) -> Text,
  min_band_rows: BandRows = usual_band_rows,
) -> Findings {
  var firsts = List<Size>(), count: Size = 0
  for each_page in pages {
    firsts.push(count)
    count += each_page.size()
  }

  // The bands get shorter, so that the cores finish together.
  var bands = List<(Size, Size)>(), next: Size = 0
  while next < study.grid.rows {
    rest = study.grid.rows - next
    rows = min(max(rest / (2 * cores.count()), min_band_rows), rest)
    bands.push((next, next + rows))
    next += rows
  }

  cores.fold(
    bands,
    :in_order,
    Findings { firsts, starts: List.filled(count, 0) },
    ((top, bottom)) => {
      var own = copy judge
      judge_band(
        study,
        pages,
        Band(pages, top, bottom),
        (field, edit sheet) => add_note(edit own, field, edit sheet),
        judge_large,
      )
    },
    (edit all, take band) => all.add(band),
  )
}

// The fields whose last rows are in `top..bottom`.
type Band {
  top: Size,
  bottom: Size,
  reach: Size,                // The first row that it needs.
  depth: Size = 1,            // The most rows that one of its small fields has.
  small: List<List<Member>>,  // For each row, the ones that end there.
  large: List<Member> = [],
}

fn Band.new(pages: [Page], top: Size, bottom: Size) -> Band {
  var band = Band { top, bottom, reach: top, small: List.filled(bottom - top, List<Member>()) }
  for at, each_page in pages {
    for index, large in each_page.large {
      if top <= last_row(large.bottom) < bottom {
        band.large.push(Member { page: u32(at), index: u32(index) })
        band.reach = min(band.reach, large.top)
      }
    }

    if last_row(each_page.last_bottom) < top or each_page.first_bottom > bottom { continue }
    for index in 0..each_page.size() {
      frame = each_page.frame(index)
      if top <= last_row(frame.bottom()) < bottom and each_page.is_small(index) {
        band.small[last_row(frame.bottom()) - top].push(Member { page: u32(at), index: u32(index) })
        (band.reach, band.depth) = (min(band.reach, frame.top), max(band.depth, frame.rows))
      }
    }
  }

  band
}

// A field with no rows may end above the first one.
fn last_row(bottom: Int) -> Int { max(bottom - 1, 0) }

fn judge_band(
  study: Study,
  pages: [Page],
  band: Band,
  add_note: fn(Plot, edit List<u8>),
  judge_large: fn(Str, [Run]) -> Text,
) -> BandFindings {
  var found = BandFindings {}, cells = List<History>(), sheet = List<u8>()
  var waiting = band.large.sorted_by(member => -large_field(pages, member).top)
  var crossing = List<(Member, Gathering)>()
  var spare_lists = List<List<Run>>()  // Reusing these saves growing a new one for each field.
  found.starts.reserve_exact(band.small.sum(members => members.size))

  study.each_row(band.reach, band.bottom, band.depth, (row, rows) => {
    if row >= band.top {
      for member in band.small[row - band.top] {
        if sheet.size + max_note_bytes > sheet_bytes { found.add_sheet(sheet.take()) }
        if sheet.is_empty() { sheet.reserve_exact(sheet_bytes) }
        found.starts.push((member, found.sheets.size * sheet_bytes + sheet.size))
        footprint = pages[member.page].footprint(member.index)
        size = rows.gather(footprint, edit cells)
        add_note(Plot(footprint, cells[..size + block_cells]), edit sheet)
      }
    }

    while waiting.last() is some(member) and large_field(pages, member).top <= row {
      polygons = large_field(pages, member).polygons
      crossing.push((member, Gathering(polygons, spare_lists.pop() else [])))
      _ = waiting.pop()
    }

    for at in reverse 0..crossing.size {
      crossing[at].1.add_row(row, rows)
      if crossing[at].1.is_whole() {
        (member, whole) = crossing.swap_remove(at)
        found.texts.push((member, judge_large(large_field(pages, member).name, whole.runs)))
        spare_lists.push(whole.into_runs())
      }
    }
  })

  // These start below their last row's centers, so they have no cells.
  for member in waiting {
    found.texts.push((member, judge_large(large_field(pages, member).name, [])))
  }

  found.add_sheet(sheet)
  found
}

fn large_field(pages: [Page], member: Member) -> read Field {
  pages[member.page].large_field(member.index)
}

fn BandFindings.add_sheet(edit self, take sheet: List<u8>) {
  sheet.grow_by(8, 0)
  sheet.shrink_to_fit()
  @sheets.push(sheet)
}
