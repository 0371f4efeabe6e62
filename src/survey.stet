// Sweeps down the maps on all cores, and gathers the cells of each field. Only the fields that the
// sweep is crossing are in memory, so the maps can be far larger than that.
import cores
import ./page { Page }
import ./run_length { Run }
import ./shape { Span }
import ./study { Study }

// A band also weaves the rows below it that its fields reach, so it's far taller than a field.
const usual_band_rows = 256

type BandRows = Int where 1 <= it <= usual_band_rows

// A field that the sweep is crossing. The cells of `spans[..done]` are in `runs`.
type Gathering { member: Member, spans: List<Span>, runs: List<Run>, done: Size = 0 }

// A field's number counts from the first page's first field.
data Member { number: Size, page: Size, index: Size, top: Size, bottom: Size }

// Returns what `judge` makes of each field's name and runs, in the pages' order. The runs are in
// reading order. Every row is woven, so an unlisted code is found even if no field has it.
pub fn judge_fields<R: Copy + Owned>(
  maps: Study,
  pages: [Page],
  judge: concurrent fn(Str, [Run]) -> R,
  band_rows: BandRows = usual_band_rows,
) -> List<R> {
  // A field belongs to the band that has its top row.
  var bands = List.filled_by(maps.grid.rows / band_rows + 1, n => (n * band_rows, List<Member>()))
  var number = 0
  for at, each_page in pages {
    for index in 0..each_page.size() {
      (top, bottom) = each_page.rows(index)
      bands[top / band_rows].1.push(Member { number, page: at, index, top, bottom })
      number += 1
    }
  }

  var judged = cores
    .map(bands, ((top, members)) => {
      bottom = min(top + band_rows, maps.grid.rows)
      judge_band(maps, top, bottom, pages, members, judge)
    })
    .flatten()
  judged.sort_by_int(((index, _)) => index)

  var results = List<R>()
  for (_, result) in take judged { results.push(result) }
  results
}

fn judge_band<R: Owned>(
  maps: Study,
  top: Size,
  bottom: Size,
  pages: [Page],
  members: [Member],
  judge: fn(Str, [Run]) -> R,
) -> List<(Size, R)> {
  var waiting = members.sorted_by(member => -member.top)
  var crossing = List<Gathering>(), judged = List<(Size, R)>()
  var spare_lists = List<List<Run>>()  // Reusing these saves growing a new one for each field.
  reach = max(bottom, members.map(member => member.bottom).max() else bottom)
  maps.each_row(top, reach, (row, histories) => {
    while waiting.last() is some(member) and member.top == row {
      spans = pages[member.page].spans(member.index)
      crossing.push(Gathering { member, spans, runs: spare_lists.pop() else [] })
      _ = waiting.pop()
    }

    for at in reverse 0..crossing.size {
      edit gathering = crossing[at]
      while gathering.spans.get(gathering.done) is some(span) and span.row == row {
        run_length.add_runs(span, histories, edit gathering.runs)
        gathering.done += 1
      }

      if gathering.done == gathering.spans.size {
        var whole = crossing.swap_remove(at)
        name = pages[whole.member.page].name(whole.member.index)
        judged.push((whole.member.number, judge(name, whole.runs)))
        whole.runs.clear()
        spare_lists.push(take whole.runs)
      }
    }
  })

  // These start below the last row's centers, so they have no cells.
  for member in waiting {
    judged.push((member.number, judge(pages[member.page].name(member.index), [])))
  }

  judged
}
