// Sweeps down the maps on all cores, and gathers the cells of each field. Only the fields that the
// sweep is crossing are in memory, so the maps can be far larger than that.
import cores
import ./field { Field }
import ./run_length { Run }
import ./shape { Span }
import ./study { Study }

// A band also weaves the rows below it that its fields reach, so it's far taller than a field.
const usual_band_rows = 256

type BandRows = Int where 1 <= it <= usual_band_rows

// A field that the sweep is crossing. The cells of `spans[..done]` are in `runs`.
type Gathering { index: Size, spans: List<Span>, runs: List<Run>, done: Size = 0 }

// Returns what `judge` makes of each field and its runs, in the order of `fields`. The runs are in
// reading order. Every row is woven, so an unlisted code is found even if no field has it.
pub fn judge_fields<R: Copy + Owned>(
  maps: Study,
  fields: [Field],
  judge: concurrent fn(Field, [Run]) -> R,
  band_rows: BandRows = usual_band_rows,
) -> List<R> {
  // A field belongs to the band that has its top row.
  var bands = List.filled_by(maps.grid.rows / band_rows + 1, n => (n * band_rows, List<Size>()))
  for index, each_field in fields { bands[each_field.top / band_rows].1.push(index) }

  var judged = cores
    .map(bands, ((top, members)) => {
      bottom = min(top + band_rows, maps.grid.rows)
      judge_band(maps, top, bottom, fields, members, judge)
    })
    .flatten()
  judged.sort_by_int(((index, _)) => index)

  var results = List<R>()
  for (_, result) in take judged { results.push(result) }
  results
}

fn judge_band<R: Owned>(
  maps: Study,
  top: Size,
  bottom: Size,
  fields: [Field],
  members: [Size],
  judge: fn(Field, [Run]) -> R,
) -> List<(Size, R)> {
  var waiting = members.sorted_by(index => -fields[index].top)
  var crossing = List<Gathering>(), judged = List<(Size, R)>()
  var spare_lists = List<List<Run>>()  // Reusing these saves growing a new one for each field.
  reach = max(bottom, members.map(index => fields[index].bottom).max() else bottom)
  maps.each_row(top, reach, (row, histories) => {
    while waiting.last() is some(index) and fields[index].top == row {
      spans = shape.spans_inside(fields[index].polygons)
      crossing.push(Gathering { index, spans, runs: spare_lists.pop() else [] })
      _ = waiting.pop()
    }

    for at in reverse 0..crossing.size {
      edit gathering = crossing[at]
      while gathering.spans.get(gathering.done) is some(span) and span.row == row {
        run_length.add_runs(span, histories, edit gathering.runs)
        gathering.done += 1
      }

      if gathering.done == gathering.spans.size {
        var whole = crossing.swap_remove(at)
        judged.push((whole.index, judge(fields[whole.index], whole.runs)))
        whole.runs.clear()
        spare_lists.push(take whole.runs)
      }
    }
  })

  // These start below the last row's centers, so they have no cells.
  for index in waiting { judged.push((index, judge(fields[index], []))) }
  judged
}
