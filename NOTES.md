# Notes

## Open questions
None.

## Rules that must always hold
1. A cell's history holds exactly the translated code for each year, as a plain version would give.
2. A code that its year's legend doesn't list is never guessed at. The run stops and says where it is.
3. A cloudy or missing year never counts as evidence that a crop was repeated, and every chosen year that
   has no map is named on standard error.
4. With `--from`, a history's lowest four bits and a sequence's first column are always that year's.
   Adding years with no map at either end changes no verdict, count, part or return.
5. A field is judged on the cells inside its boundary, and on no others, so a hole never adds a cell.
6. Small and large fields get the same answers.
7. A field gets one sequence only when the required share of its cells agree, and `whole` stands only
   beside a crop that was seen on the required share of its row's `field_cells`.
8. Clouds never make a field `divided` or `mixed` if it would have a sequence without them, nor a year if
   it would be `whole` without them.
9. A cloud is never a part or a planting, and an ignored name is never a planting.
10. Every crop that was seen to return too soon in a field is reported by `returns`, and no other.
11. A planting's `yes` or `no` would be the same if the clouds were lifted and the missing maps found,
    whatever they hid, even an ignored name.
12. `no` never stands beside a planting if most of its cells were seen with its crop in earlier years
    inside the interval.

## Other rules that a user would notice
### Files
- Files in maps/ that are hidden, or don't end in .map in small letters or capitals, are ignored. Any
  other name but YEAR.map, such as 2024.MAP, stops the run with exit code 1, whichever years are chosen.
- Legends for years that aren't chosen, or have no map, aren't used, but a mistake in one still stops
  the run.
- Every cell of the chosen maps is checked against its legend, even where there's no field.
- A file that's given an earlier time during a run has changed too, and `weave` stops for a changed map as
  a report does. A run that first meets a mistake, such as an unlisted code or half a line, reports that
  instead, with exit code 1. A file that's replaced with `mv` once it's open is read as it was, and
  doesn't stop the run.
- Reports follow the order of fields.csv, and give names exactly as they were written, apart from the
  spaces around them. A mistake in the study leaves no report, and no new file of histories.
- `--out` can't be inside the study's folder, and a link in that folder can't lead out of it.
- If `weave` is interrupted, it leaves a hidden file beside `--out`, until the next save there.

### Fields
- Fields need different names. They may overlap, and each is then judged on its own.
- A boundary's points are rounded to 1/1,024 of a cell. A center that's exactly on an edge belongs to
  the field east of it, or south of it if the edge runs east to west.
- A boundary that's off the map by half a cell or more is refused, so that no field is judged on just
  some of its cells.

### Sequences and parts
- A cloudy cell is one of the cells that the share is taken of, and it never agrees with a crop.
- A field's usual crops are the first choice of a crop for each year that leaves the required share:
  earliest year first, and in a year the commoner crop, then the lower code. So they're the commonest
  crops, if those will do. If not, a search tries others in the years that are cloudy enough for it to
  help. One crop in one year is a try, and after 10,000 tries with no answer, the field is `cloudy`.
- If two years are equally cloudy, the earlier is left out of a sequence first.
- Cells are in one patch only if they're joined by their sides, and a lone cell is never a part.
- A cloud can turn `mixed` into `divided`. A field that's 30% wheat, 30% canola and 40% specks is
  `divided` if a cloud hides the specks.

### Returns and plantings
- A year with no map counts toward an interval.
- Returns are looked for only inside fields. A boundary around the whole map finds the rest, but takes
  about 20 bytes a cell on noisy maps. That's 10 GB for a province.
- `divided` can list a year that `plantings` calls `whole` or `cloudy`.
- A lone cell is a planting only if it's all that's left of the field, and is `--part` percent of the
  boundary's cells. But one cell can make `too_soon` say `yes`, if it's `--part` percent of `field_cells`,
  and the cells that repeat needn't be joined.
- `too_soon` can be `?` with no cloud at all. The cells that had the crop before may be too many for a
  `no`, but too scattered to have been a planting, or too few in any one year for a `yes`.
- A cloudy cell is never left out by `--ignore`, even if it's water in every other year. So a year with
  only water and clouds is `cloudy` if the clouds cover `--part` percent of the field, and else `empty`.
- A cloud may hide any ignored name, even one that its year's legend doesn't list.
