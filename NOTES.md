# Notes

## Open questions
- **Is 16 years enough?** SPEC.md asks for one history word for each cell, and a 64-bit word holds 16
  half-bytes. A longer study is refused, and the analyst picks up to 16 years of it.
- **Do returns outside every field matter?** "Places" is taken to mean parts of fields, since those
  are what's insured. A boundary around the whole map finds the rest, but it's held in memory whole,
  at about 20 bytes a cell on noisy maps. That's 10 GB for a province.
- **Is a cloudy cell one of the cells that have to agree?** It's taken to be, and it never agrees
  with a crop. That's the safer reading, but it leaves some cloudy fields without a sequence.
- **May a cloud turn a mixed field into a divided one?** It can, since parts only have to hold the
  share of the cells that were seen. A field that's 30% wheat, 30% canola and 40% specks is `mixed`, and
  is `divided` if a cloud hides the specks. Measuring against the whole field would stop that, but
  would miss real divisions in cloudy years.
- **Should `--from` or `--to` need a map for that very year?** They don't. If 2024's map is missing, or
  is named 2024.MAP, `--to 2024` ends at the map before it with no warning. Only gaps get one.
- **What are the files' formats?** SPEC.md gives none, so README.md defines them.

## Rules that must always hold
1. A cell's history holds exactly the translated code for each year, as a plain version would give.
2. A code that its year's legend doesn't list is never guessed at. The run stops and says where it is.
3. A cloudy or missing year never counts as evidence that a crop was repeated.
4. Every crop that was seen to return too soon in a field is reported, and no other.
5. A field gets one sequence only when the required share of its cells agree.
6. Clouds never make a field look divided or mixed, if it would have a sequence without them. Nor is a
   cloud ever a part.
7. A field is judged on the cells inside its boundary, and on no others.

## Other rules that a user would notice
- The years run from the first chosen map to the last. A year between them with no map is unseen, and
  still counts toward an interval. Nothing is known of returns from before the first.
- Files in maps/ that are hidden or don't end in .map are ignored. Legends for other years aren't used,
  but a mistake in one still stops the run.
- Every cell of the chosen maps is checked against its legend, even where there's no field.
- If a map's size or time changes during a run, the run stops with exit code 2.
- A boundary's points are rounded to 1/1,024 of a cell. A center that's exactly on an edge belongs to
  the field east of it, or south of it if the edge runs east to west.
- A boundary that's off the map by half a cell or more is refused, so that no field is judged on just
  some of its cells.
- Fields need different names. They may overlap, and each is then judged on its own.
- Cells are in one patch only if they're joined by their sides, and a lone cell is never a part.
- A year's usual crop is the commonest that was seen, and a tie goes to the lower code. If that leaves
  too few cells agreeing, rarer crops are tried in the years that are cloudy enough for it to help.
  After 10,000 tries with no answer, the field is `cloudy`.
- If two years are equally cloudy, the earlier is left out of a sequence first.
- Reports follow the order of fields.csv, and give names exactly as they were written, apart from the
  spaces around them. A mistake in the study leaves no report, and no new file of histories.
- `--out` can't be inside the study's folder, and a link in that folder can't lead out of it.
- If `weave` is interrupted, it leaves a hidden file beside `--out`, until the next save there.
