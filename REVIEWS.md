# Reviews

## 2027-01-09, of 1474bf5

### Bugs, worst first
**1. A hole that reaches past its field's edge gives the field its neighbor's cells.** In a copy of
example/, give NW-12 a hole, such as a slough that it shares with NE-12 and that was traced whole:

    NW-12,"POLYGON ((500000 5600000, 500800 5600000, 500800 5599200, 500000 5599200, 500000 5600000), (500600 5599800, 501200 5599800, 501200 5599400, 500600 5599400, 500600 5599800))"

The outer ring has columns 0 to 3, and the hole has columns 3 to 5 of rows 1 and 2. By rule 7, a field is
judged on the cells inside its boundary and on no others. So the right answer is
`NW-12,14,agreed,13,wheat,canola,peas,?,wheat`, with no return of canola, which is what the program gives
when the hole is drawn as a notch. Strict WKT forbids such a hole, so exit code 1 would be right too.

The program gives the field 18 cells, though its outer ring holds only 16. With exit code 0 and no
warning, it blames NW-12 for NE-12's canola:

    sequences               NW-12,18,divided,,,,,,
    returns --interval 3    NW-12,canola,2020,2022,4,1,2,4,5
    plantings --interval 3  NW-12,2022,divided,canola,4,18,yes,2020,4

A cell that's in two holes is counted too. In that outer ring, the hole
`(500200 5599800, 500600 5599800, 500600 5599400, 500200 5599400, 500200 5599800)` leaves 12 cells, but 16
if it's listed twice. Two holes of 4 cells that share one leave 10, and not 9.

**2. `--crop` can't name a crop that has `=` in its name.** This one is minor. In a copy of example/, rename
`grass` to `bush (>=30%)` in crops.csv and legends.csv, and run
`returns STUDY --interval 3 --crop 'bush (>=30%)=1'`. README.md says that `--crop NAME=YEARS` gives a crop
its own interval, and the name is accepted everywhere else, so the report should be as with `grass=1`. The
program says `--crop has to be an integer`, with exit code 2. So does `plantings`.

### For the owner to decide
Each of these was tried. None is counted as a bug, but each could hurt a user.
- **Should a flooded field be judged on a speck?** 26 by 26 cells are canola in 2020. In 2021 they're water,
  but for one that's classed as canola. `plantings --interval 3 --ignore water` gives
  `2021,whole,canola,1,1,yes,2020,1`. That follows the ticket, but one wrong cell makes the accusation.
- **Should a cloud hide a return from `--min-cells`?** 16 cells are canola in 2020, 2021 and 2022.
  `returns --interval 3 --min-cells 10` lists 16 cells if 2021 is clear, or has no map. If it's half clouded
  it lists nothing, since 2022's 16 cells are split into two rows of 8, by the year they were last seen.
- **NOTES.md's open question stands.** With 3 of 16 cells repeating, 4 clouded and `--part 25`, adding
  `--ignore water` turns a `no` into `?`, even if no map has any water.
- **Should a map be allowed to link to another folder of its study?** `maps/2024.map`, as a link to
  `../raw/2024.map`, is denied with exit code 2, and advice about package.stet. NOTES.md only forbids a link
  that leads out of the study, and `fields.csv` can be a link to `raw/fields.csv`.
- **Should replacing a map with `mv` stop a run?** The run ends with exit code 0, and the old map's answers.
- **Is the search for usual crops fast enough?** With 60 to 80% cloud in all 16 years, 15% of the cells wrong
  and `--share 51`, `sequences` took 14 s on 10,000 fields, against 0.02 s with `--share 80`. That would be
  15 minutes for a province. It stayed fast when no more than half of the years were cloudy.

### What was tried
- All five commands, against a separate plain version, on 16,000 random studies, with no difference. They
  had ties, clouds, missing years, `--ignore`, odd names, small and large fields, and edges through centers.
  That version counted holes as the program does, so bug 1 was found by hand.
- Maps of a million rows or a million columns, with fields at each size limit. slow/province.py meets
  README.md's figures. One boundary around the province took up to 26 s and 10 GB. The province as 160,000
  fields, each of four parcels far apart, took up to 38 s and 3 GB.
- Files that were cut short, empty, doubled, linked, touched during a run, or had bare CRs. A study inside
  another. `weave` to links, pipes, a socket and a full disk, twice at once, and interrupted. No data was lost.
- The search's limit of 10,000 tries, and a cloud that turns `mixed` into `divided`. Both are as NOTES.md says.

## 2027-01-09, a second review, of 4b7f4ea

### Bugs
No new bug was found. The two above are still there, since the code hasn't changed.

### For the owner to decide
Each of these was tried, and ends with exit code 0 and no warning. None breaks a written rule, but each
could hurt a user. The made-up fields have 26 by 26 cells.
- **Should `too_soon` say `no` of a planting that's all on repeated ground?** Canola is on columns 0 to 5
  in 2023. It was on columns 0 and 1 in 2020, on 2 and 3 in 2021, and on 4 and 5 in 2022.
  `plantings --interval 4` gives canola's row `156,676,no`, though all 156 cells came back too soon, which
  is 23% of the field. No one earlier year has `--part` percent. One year is enough to show it, too: a strip
  of 78 cells that's canola twice running, with 7 different cells wrongly classed each time, gets `no`
  with `--interval 2`. Of its 71 cells, 64 repeat.
- **Should a field that's farmed in strips have no plantings?** Its strips are two cells wide, and every
  other one is canola in both 2020 and 2021. `plantings --interval 2` gives `mixed,?` for both years, with no
  `too_soon`, and `divided` lists nothing. Yet `returns` finds 364 cells, which is 54% of the field.
  With `--part 7` it's `divided` and `yes`, but nothing tells the analyst to try that.
- **Should `returns --from` say that it didn't look at the earlier maps?** On the example,
  `returns --interval 3 --from 2024` prints just its header, though SW-12's canola came back in 2024 and
  2022's map is in the folder. NOTES.md says so, but it reads as a clean audit of 2024.
- **Should a last year that has a legend but no map be named?** In a copy of example/, run
  `gzip maps/2024.map`. SW-12 turns from `divided` to `agreed` and loses its return, and nothing mentions
  2024. A year in the middle would have been named, as would this one with `--to 2024`.
- **Should a field that was seen in two halves be `agreed`?** It's all wheat in 2020. In 2021 its west half
  is wheat and its east half canola, and a cloud hides the first 16 rows. `sequences` gives
  `676,agreed,546,wheat,?`, and `divided` lists nothing, though a patch of 130 cells was seen of each crop.
  With 15 rows hidden it's `divided`.
- **Should a change to fields.csv stop a run, as a change to a map does?** The province's was still being
  written, a line at a time, during six runs of `sequences`. One stopped at an unclosed quote. The other
  five reported on between 177,030 and 447,827 of its 640,000 fields.
- **Should a ring that overlaps itself be refused?** If NE-12's points are listed twice over in its one
  ring, the field is `empty`, and its return is lost. A ring that loops over its own ground loses the cells
  that it encloses twice. Strict WKT forbids both, as it does the holes in bug 1 above.

### What was tried
- 90,000 boundaries in 1,500 studies, against a separate version in exact arithmetic that subtracts holes,
  with no difference in any count or box. They had degrees, feet, negative coordinates, up to 12 decimals,
  700 points, sound holes, overlapping parcels, and names at the size limits, on 1 to 9 cores.
- Every command with AVX2 in place of AVX-512, on five of test/limits.py's studies, and `sequences`, `returns`
  and `weave` on the province with 1 to 64 cores. The bytes were the same.
- The ticket's promise: without `--ignore`, `plantings` on the province prints the same bytes as 51f0762,
  and is as fast. Cut into fields of 64 to 270 cells a side, the province took at most 74 s.
- The province's fields.csv shuffled, with line breaks in a column of notes, with a name repeated at its end,
  and with 200,000 parcels in one field. None took over 6 s.
- About 40 ways of saving the CSV files, and odd names for the study, its crops and stray files in maps/.
  Each was read rightly or refused. A file in Windows-1252 is refused with exit code 2, and no line number.
- Readers that waited for two minutes, runs that were suspended or signaled, a full or closed standard
  output, a limit on file size, and `--out` as a hard link to a map. Each run gave the right bytes or failed,
  and no file was harmed.
