# Crop History Weaver

`weaver` is a command for the analysts at a prairie crop insurer. They have one crop map for each year,
with a legend that keeps changing, and they need to know what was planted on each field, and whether a
crop came back sooner than its rotation allows. `weaver` recodes the maps to one legend, weaves them into
a history for each cell, and prints its reports on the fields as CSV. A cloud or a missing map never
counts as evidence that a crop was repeated.

## A first report
An analyst puts the maps, their legends and the fields' boundaries in one folder, which is called a
*study*. The one in example/ has four fields of 16 cells. From the top of this project, build the program
with `stet build -o tmp/weaver`, and ask what was planted:

    $ tmp/weaver plantings example
    field,year,verdict,crop,cells,field_cells
    NW-12,2020,whole,wheat,16,16
    NW-12,2021,whole,canola,15,16
    NW-12,2022,whole,peas,16,16
    NW-12,2023,cloudy,?,,16
    NW-12,2024,whole,wheat,16,16
    NE-12,2020,whole,canola,16,16
    NE-12,2021,whole,wheat,16,16
    NE-12,2022,whole,canola,16,16
    NE-12,2023,cloudy,?,,16
    NE-12,2024,whole,peas,16,16
    SW-12,2020,whole,peas,16,16
    SW-12,2021,whole,wheat,16,16
    SW-12,2022,whole,canola,16,16
    SW-12,2023,cloudy,?,,16
    SW-12,2024,divided,canola,8,16
    SW-12,2024,divided,peas,8,16
    SE-12,2020,whole,grass,16,16
    SE-12,2021,cloudy,grass,4,16
    SE-12,2022,whole,grass,16,16
    SE-12,2023,cloudy,?,,16
    SE-12,2024,whole,grass,16,16

Each row is a crop that was planted on a field in a year. NW-12 was `whole` in 2021, since canola was
seen on 15 of its 16 cells, and the one that was classed otherwise doesn't matter. SW-12 was `divided`
between two crops in 2024. Clouds hid most of SE-12 in 2021, so that year is `cloudy`. So is 2023, which
has no map, as every command notes on standard error.

Start with `plantings`, since it copes with maps that have wrongly classed cells. The other commands
answer narrower questions.

| Command | What it tells you |
|-|-|
| `plantings` | What was planted on each field, year by year, and with `--interval`, whether it was too soon. |
| `sequences` | Each field's usual sequence of crops, if the same cells had every one of them. |
| `divided` | Where the parts are, in a field that was apparently divided. |
| `returns` | Where a crop returned too soon, down to single cells. |
| `weave` | Every cell's history, in a file for other programs. |

## A study's folder
Each CSV file starts with a line that names its columns.

| File | What it holds |
|-|-|
| grid.csv | One row of `columns,rows,left,top,cell_size`. A side can have up to a million cells. |
| crops.csv | The common legend, as `code,crop`, with codes from 1 to 15. |
| legends.csv | Each year's translation, as `year,code,crop`, with codes from 0 to 15. The crop is a name from crops.csv, or `?` for cloud or no data. Every code in a map has to be listed. |
| maps/YEAR.map | The cells, from north to south, with no header. A byte is two cells, with the left one in its high half. Each row starts on a new byte. |
| fields.csv | `field,boundary`, where a boundary is a WKT `POLYGON` or `MULTIPOLYGON` in the grid's units. A field has the cells of any of its polygons. |

A polygon has the cells whose centers are inside its first ring, and inside none of its holes. Holes may
overlap, or reach past that ring. A ring loses any ground that it encloses twice.

If the size or time of a map or of fields.csv changes after a report has opened it, and before every field
is judged, the run stops with exit code 2 and no report. An unfinished fields.csv that doesn't change
meanwhile can't be detected, and the report then has just the fields that are in it.

## The commands
The years run from `--from YEAR` to `--to YEAR`, and an end that isn't given is the first or last
chosen map's year. A year with no map is unseen, and needs no legend. There can be up to 16 years,
counting those, and at least one has to have a map.

Rows and columns count from 0 at the top left. The exit code is 1 for a mistake in the study, or an
option that doesn't fit it, and 2 for any other bad option, or a file that can't be read or written.

`plantings`, `sequences` and `divided` take two percentages. `--share` is how much of a field has to agree,
which is 80 by default and always over 50. A connected patch of one crop is *large* if it has at least
`--part` percent of its field, which is 10 by default. Narrow strips need a lower `--part`, since each
strip is a patch of its own.

### plantings
`plantings` judges each year on its own. A crop is a *planting* if it was seen on `--share` percent of
the field, or on a large patch. Each planting has one row, whose `cells` are all that were seen with the
crop that year. A year with no planting has one row, with `?` for its crop. Within a year, the most cells
come first, and then the lower code. A year's verdict is the first of these that fits.
- `empty`: the field has no cells, or `--ignore` leaves too few.
- `whole`: a crop was seen on `--share` percent of the field. Any other planting's row says `patch`.
- `cloudy`: some crop would reach that share if it were on all the unseen cells too.
- `divided`: the year has *parts*. Those are large patches that don't all have the same crop, and that
  together hold `--share` percent of the cells that were seen that year.
- `mixed`: none of those fits.

#### Was it planted too soon?
`--interval YEARS` gives the fewest years from one planting of a crop to the next. `--interval 3` allows
canola in 2020 and 2023, but not 2022. `--crop NAME=YEARS` gives a crop its own interval. The years are
what follows the last `=`, so a name may have one.

With `--interval`, a planting is compared with each earlier year that's fewer than its crop's interval
before it. Years before the first chosen one count as wholly unseen. The report gains a column called
`too_soon`, which is the first of these that fits.
- `yes`: in such a year the crop was a planting too, and `--part` percent of the field's cells were
  seen with it both then and now. `last_planted` is the latest year like that, and `repeated` counts
  the cells that were seen with it now and in any of them.
- `no`: few cells would have the crop now and in any of those years, even if it were on every unseen
  cell. Counted once each, they're under `--part` percent of the field, and no more than half of the
  row's `cells`. An interval of 1 always gives `no`.
- `?`: neither of those fits, so the maps can't tell.

Here grass may be grown every year, and any other crop once in three. Canola came back too soon on NE-12
and on half of SW-12. Most other answers are `?`, since the interval reaches back to a year with no map.

    $ tmp/weaver plantings example --interval 3 --crop grass=1
    field,year,verdict,crop,cells,field_cells,too_soon,last_planted,repeated
    NW-12,2020,whole,wheat,16,16,?,,
    NW-12,2021,whole,canola,15,16,?,,
    NW-12,2022,whole,peas,16,16,no,,
    NW-12,2023,cloudy,?,,16,,,
    NW-12,2024,whole,wheat,16,16,?,,
    NE-12,2020,whole,canola,16,16,?,,
    NE-12,2021,whole,wheat,16,16,?,,
    NE-12,2022,whole,canola,16,16,yes,2020,16
    NE-12,2023,cloudy,?,,16,,,
    NE-12,2024,whole,peas,16,16,?,,
    SW-12,2020,whole,peas,16,16,?,,
    SW-12,2021,whole,wheat,16,16,?,,
    SW-12,2022,whole,canola,16,16,no,,
    SW-12,2023,cloudy,?,,16,,,
    SW-12,2024,divided,canola,8,16,yes,2022,8
    SW-12,2024,divided,peas,8,16,?,,
    SE-12,2020,whole,grass,16,16,no,,
    SE-12,2021,cloudy,grass,4,16,no,,
    SE-12,2022,whole,grass,16,16,no,,
    SE-12,2023,cloudy,?,,16,,,
    SE-12,2024,whole,grass,16,16,no,,

#### Land that isn't farmed
`--ignore NAME` leaves out what isn't farmed, as in `--ignore water --ignore trees` for sloughs and
bush. Each name is from crops.csv, and can be given once. Only `plantings` takes it.
- A cell that was seen with such a name is left out of the field for that year alone, and is in no
  patch. The name is never a planting, so giving it an interval with `--crop` changes nothing.
- `field_cells` counts the cells that are left in the row's year, cloudy ones included, and `--share`
  and `--part` are percentages of that. So 12 cells of wheat beside 4 of water are `whole`, with 12 of
  12.
- A year has no planting unless `--part` percent of all the boundary's cells were seen with names that
  aren't ignored, so a flooded field isn't judged on a speck. Such a year is `empty` if `field_cells` is
  under that percentage too. Otherwise it's `cloudy` if that fits, and else `mixed`.
- For a `yes`, the cells that repeat have to be `--part` percent of those left in the row's own year.
- A cloud may hide an ignored name, and then the field is smaller than it looks. So for a `no`, the
  percentage also has to hold if this year's clouds over the cells that can't repeat hid such a name.

### sequences
`sequences` gives each field one verdict for all its years, and is the one to say that the same cells had
every crop. Wrongly classed cells add up over the years, until too few cells match in all of them. So use
`plantings` on such maps, or to get the crops of a field that was once divided.

    $ tmp/weaver sequences example
    field,cells,verdict,agreeing,2020,2021,2022,2023,2024
    NW-12,16,agreed,15,wheat,canola,peas,?,wheat
    NE-12,16,agreed,16,canola,wheat,canola,?,peas
    SW-12,16,divided,,,,,,
    SE-12,16,agreed,16,grass,?,grass,?,grass

- `agreed`: at least `--share` percent of its cells were seen with the listed crop in every listed year,
  and were never seen to differ from each other. If only clouds are in the way, years are left out as
  `?`, cloudiest first, until that's so.
- `divided` or `mixed`: too many of its cells were seen with other crops, whatever the clouds hid. It's
  `divided` if some year has parts.
- `cloudy`: clouds left no year to list, or too little to tell whether enough cells agree.
- `empty`: it has no cells.

### divided
`divided` lists the parts of each field that has no one sequence, for each year that has parts, with the
box around each.

    $ tmp/weaver divided example
    field,year,crop,cells,first_row,last_row,first_column,last_column
    SW-12,2024,peas,8,4,7,0,1
    SW-12,2024,canola,8,4,7,2,3

### returns
`returns` lists each crop that was seen on a cell fewer than `--interval` years after it was last seen
there, with the number of such cells in the field and the box around them. It takes `--crop` as
`plantings` does, and `--min-cells` leaves out specks. It's the one to find every cell that repeated, and
where it is. To ask whether a field was planted too soon, without the specks, use `plantings`.

    $ tmp/weaver returns example --interval 3 --crop grass=1 --min-cells 2
    field,crop,planted,returned,cells,first_row,last_row,first_column,last_column
    NE-12,canola,2020,2022,16,0,3,4,7
    SW-12,canola,2022,2024,8,4,7,2,3

- `--min-cells` applies to each row, so a cloud can split a return and hide it. The cells under the cloud
  were last seen in an earlier year than the rest, and each of the two rows may be too small.
- `returns --from` doesn't look at earlier maps, so start early enough to take in the interval.

### weave
`weave` saves a little-endian 64-bit word for each cell, row by row. The first chosen year is in the
lowest four bits. Each year holds a code from crops.csv, or 0 if the cell wasn't seen.

    $ tmp/weaver weave example --out tmp/histories

## Small and large fields
A field is *small* if it has up to 255 rows and columns, and a name of up to 255 bytes. On a map of over
32,896 columns it has to have fewer rows, down to 8 at a million. Any other field is *large*.

Fast vector code judges the small fields, and plain code gives the large ones the same answers, more
slowly. A large field is held whole, at 32 bytes or more for each run of like cells, so cut a boundary
the size of a province into pieces. Plain code also finds the patches in any field of over 64 columns.

## What's proved, and what's tested
The compiler proves some rules for every input, and the rest are only tested on samples. The proofs cover
weaving the maps, and judging a field once its cells are known, whether it's small or large. They're about
runs that finish, and don't rule out a panic. `stet prove --list-claims` lists the claims.

What comes before and after is only tested: reading the options and the CSV files, finding the maps and
their legends, matching each field with its cells and its results, choosing which results a report
lists, printing the reports and the messages, and saving the histories.

- **Years.** A study's years run from `--from` to `--to`, and the missing ones are just those whose maps
  weren't found. That empty years at either end change no answer is only tested.
- **Histories.** Every history holds exactly the translated code for each year, if no map changes during
  the run, and a year with no map is unseen. Weaving a row fails just when it has an unlisted code, and
  then points to the first. Reading the maps only succeeds if each is then found with the size and the
  time that were noted for it. That they're noted when it's opened is only tested.
- **The list of fields.** No report is printed until every field has been judged, and the file that they
  were read from has then been found with the size and the time that were noted for it. As for a map,
  noting them is only tested.
- **A field's cells.** Finding them is only tested for the usual boundary, which is one ring of up to 63
  columns. Any other gets exactly the cells that are inside a polygon's first ring and none of its holes,
  so a hole never adds a cell. Each cell that's found gets its own history.
- **Sequences.** A field gets a sequence only when the required share of its cells agree, and every crop
  in it was seen on most of the field in that year. The verdict, the count and the years that are left out
  are exact, apart from telling `divided` from `mixed`, which is under Parts. A field is one of those only
  if it would have no sequence without its clouds either. Under heavy cloud, the usual crops are searched
  for in NOTES.md's order. The search gives up, and calls the field `cloudy`, just when it needs more than
  10,000 tries. That never happens to a field that was partly clouded in three years or fewer.
- **Returns.** A field's returns are exactly the early ones, each once and in order, with its count and
  its box. Neither year of a return is ever cloudy or missing, and nothing is carried over from one field
  to the next. Applying `--min-cells` to a large field is only tested.
- **Parts.** A part is always of a crop that was seen in its year, and that year has a part with another
  crop, so a cloud is never a part. If two connected patches of different crops are each large enough, and
  together hold the required share, both are found. The rest is only tested: fields that need three or
  more parts to reach the share, that no part is found where there's none, and each part's size and box.
- **Plantings.** Every year has a row, the rows are in order, and no planting is left out or listed twice.
  Neither a cloud nor an ignored name is ever listed, nor any crop in a year in which too little of the
  boundary was seen. `cells` and `field_cells` are exact. A year is `empty`, `whole` or `cloudy` just as
  described above, and is `divided` or `mixed` only if it wouldn't be `whole` without its clouds. Telling
  `divided` from `mixed` is only tested. So is leaving out specks, which means that a crop without the
  share is listed only if it has a large enough patch.
- **Too soon.** `too_soon`, `last_planted` and `repeated` are exact, if the listed plantings are right.
  A `no` never stands beside a planting if most of its cells were seen with its crop inside the interval.
  Whatever the clouds and the missing maps hid, even an ignored name, a `no` would never turn into another
  answer. If no speck was listed, its row would still be there, and a `yes` would stay a `yes`.

Two things are checked on every field, with a panic if they're false: that a small field's cells are in
order and inside its box, and that the rows that a field needs are still in memory.

The tests compare the vector code with the plain code, and that with simpler versions, on generated
fields. test/limits.py compares the two as they're built, on fields at each size limit.
test/prairie.py compares every command with a plain Python version, on 13 million cells, or on more if
you ask. `stet prove --thorough` checks the proofs, and `stet test --thorough --scripts` runs the tests.

## Speed
slow/province.py times a study of 467 million cells, 16 maps (3.7 GB, cached) and 640,000 small fields,
with noisy maps and with clean ones. These times are from one run of it, on four cores with AVX-512, and
each report was written to a file. With just AVX2, the reports take about a quarter longer.

| Command | Noisy | Clean | Memory |
|-|-|-|-|
| plantings, which prints 360 MB | 1.6 s | 1.4 s | 140 MB |
| plantings --interval 3 | 2.5 s | 2.1 s | 160 MB |
| plantings --interval 16 | 3.8 s | 4.3 s | 170 MB |
| plantings --interval 16, ignoring two names | 3.5 s | 4.0 s | 180 MB |
| sequences | 0.7 s | 0.6 s | 110 MB |
| divided | 0.7 s | 0.5 s | 100 MB |
| returns --interval 3 --min-cells 30 | 0.7 s | 0.6 s | 120 MB |
| returns --interval 3, which prints 2.2 GB and 0.9 GB | 1.7 s | 0.9 s | 330 MB and 190 MB |
| weave, which saves 3.7 GB | 1.4 s | 1.5 s | 10 MB |

If the province is all in fields of over 64 columns, and each has many crops every year, `plantings` can
take half a minute, or over two with `--part 1`.

fields.csv is read fastest if its header is `field,boundary`, and each boundary is one ring of plain
decimals. If a cell has a line break in it, the file may have to be read whole, on one core.

## A guide to src/
A report starts in main.stet, which reads the options and opens the study. roster.stet reads fields.csv.
survey.stet then sweeps down the maps, and as it passes each field, question.stet hands that to the plain
code or to the vector code. Read the plain version of a rule first, since the vector version has to give
the same answers.

| Job | Plain code, for large fields | Vector code, for small fields |
|-|-|-|
| Finding a field's cells | field, shape, gathering | outline, footprint, window |
| Holding their histories | run_length | plot |
| `sequences` | sequence, doubt | tally |
| `divided` | division | parts |
| `returns` | rotation | repeats |
| Writing the rows | report | notes, printer |

`plantings` is written once for both sizes. planting.stet gives the verdicts, replanting.stet gives
`too_soon`, and both measure a field through land.stet and census.stet.

study.stet opens the folder, with grid.stet and legend.stet for its CSV files. weave.stet turns a row of
every map into the words of history.stet, and saving.stet writes them out for `weave`. Each of the other
modules says what it's for in its first line.

A claim stands at the top of its function, and src/proofs/ has the longer proofs. A module's tests are
beside it, in a .tests file, and they draw fields with pictures.tests. The tests that run whole commands
are in main.tests and src/commands/, by subject, and they draw studies with studies.tests. The scripts in
test/ run the built program.
