// Lets a test draw a study, and run the real main beside it on a simulated machine.
import codec
import file_details
import system { FileTime }
import server/scenarios { CommandResult, read_file, read_file_bytes, run_command, write_file }
import ./main

// Each map is its year, its legend and its cells, as in (2021, "4 wheat, f ?", "44f 444"). A hex
// digit is one cell, and spaces separate the rows, from north to south.
//
// The grid has the first map's size, or one cell if there's no map. Its cells are 1 by 1, and its
// southwest corner is at 0 0.
pub data Drawing {
  maps: List<(Int, Text, Text)>,
  crops: List<Text> = ["wheat", "canola", "peas", "barley"],  // Their codes count from 1.
  fields: List<Text>? = none,  // Lines of fields.csv. With none, one called home covers the grid.
}

// Runs a test beside a folder called s, which holds the study.
pub fn with_study(study: Drawing, scene: fn()) {
  picture = (study.maps.first()?.2 else "0").words().list()
  (columns, rows) = (picture[0].size, picture.size)
  crops = List.filled_by(study.crops.size, at => "{at + 1},{study.crops[at]}")
  legends = study.maps.flat_map(((year, legend, _)) => legend_lines(year, legend))
  fields = study.fields else [rectangle("home", 0, 0, columns, rows)]
  scenarios.run(main.main, autostart: false, () => {
    write_sheet("grid", "columns,rows,left,top,cell_size", ["{columns},{rows},0,{rows},1"])
    write_sheet("crops", "code,crop", crops)
    write_sheet("legends", "year,code,crop", legends)
    write_sheet("fields", "field,boundary", fields)
    for (year, _, cells) in study.maps { write_map(year, cells) }
    scene()
  })
}

fn write_sheet(name: Str, header: Str, lines: [Text]) {
  write_file("s/{name}.csv", "{header}\n{lines.map(line => "{line}\n").join("")}")
}

fn legend_lines(year: Int, legend: Str) -> List<Text> {
  legend.split_text(", ").map(entry => {
    "{year},{entry[0].to_digit(16) else panic("it's hex")},{entry[2..]}"
  })
}

// Writes a year's map, over any that's there. A row that ends halfway through a byte is padded with
// a 9, which no test's legend lists.
pub fn write_map(year: Int, cells: Str) {
  digits = cells.words().map(row => row.pad_end(row.size.round_up(2), '9')).join("")
  write_file("s/maps/{year}.map", codec.from_hex(digits) else panic("it's hex"))
}

// Gives a file a time that's this far from the middle of a second, as `cp -p` might.
pub fn set_time(path: Path, nanoseconds: Int) {
  time = FileTime.from_nanos(1_700_000_000_500_000_000 + nanoseconds)
  file_details.set_times(path, time, time)
}

// A name of over 255 bytes makes any field large, and so sends it to the plain code.
pub const long_name = "-".repeat(256)

// A line of fields.csv.
pub fn rectangle(name: Str, west: Int, south: Int, east: Int, north: Int) -> Text {
  ring = "{west} {north}, {east} {north}, {east} {south}, {west} {south}, {west} {north}"
  "{name},\"POLYGON (({ring}))\""
}

// A common legend that also has land that isn't farmed.
pub const prairie_cover: List<Text> = ["wheat", "canola", "water", "trees"]

// The two years use different codes. One field's name needs quotes, and one has no cells.
pub const two_years = Drawing {
  maps: [(2019, "0 wheat, 7 canola, f ?", "07f 000"), (2020, "7 peas, 1 canola", "177 117")],
  crops: ["wheat", "canola", "peas"],
  fields: [
    `"south, all","POLYGON ((0 0, 3 0, 3 1, 0 1, 0 0))"`,
    `-7a,"POLYGON ((2 1, 3 1, 3 2, 2 2, 2 1))"`,
    `sliver,"POLYGON ((0 0, 3 0, 3 0.4, 0 0))"`,
  ],
}

// Canola comes back to the west field after two years.
pub const three_years = Drawing {
  maps: [
    (2021, "4 wheat, 5 canola", "5544 5544"),
    (2022, "5 wheat, 6 canola", "5566 5566"),
    (2023, "7 canola, 3 peas", "7733 7733"),
  ],
  fields: [rectangle("west", 0, 0, 2, 2), rectangle("east", 2, 0, 4, 2)],
}

pub fn mistake(message: Str) -> CommandResult {
  CommandResult { exit_code: 1, stderr: "weaver: {message}\n" }
}

// The histories that `weave -o out` saved.
pub fn saved_words() -> List<u64>? { (try read_file_bytes("out")).load_le64s(word => word) }

pub fn printed(lines: [Text]) -> CommandResult { CommandResult { stdout: lines.join("\n") + "\n" } }

// What a run says of the years that have no map.
pub fn warnings(years: [Int]) -> Text {
  years.map(year => "weaver: {year} has no map, so it counts as unseen\n").join("")
}

pub const returns_columns =
  "field,crop,planted,returned,cells,first_row,last_row,first_column,last_column"

pub const plantings_columns = "field,year,verdict,crop,cells,field_cells"
pub const rotation_columns = "{plantings_columns},too_soon,last_planted,repeated"

// Checks a report, and then that it's the same once long names have made every field large.
pub fn expect_plantings(options: Str, lines: [Text], missing_years: [Int] = []) {
  expected = CommandResult { ..printed(lines), stderr: warnings(missing_years) }
  expect run_command("plantings s {options}") == expected

  fields = (read_file("s/fields.csv") else "").trim().replace("\n", "\n{long_name}")
  write_file("s/fields.csv", fields)
  large = run_command("plantings s {options}")
  expect CommandResult { ..large, stdout: large.stdout.replace(long_name, "") } == expected
}
