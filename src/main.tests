// These tests run the real main on a simulated machine.
import codec
import sim
import server/scenarios {
  CommandResult, check_all_or_nothing, main_host, read_file, read_file_bytes, remove_file,
  run_command, write_file,
}

const grid_header = "columns,rows,left,top,cell_size\n"

const small_fields = """
  field,boundary
  "south, all","POLYGON ((0 0, 3 0, 3 1, 0 1, 0 0))"
  -7a,"POLYGON ((2 1, 3 1, 3 2, 2 2, 2 1))"
  sliver,"POLYGON ((0 0, 3 0, 3 0.4, 0 0))"
  """

// Each hex digit is one cell, and spaces separate the rows.
fn write_map(year: Int, cells: Str) {
  write_file("s/maps/{year}.map", codec.from_hex(cells.replace(" ", "")) else panic("it's hex"))
}

// Runs a test beside a study of 3 by 2 cells, whose two years use different codes.
fn with_study(scene: fn()) {
  scenarios.run(main, autostart: false, () => {
    write_file("s/grid.csv", "{grid_header}3,2,0,2,1\n")
    write_file("s/crops.csv", "code,crop\n1,wheat\n2,canola\n3,peas\n")
    write_file(
      "s/legends.csv",
      "year,code,crop\n2019,0,wheat\n2019,7,canola\n2019,15,?\n2020,7,peas\n2020,1,canola\n",
    )
    write_file("s/fields.csv", small_fields)
    write_map(2019, "07f9 0009")
    write_map(2020, "1779 1179")
    scene()
  })
}

fn saved_words() -> List<u64>? { (try read_file_bytes("out")).load_le64s(word => word) }

fn mistake(message: Str) -> CommandResult {
  CommandResult { exit_code: 1, stderr: "weaver: {message}\n" }
}

test "mistakes on the command line" with scenarios {
  with_study(() => {
    expect run_command("weave s -o out --from 2021")
      == mistake("maps: there's no YEAR.map for any of the chosen years")
    expect run_command("weave s -o s/maps/2019.map")
      == mistake("--out has to be outside the study, so that it can't replace an input")
    expect run_command("weave x -o out")
      == CommandResult { exit_code: 2, stderr: "weaver: \"x/grid.csv\": no such file or folder\n" }
  })
}

fn printed(lines: [Text]) -> CommandResult { CommandResult { stdout: lines.join("\n") + "\n" } }

const returns_columns =
  "field,crop,planted,returned,cells,first_row,last_row,first_column,last_column"

test "mistakes in the intervals" with scenarios {
  with_study(() => {
    expect run_command("returns s --interval 2 --crop rye=3")
      == mistake(`--crop: "rye" isn't a crop in crops.csv`)
    expect run_command("returns s --interval 2 --crop peas=3 --crop peas=4")
      == mistake("--crop: peas is given twice")
    for options in ["", "--interval 0", "--interval 2 --crop peas=0"] {
      expect run_command("returns s {options}").exit_code == 2
    }
  })
}

// Runs a test beside a study of two fields, which has maps for 2021 to 2023.
fn with_three_years(scene: fn()) {
  scenarios.run(main, autostart: false, () => {
    write_file("s/grid.csv", "{grid_header}4,2,0,2,1\n")
    write_file("s/crops.csv", "code,crop\n1,wheat\n2,canola\n3,peas\n4,barley\n")
    write_file(
      "s/legends.csv",
      "year,code,crop\n2021,4,wheat\n2021,5,canola\n2022,5,wheat\n2022,6,canola\n"
        + "2023,7,canola\n2023,3,peas\n",
    )
    write_file(
      "s/fields.csv",
      """
        field,boundary
        west,"POLYGON ((0 2, 2 2, 2 0, 0 0, 0 2))"
        east,"POLYGON ((2 2, 4 2, 4 0, 2 0, 2 2))"
        """,
    )
    write_map(2021, "5544 5544")
    write_map(2022, "5566 5566")
    write_map(2023, "7733 7733")
    scene()
  })
}

fn warnings(years: [Int]) -> Text {
  years.map(year => "weaver: {year} has no map, so it counts as unseen\n").join("")
}

// A name of over 255 bytes sends a field to the plain code.
fn write_one_field(name: Str, columns: Int) {
  ring = "0 2, {columns} 2, {columns} 0, 0 0, 0 2"
  write_file("s/grid.csv", "{grid_header}{columns},2,0,2,1\n")
  write_file("s/crops.csv", "code,crop\n1,wheat\n2,canola\n3,peas\n4,barley\n")
  write_file("s/fields.csv", "field,boundary\n{name},\"POLYGON (({ring}))\"\n")
}

// Runs a test beside a study of two rows, whose one field is called home. Each map is a year and
// its cells.
fn with_home(columns: Int, legends: Str, maps: [(Int, Str)], scene: fn()) {
  scenarios.run(main, autostart: false, () => {
    write_one_field("home", columns)
    write_file("s/legends.csv", "year,code,crop\n{legends.words().list().join("\n")}\n")
    for (year, cells) in maps { write_map(year, cells) }
    scene()
  })
}

// Checks a report, and then that it's the same once long names have made every field large.
fn expect_plantings(options: Str, lines: [Text], missing_years: [Int] = []) {
  expected = CommandResult { ..printed(lines), stderr: warnings(missing_years) }
  expect run_command("plantings s{options}") == expected

  long = "-".repeat(256)
  fields = (read_file("s/fields.csv") else "").trim().replace("\n", "\n{long}")
  write_file("s/fields.csv", fields)
  large = run_command("plantings s{options}")
  expect CommandResult { ..large, stdout: large.stdout.replace(long, "") } == expected
}

const plantings_columns = "field,year,verdict,crop,cells,field_cells"
const rotation_columns = "{plantings_columns},too_soon,last_planted,repeated"

test "plantings refuses --crop without --interval, and fails as the other reports do"
    with scenarios {
  with_study(() => {
    refused = run_command("plantings s --crop canola=4")
    expect (refused.exit_code, refused.stdout) == (2, "") and refused.stderr.contains("--interval")
    for options in ["--share 50", "--part 51", "--interval 0", "--interval 2 --min-cells 2"] {
      expect run_command("plantings s {options}").exit_code == 2
    }

    expect run_command("plantings s --interval 2 --crop rye=3")
      == mistake(`--crop: "rye" isn't a crop in crops.csv`)
    expect run_command("plantings s --interval 2 --crop peas=3 --crop peas=4")
      == mistake("--crop: peas is given twice")

    write_map(2020, "1779 1109")
    expect run_command("plantings s") == mistake(
      "maps/2020.map: row 1, column 2 has code 0, which legends.csv doesn't list for 2020"
    )
  })
}

// The west half of home has a crop with this name in both years, and the east half has canola.
fn with_crop_named(name: Str, scene: fn()) {
  with_home(4, "", [(2020, "6644 6644"), (2021, "7755 7755")], () => {
    write_file("s/crops.csv", "code,crop\n1,wheat\n2,canola\n3,water\n4,{name}\n")
    write_file(
      "s/legends.csv",
      "year,code,crop\n2020,4,canola\n2020,6,{name}\n2021,5,canola\n2021,7,{name}\n",
    )
    scene()
  })
}

test "--crop can name a crop with = in it" with scenarios {
  with_crop_named("bush (>=30%)", () => {
    expect run_command("returns s --interval 3 --crop 'bush (>=30%)=1'")
      == printed([returns_columns, "home,canola,2020,2021,4,0,1,2,3"])
    expect run_command("returns s --interval 3 --crop 'bush (>=50%)=1'")
      == mistake(`--crop: "bush (>=50%)" isn't a crop in crops.csv`)
    expect_plantings(" --interval 3 --crop 'bush (>=30%)=1'", [
      rotation_columns,
      "home,2020,divided,canola,4,8,?,,",
      "home,2020,divided,bush (>=30%),4,8,no,,",
      "home,2021,divided,canola,4,8,yes,2020,4",
      "home,2021,divided,bush (>=30%),4,8,no,,",
    ])
  })
}

table NamePiece | text: Str {
  letter        | "x"
  digit         | "1"
  equals        | "="
  dash          | "-"
  two_words     | "a b"
  accent        | "é"
}

type NamePieces = List<NamePiece> where 1 <= it.size <= 5

test "an option can name any crop in crops.csv, and means just what it would for a plain name" (
  pieces: NamePieces,
) with scenarios {
  name = pieces.map(piece => piece.text).join("")
  (command, years) = each(
    ("returns s --interval 3 --crop", "=1"),
    ("plantings s --interval 1 --crop", "=2"),
    ("plantings s --ignore", ""),
  )
  var expected = CommandResult {}
  with_crop_named("bush", () => { expected = run_command("{command}=bush{years}") })
  with_crop_named(name, () => {
    expect run_command("{command}='{name}{years}'")
      == CommandResult { stdout: expected.stdout.replace("bush", name) }
  })
}

test "--crop needs a name, and years after its last =" with scenarios {
  command = each("returns", "plantings")
  with_crop_named("a=1", () => {
    for value in ["a", "=1", "a=1=", "a=1=0", "a=1=x", "a=1=1.5", "a=1={"9".repeat(20)}"] {
      refused = run_command("{command} s --interval 2 --crop {value}")
      expect (refused.exit_code, refused.stdout) == (2, "") and refused.stderr.contains("--crop")
    }

    expect run_command("{command} s --interval 2 --crop a=1")
      == mistake(`--crop: "a" isn't a crop in crops.csv`)
  })
}
