// Reading the command line. commands/ has the rest of the tests that run the real main.
import server/scenarios { CommandResult, run_command }
import ./studies {
  Drawing, expect_plantings, mistake, printed, returns_columns, rotation_columns, two_years,
  with_study, write_map,
}

test "mistakes on the command line" with scenarios {
  with_study(two_years, () => {
    expect run_command("weave s -o out --from 2021")
      == mistake("maps: there's no YEAR.map for any of the chosen years")
    expect run_command("weave s -o s/maps/2019.map")
      == mistake("--out has to be outside the study, so that it can't replace an input")
    expect run_command("weave x -o out")
      == CommandResult { exit_code: 2, stderr: "weaver: \"x/grid.csv\": no such file or folder\n" }
  })
}

test "mistakes in the intervals" with scenarios {
  with_study(two_years, () => {
    expect run_command("returns s --interval 2 --crop rye=3")
      == mistake(`--crop: "rye" isn't a crop in crops.csv`)
    expect run_command("returns s --interval 2 --crop peas=3 --crop peas=4")
      == mistake("--crop: peas is given twice")
    for options in ["", "--interval 0", "--interval 2 --crop peas=0"] {
      expect run_command("returns s {options}").exit_code == 2
    }
  })
}

test "plantings refuses --crop without --interval, and fails as the other reports do"
    with scenarios {
  with_study(two_years, () => {
    refused = run_command("plantings s --crop canola=4")
    expect (refused.exit_code, refused.stdout) == (2, "") and refused.stderr.contains("--interval")
    for options in ["--share 50", "--part 51", "--interval 0", "--interval 2 --min-cells 2"] {
      expect run_command("plantings s {options}").exit_code == 2
    }

    expect run_command("plantings s --interval 2 --crop rye=3")
      == mistake(`--crop: "rye" isn't a crop in crops.csv`)
    expect run_command("plantings s --interval 2 --crop peas=3 --crop peas=4")
      == mistake("--crop: peas is given twice")

    write_map(2020, "177 110")
    expect run_command("plantings s") == mistake(
      "maps/2020.map: row 1, column 2 has code 0, which legends.csv doesn't list for 2020"
    )
  })
}

// The west half of home has a crop with this name in both years, and the east half has canola.
fn home_with_crop(name: Str) -> Drawing {
  Drawing {
    maps: [(2020, "4 canola, 6 {name}", "6644 6644"), (2021, "5 canola, 7 {name}", "7755 7755")],
    crops: ["wheat", "canola", "water", name],
  }
}

test "--crop can name a crop with = in it" with scenarios {
  with_study(home_with_crop("bush (>=30%)"), () => {
    expect run_command("returns s --interval 3 --crop 'bush (>=30%)=1'")
      == printed([returns_columns, "home,canola,2020,2021,4,0,1,2,3"])
    expect run_command("returns s --interval 3 --crop 'bush (>=50%)=1'")
      == mistake(`--crop: "bush (>=50%)" isn't a crop in crops.csv`)
    expect_plantings("--interval 3 --crop 'bush (>=30%)=1'", [
      rotation_columns,
      "home,2020,divided,canola,4,8,?,,",
      "home,2020,divided,bush (>=30%),4,8,no,,",
      "home,2021,divided,canola,4,8,yes,2020,4",
      "home,2021,divided,bush (>=30%),4,8,no,,",
    ])
  })
}

table NamePiece | text: Str {
  letter        | "x"
  digit         | "1"
  equals        | "="
  dash          | "-"
  two_words     | "a b"
  accent        | "é"
}

type NamePieces = List<NamePiece> where 1 <= it.size <= 5

test "an option can name any crop in crops.csv, and means just what it would for a plain name" (
  pieces: NamePieces,
) with scenarios {
  name = pieces.map(piece => piece.text).join("")
  (command, years) = each(
    ("returns s --interval 3 --crop", "=1"),
    ("plantings s --interval 1 --crop", "=2"),
    ("plantings s --ignore", ""),
  )
  var expected = CommandResult {}
  with_study(home_with_crop("bush"), () => { expected = run_command("{command}=bush{years}") })
  with_study(home_with_crop(name), () => {
    expect run_command("{command}='{name}{years}'")
      == CommandResult { stdout: expected.stdout.replace("bush", name) }
  })
}

test "--crop needs a name, and years after its last =" with scenarios {
  command = each("returns", "plantings")
  with_study(home_with_crop("a=1"), () => {
    for value in ["a", "=1", "a=1=", "a=1=0", "a=1=x", "a=1=1.5", "a=1={"9".repeat(20)}"] {
      refused = run_command("{command} s --interval 2 --crop {value}")
      expect (refused.exit_code, refused.stdout) == (2, "") and refused.stderr.contains("--crop")
    }

    expect run_command("{command} s --interval 2 --crop a=1")
      == mistake(`--crop: "a" isn't a crop in crops.csv`)
  })
}
