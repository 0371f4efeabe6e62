// The report of `returns`.
import server/scenarios { run_command }
import ../studies { Drawing, printed, rectangle, returns_columns, with_study }

test "returns compares crops, and not the codes that they had each year" with scenarios {
  study = Drawing {
    maps: [(2019, "0 wheat, 7 canola", "777 777"), (2020, "7 peas, 1 canola", "777 711")],
  }

  with_study(study, () => {
    found = printed([returns_columns, "home,canola,2019,2020,2,1,1,1,2"])
    expect run_command("returns s --interval 2") == found
    expect run_command("returns s --interval 1 --crop canola=2 --min-cells 2") == found
    expect run_command("returns s --interval 2 --crop canola=1") == printed([returns_columns])
    expect run_command("returns s --interval 2 --min-cells 3") == printed([returns_columns])
  })
}

test "a missing year counts toward the interval, and clouds never repeat" with scenarios {
  study = Drawing { maps: [(2019, "0 wheat, 1 ?", "001 111"), (2022, "0 ?, 1 wheat", "101 000")] }
  with_study(study, () => {
    expect run_command("returns s --interval 3").stdout == "{returns_columns}\n"
    expect run_command("returns s --interval 4").stdout
      == "{returns_columns}\nhome,wheat,2019,2022,1,0,0,0,0\n"
  })
}

test "a cloud can split a return, and hide it from --min-cells" with scenarios {
  study = Drawing {
    maps: [
      (2020, "4 canola", "4444 4444 4444 4444"),
      (2021, "5 canola, 3 ?", "5555 5555 3355 3355"),
      (2022, "6 canola", "6666 6666 6666 6666"),
    ],
    fields: [rectangle("clear", 0, 2, 4, 4), rectangle("clouded", 0, 0, 4, 2)],
  }

  with_study(study, () => {
    expect run_command("returns s --interval 3 --min-cells 8") == printed([
      returns_columns,
      "clear,canola,2020,2021,8,0,1,0,3",
      "clear,canola,2021,2022,8,0,1,0,3",
    ])
  })
}

test "a report has the largest count, and the last row of a thin map" with scenarios {
  (columns, rows, field_rows, place) =
    each((30, 30, 30, "900,0,29,0,29"), (2, 700, 1, "2,699,699,0,1"))
  cells = "{"0".repeat(columns)} ".repeat(rows)
  study = Drawing {
    maps: [(2019, "0 wheat", cells), (2020, "0 wheat", cells)],
    fields: [rectangle("f", 0, 0, columns, field_rows)],
  }

  with_study(study, () => {
    expect run_command("returns s --interval 2").stdout.lines()[1..]
      == ["f,wheat,2019,2020,{place}"]
  })
}
