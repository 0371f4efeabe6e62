// Mistakes in a study's files, and stray files among its maps.
import server/scenarios { CommandResult, remove_file, run_command, write_file }
import ../studies { Drawing, mistake, rectangle, three_years, two_years, with_study, write_map }

test "mistakes in a study" with scenarios {
  (name, contents, message) = each(
    ("maps/2020.map", "abc", "maps/2020.map: it has 3 bytes, but the grid needs 4"),
    ("maps/2020.map", "abcde", "maps/2020.map: it has 5 bytes, but the grid needs 4"),
    ("maps/2021.map", "abcd", "legends.csv: 2021 has no legend"),
    ("maps/21.map", "abcd", "maps/21.map: expected a name such as 2024.map"),
    (
      "grid.csv",
      "columns,rows,left,top,cell_size\n",
      "grid.csv: expected one row after the header",
    ),
    (
      "grid.csv",
      "columns,rows,left,top,cell_size\n3,2,0,2,0\n",
      "grid.csv: left and top have to be finite, and cell_size finite and above 0",
    ),
    ("crops.csv", "code,crop\n", "crops.csv: there are no crops"),
  )
  with_study(two_years, () => {
    write_file("s/{name}", contents)
    expect run_command("weave s -o out") == mistake(message)
  })
}

test "a mistake leaves no report" with scenarios {
  with_study(two_years, () => {
    write_map(2020, "177 110")
    expect run_command("sequences s") is CommandResult { exit_code: 1, stdout: "", .. }
    write_file("s/fields.csv", "field,boundary\na,POLYGON ((4 0))")
    expect run_command("sequences s")
      == mistake("fields.csv: the boundary of a: the point 4 0 is off the map, on line 2")
  })
}

test "a field isn't taken for a header, and left out of the report" with scenarios {
  with_study(two_years, () => {
    write_file("s/fields.csv", each("all,\"POLYGON ((0 0, 3 0, 3 2, 0 2, 0 0))\"\n", ""))
    expect run_command("returns s --interval 2")
      == mistake("fields.csv: the first line has to name the columns, and \"field\" is missing")
  })
}

test "an unlisted code stops a report, even where there's no field" with scenarios {
  study = Drawing {
    maps: [(2021, "4 wheat", "4444 4444"), (2022, "6 canola", "6666 6663")],
    fields: [rectangle("home", 0, 0, 2, 2)],
  }

  with_study(study, () => {
    expect run_command("plantings s") == mistake(
      "maps/2022.map: row 1, column 3 has code 3, which legends.csv doesn't list for 2022"
    )
  })
}

test "a boundary is refused if it's off the map by half a cell" with scenarios {
  study = Drawing {
    maps: [(2021, "4 wheat", "4444 4444")],
    fields: [
      `inside,"POLYGON ((0 2, 4.25 2, 4.25 0, 0 0, 0 2))"`,
      `over,"POLYGON ((0 2, 4.5 2, 4.5 0, 0 0, 0 2))"`,
    ],
  }

  with_study(study, () => {
    expect run_command("returns s --interval 2")
      == mistake("fields.csv: the boundary of over: the point 4.5 2 is off the map, on line 3")
  })
}

test "a map named 2024.MAP stops the run" with scenarios {
  maps = three_years.maps + [(2024, "7 wheat, 3 canola", "7733 7733")]
  with_study(Drawing { ..three_years, maps }, () => {
    remove_file("s/maps/2024.map")
    write_file("s/maps/2024.MAP", "w3w3")
    expect run_command("returns s --interval 3")
      == mistake("maps/2024.MAP: expected a name such as 2024.map")
  })
}

test "no file that looks like a map is passed over, and every other file is" with scenarios {
  (map_endings, other_endings) = (
    [".map", ".maP", ".mAp", ".mAP", ".Map", ".MaP", ".MAp", ".MAP"],
    [".txt", ".map.bak", ".MAP.bak", ".MAPS", "_MAP"],
  )
  options = each("", " --from 2022 --to 2022")
  with_study(three_years, () => {
    usual = run_command("sequences s{options}")
    for stem in ["2022", "2024", "notes", "2022.map", ".2024", ""] {
      for ending in map_endings[..] + other_endings[..] {
        name = "{stem}{ending}"
        if name == "2022.map" or name == "2024.map" { continue }
        write_file("s/maps/{name}", "w3w3")
        expect run_command("sequences s{options}")
          == if map_endings.has(ending) and not name.starts_with(".") {
            mistake("maps/{name}: expected a name such as 2024.map")
          } else {
            usual
          }

        remove_file("s/maps/{name}")
      }
    }
  })
}
