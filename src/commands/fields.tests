// Which cells a field has, and how a report names it.
import server/scenarios { run_command }
import ../studies { Drawing, long_name, printed, rectangle, returns_columns, with_study }

test "a field keeps its name, and has the cells whose centers it encloses just once"
    with scenarios {
  study = Drawing {
    maps: [(2021, "4 wheat, 5 canola", "4455 4455 4455")],
    fields: [
      `"west, ""home""","POLYGON ((0 3, 2.5 3, 2.5 0, 0 0, 0 3))"`,
      ` east ,"POLYGON ((2.5 3, 4 3, 4 0, 2.5 0, 2.5 3))"`,
      `north,"POLYGON ((0 3, 2 3, 2 1.5, 0 1.5, 0 3))"`,
      "{long_name},\"POLYGON ((0 1.5, 2 1.5, 2 0, 0 0, 0 1.5))\"",
      `twice,"POLYGON ((0 3, 2 3, 2 0, 0 0, 0 3, 2 3, 2 0, 0 0, 0 3))"`,
    ],
  }

  with_study(study, () => {
    expect run_command("sequences s") == printed([
      "field,cells,verdict,agreeing,2021",
      `"west, ""home""",6,agreed,6,wheat`,
      "east,6,agreed,6,canola",
      "north,2,agreed,2,wheat",
      "{long_name},4,agreed,4,wheat",
      "twice,0,empty,,",
    ])
  })
}

// In 2020 the west half of the map is wheat and the east half canola. In 2021 it's all canola.
const neighbors = Drawing {
  maps: [
    (2020, "3 wheat, 4 canola", "33334444 33334444 33334444 33334444"),
    (2021, "5 canola", "55555555 55555555 55555555 55555555"),
  ],
}

test "a hole that reaches past a field's edge doesn't get it blamed for its neighbor's crop"
    with scenarios {
  fields: List<Text> = [
    `west,"POLYGON ((0 4, 4 4, 4 0, 0 0, 0 4), (3 3, 6 3, 6 1, 3 1, 3 3))"`,
    rectangle("east", 4, 0, 8, 4),
  ]
  with_study(Drawing { ..neighbors, fields }, () => {
    expect run_command("returns s --interval 2")
      == printed([returns_columns, "east,canola,2020,2021,16,0,3,4,7"])
  })
}

test "a hole only takes cells away, wherever it is, and only from its own polygon" with scenarios {
  (ring, middle) = ("(0 4, 4 4, 4 0, 0 0, 0 4)", "(1 3, 3 3, 3 1, 1 1, 1 3)")
  fields: List<Text> = [
    "past,\"POLYGON ({ring}, (3 3, 6 3, 6 1, 3 1, 3 3))\"",
    "twice,\"POLYGON ({ring}, {middle}, {middle})\"",
    "overlap,\"POLYGON ({ring}, {middle}, (2 2, 4 2, 4 0, 2 0, 2 2))\"",
    "outside,\"POLYGON ({ring}, (5 3, 7 3, 7 1, 5 1, 5 3))\"",
    "covered,\"POLYGON ({middle}, {ring})\"",
    "island,\"MULTIPOLYGON (({ring}, {middle}), ((1 2, 2 2, 2 1, 1 1, 1 2)))\"",
  ]
  with_study(Drawing { ..neighbors, fields }, () => {
    expect run_command("sequences s") == printed([
      "field,cells,verdict,agreeing,2020,2021",
      "past,14,agreed,14,wheat,canola",
      "twice,12,agreed,12,wheat,canola",
      "overlap,9,agreed,9,wheat,canola",
      "outside,16,agreed,16,wheat,canola",
      "covered,0,empty,,,",
      "island,13,agreed,13,wheat,canola",
    ])
  })
}
