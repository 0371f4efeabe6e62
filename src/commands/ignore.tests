// What `plantings --ignore` leaves out of a field.
import server/scenarios { run_command }
import ../studies {
  Drawing, expect_plantings, mistake, plantings_columns, rectangle, rotation_columns, prairie_cover,
  with_study,
}

// A slough grows, and then dries up.
const slough = Drawing {
  maps: [
    (2021, "4 wheat, 6 water", "4444 4664 4664 4444"),
    (2022, "6 canola, 7 water", "6666 6777 6777 6666"),
    (2023, "6 wheat", "6666 6666 6666 6666"),
  ],
  crops: prairie_cover,
}

test "an ignored slough is left out of each year's field" with scenarios {
  with_study(slough, () => {
    expect_plantings("--ignore water", [
      plantings_columns,
      "home,2021,whole,wheat,12,12",
      "home,2022,whole,canola,10,10",
      "home,2023,whole,wheat,16,16",
    ])
  })
}

test "a slough that isn't ignored is taken for a crop" with scenarios {
  with_study(slough, () => {
    expect_plantings("--interval 2", [
      rotation_columns,
      "home,2021,divided,wheat,12,16,?,,",
      "home,2021,divided,water,4,16,?,,",
      "home,2022,divided,canola,10,16,no,,",
      "home,2022,divided,water,6,16,yes,2021,4",
      "home,2023,whole,wheat,16,16,no,,",
    ])
  })
}

test "several names can be ignored, and may leave a year empty" with scenarios {
  study = Drawing {
    maps: [
      (2021, "4 wheat, 5 canola, 6 water, 7 trees", "776666 445566 445566 445566"),
      (2022, "5 wheat, 6 canola, 7 water, 3 trees", "337777 555577 555576 555666"),
    ],
    crops: prairie_cover,
    fields: [rectangle("west", 0, 0, 4, 4), rectangle("east", 4, 0, 6, 4)],
  }

  with_study(study, () => {
    expect_plantings("--ignore water --ignore trees", [
      plantings_columns,
      "west,2021,divided,wheat,6,12",
      "west,2021,divided,canola,6,12",
      "west,2022,whole,wheat,11,12",
      "east,2021,empty,?,,0",
      "east,2022,whole,canola,3,3",
    ])
  })
}

test "--share and --part are of the cells that --ignore leaves" with scenarios {
  study = Drawing {
    maps: [
      (2021, "4 wheat, 5 canola, 6 water", "556655 446644 446644 444444"),
      (2022, "5 wheat, 6 canola, 7 water", "666677 555577 555577 555555"),
      (2023, "6 wheat, 7 canola, 3 water", "777733 666633 666666 666666"),
    ],
    crops: prairie_cover,
  }

  with_study(study, () => {
    expect_plantings("--ignore water --part 20", [
      plantings_columns,
      "home,2021,mixed,wheat,14,18",
      "home,2022,divided,wheat,14,18",
      "home,2022,divided,canola,4,18",
      "home,2023,whole,wheat,16,20",
      "home,2023,patch,canola,4,20",
    ])
  })
}

test "a repeat is measured in its own year, and an ignored name's interval does nothing"
    with scenarios {
  study = Drawing {
    maps: [
      (2021, "4 wheat, 5 canola", "4455 4455 4455 4455"),
      (2022, "5 wheat, 6 canola, 7 water", "7755 7755 6555 5555"),
      (2023, "6 wheat, 7 canola", "6677 6677 7667 7767"),
    ],
    crops: prairie_cover,
  }

  with_study(study, () => {
    expect_plantings("--ignore water --part 25 --interval 2 --crop water=5", [
      rotation_columns,
      "home,2021,divided,wheat,8,16,?,,",
      "home,2021,divided,canola,8,16,?,,",
      "home,2022,whole,wheat,11,12,yes,2021,3",
      "home,2023,divided,canola,9,16,no,,",
      "home,2023,divided,wheat,7,16,no,,",
    ])
  })
}

test "--ignore leaves the cloudy cells in" with scenarios {
  study = Drawing {
    maps: [
      (2021, "4 wheat, 6 water, 3 ?", "4433 4433 4466 4466"),
      (2022, "6 canola, 7 water, 4 ?", "6664 6666 6677 6677"),
    ],
    crops: prairie_cover,
  }

  with_study(study, () => {
    expect_plantings("--ignore water", [
      plantings_columns,
      "home,2021,cloudy,wheat,8,12",
      "home,2022,whole,canola,11,12",
    ])
  })
}

test "a planting isn't cleared while a cloud may hide a slough that would make it too soon"
    with scenarios {
  (hidden, last_row) = each(
    ("0000", "home,2022,cloudy,canola,11,16,?,,"),
    ("2222", "home,2022,whole,canola,15,16,no,,"),
    ("3333", "home,2022,whole,canola,11,12,yes,2021,3"),
  )
  study = Drawing {
    maps: [
      (2021, "1 wheat, 2 canola", "2222 1111 1111 1111"),
      (2022, "1 wheat, 2 canola, 3 water, 0 ?", "2221 2222 2222 {hidden}"),
    ],
    crops: prairie_cover,
  }

  with_study(study, () => {
    expect_plantings("--ignore water --part 25 --interval 2", [
      rotation_columns,
      "home,2021,divided,wheat,12,16,?,,",
      "home,2021,divided,canola,4,16,?,,",
      last_row,
    ])
  })
}

test "a flooded field isn't accused on one cell" with scenarios {
  (canola, water) = ("{"4".repeat(26)} ", "{"6".repeat(26)} ")
  flooded = "{water.repeat(13)}5{water[1..]}{water.repeat(12)}"
  study = Drawing {
    maps: [(2020, "4 canola", canola.repeat(26)), (2021, "5 canola, 6 water", flooded)],
    crops: prairie_cover,
  }

  with_study(study, () => {
    expect_plantings("--interval 3 --ignore water", [
      rotation_columns,
      "home,2020,whole,canola,676,676,?,,",
      "home,2021,empty,?,,1,,,",
    ])
  })
}

test "a year has no planting unless --part of the boundary was seen, and not ignored"
    with scenarios {
  study = Drawing {
    maps: [
      (2020, "4 canola", "44444444444444444444 44444444444444444444"),
      (2021, "5 canola, 6 water", "56666666666666666666 66666666666666666666"),
      (2022, "6 canola, 7 water", "66667777777777777777 77777777777777777777"),
      (2023, "7 canola, 3 water, 5 ?", "77753333333333333333 33333333333333333333"),
      (2024, "7 wheat, 3 canola, 4 water, 6 ?", "77364444444444444444 44444444444444444444"),
      (2025, "4 canola, 5 water, 7 ?", "44755555555555555555 55555555555555555555"),
    ],
    crops: prairie_cover,
  }

  with_study(study, () => {
    expect_plantings("--interval 3 --ignore water", [
      rotation_columns,
      "home,2020,whole,canola,40,40,?,,",
      "home,2021,empty,?,,1,,,",
      "home,2022,whole,canola,4,4,yes,2020,4",
      "home,2023,cloudy,?,,4,,,",
      "home,2024,mixed,?,,4,,,",
      "home,2025,empty,?,,3,,,",
    ])
  })
}

test "--ignore takes each name in crops.csv once, and only plantings has it" with scenarios {
  with_study(slough, () => {
    for name in ["slough", "?", "Water"] {
      expect run_command("plantings s --ignore {name}")
        == mistake("--ignore: \"{name}\" isn't a crop in crops.csv")
    }

    for options in ["--ignore water", "--ignore water --ignore trees"] {
      expect run_command("plantings s {options} --ignore water")
        == mistake("--ignore: water is given twice")
    }

    for command in ["sequences s", "divided s", "returns s --interval 2", "weave s -o out"] {
      refused = run_command("{command} --ignore water")
      expect (refused.exit_code, refused.stdout) == (2, "") and refused.stderr.contains("--ignore")
    }
  })
}
