// What `plantings --interval` says of each planting.
import server/scenarios
import ../studies { Drawing, expect_plantings, rectangle, rotation_columns, with_study }

test "each planting of a divided field is compared with the earlier ones" with scenarios {
  study = Drawing {
    maps: [
      (2020, "5 peas", "55555 55555"),
      (2021, "4 wheat, 5 canola", "55544 55544"),
      (2022, "5 wheat, 6 canola", "55665 55665"),
      (2023, "7 canola", "77777 77777"),
      (2024, "7 wheat", "77777 77777"),
      (2025, "5 peas", "55555 55555"),
      (2026, "5 canola", "55555 55555"),
    ],
  }

  with_study(study, () => {
    expect_plantings("--interval 3 --crop wheat=1", [
      rotation_columns,
      "home,2020,whole,peas,10,10,?,,",
      "home,2021,divided,canola,6,10,?,,",
      "home,2021,divided,wheat,4,10,no,,",
      "home,2022,divided,wheat,6,10,no,,",
      "home,2022,divided,canola,4,10,yes,2021,2",
      "home,2023,whole,canola,10,10,yes,2022,8",
      "home,2024,whole,wheat,10,10,no,,",
      "home,2025,whole,peas,10,10,no,,",
      "home,2026,whole,canola,10,10,no,,",
    ])
  })
}

test "a shifted edge and specks don't make a planting too soon" with scenarios {
  study = Drawing {
    maps: [
      (2020, "3 wheat, 4 canola", "3333344444 3333344444"),
      (2021, "4 wheat, 5 canola", "5555544444 5555554444"),
      (2022, "7 peas, 3 barley", "7377777777 7777777377"),
      (2023, "4 barley", "4444444444 4444444444"),
      (2024, "7 wheat, 5 barley", "7777577777 7777777777"),
    ],
  }

  with_study(study, () => {
    expect_plantings("--interval 2", [
      rotation_columns,
      "home,2020,divided,wheat,10,20,?,,",
      "home,2020,divided,canola,10,20,?,,",
      "home,2021,divided,canola,11,20,no,,",
      "home,2021,divided,wheat,9,20,no,,",
      "home,2022,whole,peas,18,20,no,,",
      "home,2023,whole,barley,20,20,?,,",
      "home,2024,whole,wheat,19,20,no,,",
    ])
  })
}

test "clouds and missing years leave too_soon open, unless they couldn't matter" with scenarios {
  study = Drawing {
    maps: [
      (2019, "7 wheat, 6 ?", "77776 77776"),
      (2020, "4 canola", "44444 44444"),
      (2021, "5 canola, 3 ?", "55333 55333"),
      (2023, "6 wheat, 3 peas", "66663 66663"),
      (2024, "4 peas, 6 ?", "44446 44446"),
      (2025, "3 wheat, 7 ?", "33337 33337"),
      (2026, "7 barley", "77777 77777"),
    ],
    fields: [rectangle("home", 0, 0, 5, 2), rectangle("west", 0, 0, 4, 2)],
  }

  with_study(study, () => {
    expect_plantings(
      "--interval 2",
      [
        rotation_columns,
        "home,2019,whole,wheat,8,10,?,,",
        "home,2020,whole,canola,10,10,?,,",
        "home,2021,cloudy,canola,4,10,yes,2020,4",
        "home,2022,cloudy,?,,10,,,",
        "home,2023,whole,wheat,8,10,?,,",
        "home,2023,patch,peas,2,10,?,,",
        "home,2024,whole,peas,8,10,?,,",
        "home,2025,whole,wheat,8,10,?,,",
        "home,2026,whole,barley,10,10,?,,",
        "west,2019,whole,wheat,8,8,?,,",
        "west,2020,whole,canola,8,8,no,,",
        "west,2021,cloudy,canola,4,8,yes,2020,4",
        "west,2022,cloudy,?,,8,,,",
        "west,2023,whole,wheat,8,8,?,,",
        "west,2024,whole,peas,8,8,no,,",
        "west,2025,whole,wheat,8,8,no,,",
        "west,2026,whole,barley,8,8,no,,",
      ],
      [2022],
    )
  })
}

test "a planting isn't cleared if its repeats are spread over several years" with scenarios {
  study = Drawing {
    maps: [
      (2020, "3 wheat, 4 canola", "{"44".pad_end(40, '3')} ".repeat(3)),
      (
        2021,
        "4 wheat, 5 canola, 3 ?",
        ["4455", "4554", "4433"].map(start => start.pad_end(40, '4')).join(" "),
      ),
      (2022, "5 wheat, 6 canola", "{"6".repeat(32).pad_end(40, '5')} ".repeat(3)),
    ],
    fields: [
      rectangle("four", 0, 2, 40, 3),
      rectangle("three", 0, 1, 40, 2),
      rectangle("clouded", 0, 0, 40, 1),
    ],
  }

  with_study(study, () => {
    expect_plantings("--interval 3 --crop wheat=1", [
      rotation_columns,
      "four,2020,whole,wheat,38,40,no,,",
      "four,2021,whole,wheat,38,40,no,,",
      "four,2022,whole,canola,32,40,?,,",
      "four,2022,patch,wheat,8,40,no,,",
      "three,2020,whole,wheat,38,40,no,,",
      "three,2021,whole,wheat,38,40,no,,",
      "three,2022,whole,canola,32,40,no,,",
      "three,2022,patch,wheat,8,40,no,,",
      "clouded,2020,whole,wheat,38,40,no,,",
      "clouded,2021,whole,wheat,38,40,no,,",
      "clouded,2022,whole,canola,32,40,?,,",
      "clouded,2022,patch,wheat,8,40,no,,",
    ])
  })
}

test "a planting isn't cleared if most of it is on repeated ground" with scenarios {
  study = Drawing {
    maps: [
      (2020, "3 wheat, 4 canola", ["444", "44"].map(start => start.pad_end(40, '3')).join(" ")),
      (2021, "4 wheat, 5 canola", "{"5555".pad_end(40, '4')} ".repeat(2)),
    ],
    fields: [rectangle("most", 0, 1, 40, 2), rectangle("half", 0, 0, 40, 1)],
  }

  with_study(study, () => {
    expect_plantings("--interval 2 --crop wheat=1", [
      rotation_columns,
      "most,2020,whole,wheat,37,40,no,,",
      "most,2021,whole,wheat,36,40,no,,",
      "most,2021,patch,canola,4,40,?,,",
      "half,2020,whole,wheat,38,40,no,,",
      "half,2021,whole,wheat,36,40,no,,",
      "half,2021,patch,canola,4,40,no,,",
    ])
  })
}
