// The rows and the verdicts of `plantings`.
import server/scenarios
import ../studies {
  Drawing, expect_plantings, plantings_columns, rectangle, rotation_columns, with_study,
}

test "a wrong cell in each year doesn't hide a field's plantings" with scenarios {
  study = Drawing {
    maps: [
      (2021, "4 wheat, 7 barley", "74444 44444"),
      (2022, "5 wheat, 6 canola", "66666 66566"),
      (2023, "3 peas, 4 barley", "33334 33333"),
    ],
  }

  with_study(study, () => {
    expect_plantings("", [
      plantings_columns,
      "home,2021,whole,wheat,9,10",
      "home,2022,whole,canola,9,10",
      "home,2023,whole,peas,9,10",
    ])
  })
}

test "plantings tells whole years from divided and mixed ones" with scenarios {
  study = Drawing {
    maps: [
      (2020, "3 wheat, 4 canola", "3333333344 3333333334"),
      (2021, "5 canola, 6 peas", "6666655555 6666655555"),
      (2022, "5 wheat, 3 barley", "5553333555 5553333555"),
      (2023, "6 wheat, 7 canola", "6767676767 7676767676"),
      (2024, "7 wheat, 3 canola, 4 peas", "4444447373 4444443734"),
    ],
  }

  with_study(study, () => {
    expect_plantings("", [
      plantings_columns,
      "home,2020,whole,wheat,17,20",
      "home,2020,patch,canola,3,20",
      "home,2021,divided,canola,10,20",
      "home,2021,divided,peas,10,20",
      "home,2022,divided,wheat,12,20",
      "home,2022,divided,barley,8,20",
      "home,2023,mixed,?,,20",
      "home,2024,mixed,peas,13,20",
    ])
  })
}

test "plantings has rows for cloudy years, missing years and empty fields" with scenarios {
  study = Drawing {
    maps: [
      (2021, "4 wheat, 3 ?", "44443 44443"),
      (2022, "6 canola, 4 ?", "66444 66644"),
      (2023, "6 wheat, 7 canola, 5 ?", "66577 66577"),
      (2024, "7 wheat, 3 canola, 6 ?", "77663 77763"),
    ],
    fields: [rectangle("home", 0, 0, 5, 2), `sliver,"POLYGON ((0 2, 0.25 2, 0.25 0, 0 0, 0 2))"`],
  }

  with_study(study, () => {
    expect_plantings(
      "--to 2025",
      [
        plantings_columns,
        "home,2021,whole,wheat,8,10",
        "home,2022,cloudy,canola,5,10",
        "home,2023,divided,wheat,4,10",
        "home,2023,divided,canola,4,10",
        "home,2024,cloudy,wheat,5,10",
        "home,2024,cloudy,canola,2,10",
        "home,2025,cloudy,?,,10",
        "sliver,2021,empty,?,,0",
        "sliver,2022,empty,?,,0",
        "sliver,2023,empty,?,,0",
        "sliver,2024,empty,?,,0",
        "sliver,2025,empty,?,,0",
      ],
      [2025],
    )
  })
}

test "plantings takes --from, --share and --part" with scenarios {
  study = Drawing {
    maps: [
      (2020, "3 wheat", "33333 33333"),
      (2021, "4 wheat, 5 canola", "45454 44545"),
      (2022, "5 wheat, 6 canola", "55566 55566"),
      (2023, "7 canola, 3 peas, 4 barley", "33377 33477"),
      (2024, "4 peas, 5 barley", "44555 44555"),
    ],
  }

  with_study(study, () => {
    expect_plantings("--from 2021 --share 60 --part 40 --interval 2", [
      rotation_columns,
      "home,2021,whole,wheat,6,10,?,,",
      "home,2022,whole,wheat,6,10,yes,2021,4",
      "home,2022,patch,canola,4,10,no,,",
      "home,2023,divided,peas,5,10,no,,",
      "home,2023,divided,canola,4,10,yes,2022,4",
      "home,2024,whole,barley,6,10,no,,",
      "home,2024,patch,peas,4,10,yes,2023,4",
    ])
  })
}
