// The reports of `sequences` and `divided`.
import server/scenarios { run_command }
import ../studies {
  Drawing, long_name, printed, rectangle, two_years, prairie_cover, with_study, write_map,
}

const divided_columns = "field,year,crop,cells,first_row,last_row,first_column,last_column"

test "sequences gives each field's verdict, in the order of fields.csv" with scenarios {
  with_study(two_years, () => {
    expect run_command("sequences s") == printed([
      "field,cells,verdict,agreeing,2019,2020",
      `"south, all",3,mixed,,,`,
      "-7a,1,agreed,1,?,peas",
      "sliver,0,empty,,,",
    ])
    expect run_command("sequences s --share 66").stdout.contains(",3,agreed,2,wheat,canola\n")
    expect run_command("sequences s --to 2019").stdout.contains("\n-7a,1,cloudy,,\n")
    expect run_command("sequences s --share {each(50, 101)}").exit_code == 2
  })
}

test "each verdict has its field, and only the divided one has parts" with scenarios {
  study = Drawing {
    maps: [
      (2021, "4 wheat, 5 canola, 3 ?", "444444 444444 444444 444444 454545 545454 333444 333444"),
      (
        2022,
        "5 wheat, 6 canola, 3 trees, 4 ?",
        "666666 666663 665566 665566 555555 555555 666444 666444",
      ),
    ],
    crops: prairie_cover,
    fields: [
      rectangle("north", 0, 6, 6, 8),
      rectangle("strips", 0, 4, 6, 6),
      rectangle("specks", 0, 2, 6, 4),
      rectangle("hidden", 0, 0, 6, 2),
      `sliver,"POLYGON ((0 8, 0.25 8, 0.25 6, 0 6, 0 8))"`,
    ],
  }

  with_study(study, () => {
    expect run_command("sequences s") == printed([
      "field,cells,verdict,agreeing,2021,2022",
      "north,12,agreed,11,wheat,canola",
      "strips,12,divided,,,",
      "specks,12,mixed,,,",
      "hidden,12,cloudy,,,",
      "sliver,0,empty,,,",
    ])
    expect run_command("divided s") == printed([
      divided_columns,
      "strips,2022,canola,4,2,3,0,1",
      "strips,2022,wheat,4,2,3,2,3",
      "strips,2022,canola,4,2,3,4,5",
    ])
  })
}

test "a field is reported as divided only if it has no one sequence" with scenarios {
  study = Drawing { maps: [(2019, "0 wheat", "000 000"), (2020, "7 peas, 1 canola", "117 117")] }
  with_study(study, () => {
    expect run_command("divided s")
      == printed([divided_columns, "home,2020,canola,4,0,1,0,1", "home,2020,peas,2,0,1,2,2"])
    expect run_command("sequences s").stdout.ends_with("\nhome,6,divided,,,\n")

    expect run_command("divided s --part 34") == printed([divided_columns])
    expect run_command("sequences s --part 34").stdout.ends_with("\nhome,6,mixed,,,\n")

    expect run_command("divided s --share 66") == printed([divided_columns])
    expect run_command("sequences s --share 66").stdout
      .ends_with("\nhome,6,agreed,4,wheat,canola\n")
  })
}

test "divided lists each year whose parts hold the share of the cells that were seen"
    with scenarios {
  study = Drawing {
    maps: [
      (2021, "4 wheat, 5 canola, 7 trees", "4444555747 4444555474"),
      (2022, "5 wheat, 6 canola, 3 trees, 4 ?", "5544446635 5544446653"),
      (2023, "6 wheat, 7 canola", "6666666677 6666666667"),
    ],
    crops: prairie_cover,
  }

  with_study(study, () => {
    expect run_command("divided s --share 65 --part 20") == printed([
      divided_columns,
      "home,2021,wheat,8,0,1,0,3",
      "home,2021,canola,6,0,1,4,6",
      "home,2022,wheat,4,0,1,0,1",
      "home,2022,canola,4,0,1,6,7",
    ])
  })
}

test "a cloud over most of a field doesn't make it look divided" with scenarios {
  study = Drawing {
    maps: [(2019, "1 wheat, 3 peas", "113 113"), (2020, "0 ?, 2 canola, 3 peas", "223 223")],
    fields: [rectangle(each("home", long_name), 0, 0, 3, 2)],
  }

  with_study(study, () => {
    expect run_command("sequences s --share 66").stdout.ends_with(",6,agreed,4,wheat,canola\n")

    // Now more cells were seen with the corner's peas than with canola.
    write_map(2020, "003 023")
    expect run_command("sequences s --share 66").stdout.ends_with(",6,agreed,4,wheat,?\n")
    expect run_command("divided s --share 66").stdout.lines().size == 1
  })
}

test "a field keeps its sequence under a cloud in its tenth year" with scenarios {
  name = each("home", long_name)
  study = Drawing {
    maps: [
      (2015, "3 wheat, 5 peas", "335 335"),
      (2016, "5 canola, 6 peas", "556 556"),
      (2017, "3 barley, 7 peas", "337 337"),
      (2018, "6 wheat, 3 peas", "663 663"),
      (2019, "3 canola, 4 peas", "334 334"),
      (2020, "6 barley, 5 peas", "665 665"),
      (2021, "4 wheat, 6 peas", "446 446"),
      (2022, "6 canola, 7 peas", "667 667"),
      (2023, "4 barley, 3 peas", "443 443"),
      (2024, "3 canola, 4 peas, 6 ?", "664 634"),
    ],
    fields: [rectangle(name, 0, 0, 3, 2)],
  }

  with_study(study, () => {
    expect run_command("sequences s --share 66") == printed([
      "field,cells,verdict,agreeing,2015,2016,2017,2018,2019,2020,2021,2022,2023,2024",
      "{name},6,agreed,4,wheat,canola,barley,wheat,canola,barley,wheat,canola,barley,?",
    ])
  })
}

test "of two choices that leave the share, the one with the commoner crop is counted"
    with scenarios {
  name = each("home", long_name)
  study = Drawing {
    maps: [
      (2022, "5 wheat", "55555 55555"),
      (2023, "7 canola, 3 peas, 5 ?", "55577 33337"),
      (2024, "3 canola, 4 peas, 6 ?", "66633 66443"),
    ],
    fields: [rectangle(name, 0, 0, 5, 2)],
  }

  with_study(study, () => {
    expect run_command("sequences s --share 60")
      == printed(["field,cells,verdict,agreeing,2022,2023,2024", "{name},10,agreed,7,wheat,?,?"])
  })
}
