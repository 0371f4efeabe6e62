// Which years a run has, with --from, --to and missing maps.
import server/scenarios { CommandResult, run_command, write_file }
import ../studies {
  Drawing, mistake, printed, rectangle, returns_columns, saved_words, three_years, warnings,
  with_study,
}

test "missing years keep their places, and a history holds 16 years" with scenarios {
  study = Drawing {
    maps: [(2019, "0 wheat", "000 000"), (2034, "0 peas", "000 000"), (2035, "0 peas", "000 000")],
  }

  with_study(study, () => {
    expect run_command("weave s -o out") == mistake(
      "maps: 2019 to 2035 is more than the 16 years that a history holds, so choose some with "
        + "--from and --to"
    )

    expect run_command("weave s -o out --to 2034")
      == CommandResult { stderr: warnings(List.filled_by(14, n => 2020 + n)) }
    expect saved_words() == List.filled(6, u64(0x3000_0000_0000_0001))
  })
}

test "returns warns that the last chosen year has no map" with scenarios {
  with_study(three_years, () => {
    expect run_command("returns s --interval 3 --to 2024") == CommandResult {
      stdout: "{returns_columns}\nwest,canola,2021,2023,4,0,1,0,1\n",
      stderr: warnings([2024]),
    }
  })
}

test "sequences has a column for each chosen year" with scenarios {
  with_study(three_years, () => {
    expect run_command("sequences s --from 2020 --to 2025") == CommandResult {
      ..printed([
        "field,cells,verdict,agreeing,2020,2021,2022,2023,2024,2025",
        "west,4,agreed,4,?,canola,wheat,canola,?,?",
        "east,4,agreed,4,?,wheat,canola,peas,?,?",
      ]),
      stderr: warnings([2020, 2024, 2025]),
    }
  })
}

test "a history starts with the first chosen year, even if it has no map" with scenarios {
  with_study(three_years, () => {
    expect run_command("weave s --from 2020 --out out")
      == CommandResult { stderr: warnings([2020]) }
    expect saved_words() == [0x2120, 0x2120, 0x3210, 0x3210, 0x2120, 0x2120, 0x3210, 0x3210]
  })
}

test "chosen years with no map count toward the 16" with scenarios {
  with_study(three_years, () => {
    years = List.filled_by(16, n => 2008 + n)
    expect run_command("sequences s --from 2008") == CommandResult {
      ..printed([
        "field,cells,verdict,agreeing,{years.map(year => "{year}").join(",")}",
        "west,4,agreed,4,{"?,".repeat(13)}canola,wheat,canola",
        "east,4,agreed,4,{"?,".repeat(13)}wheat,canola,peas",
      ]),
      stderr: warnings(years[..13]),
    }

    expect run_command("sequences s --from 2008 --to 2024") == mistake(
      "maps: 2008 to 2024 is more than the 16 years that a history holds, so choose some with "
        + "--from and --to"
    )
  })
}

// These span more years than a history holds.
type NearYear = Int where 2010 <= it <= 2028

const crop_names: List<Text> = ["?", "wheat", "canola", "peas"]

test "whichever years are chosen and mapped, each has its place or the run is refused" (
  drawn: List<NearYear>,
  from: NearYear?,
  to: NearYear?,
) with scenarios {
  mapped = Set.of(drawn.map(year => Int(year))).keys().sorted()
  chosen = mapped.filter(year => year >= (from else 0) and year <= (to else 9999))
  (first, last) = (from else (chosen.first() else 0), to else (chosen.last() else 0))
  options = (from.map(year => " --from {year}") else "") + (to.map(year => " --to {year}") else "")
  study = Drawing {
    maps: mapped.map(year => (year, "0 {crop_names[1 + year % 3]}", "0")),
    fields: [rectangle("f", 0, 0, 1, 1)],
  }

  with_study(study, () => {
    write_file("s/maps/.keep", "")  // The folder is there even if it has no map.
    [woven, sequences, divided, returns, plantings] = [
      "weave s -o out",
      "sequences s",
      "divided s",
      "returns s --interval 99",
      "plantings s",
    ].map(command => run_command(command + options)) else panic("there are five")
    runs = [woven, sequences, divided, returns, plantings]
    if chosen.is_empty() or last - first + 1 > 16 {
      expect runs.all(run => (run.exit_code, run.stdout) == (1, ""))
      expect saved_words() is none
      return
    }

    years = List.filled_by(last - first + 1, n => first + n)
    for run in runs {
      expect (run.exit_code, run.stderr)
        == (0, warnings(years.filter(year => not chosen.has(year))))
    }

    codes = years.map(year => if chosen.has(year) { 1 + year % 3 } else { 0 })
    expect saved_words() == [years.sum(year => u64(codes[year - first]) << (4 * (year - first)))]
    expect sequences.stdout.lines() == [
      "field,cells,verdict,agreeing,{years.map(year => "{year}").join(",")}",
      "f,1,agreed,1,{codes.map(code => crop_names[code]).join(",")}",
    ]

    expect plantings.stdout.lines()[1..].map(line => "{line}") == years.map(year => {
      crop = crop_names[codes[year - first]]
      if chosen.has(year) { "f,{year},whole,{crop},1,1" } else { "f,{year},cloudy,?,,1" }
    })

    rows: List<Text> = chosen.filter_map(again => {
      before = try chosen.last_where(year => year < again and year % 3 == again % 3)
      "f,{crop_names[1 + again % 3]},{before},{again},1,0,0,0,0\n"
    })

    expect returns.stdout == "{returns_columns}\n{rows.join("")}"
  })
}
