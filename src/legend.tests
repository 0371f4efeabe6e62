const two_crops = "code,crop\n1,wheat\n15,\"peas, dry\"\n"

fn crops_mistake(rows: Str) -> Text {
  _ = Crops.parse("code,crop\n{rows}") catch e { return e.message }
  "accepted"
}

fn translations_mistake(rows: Str) -> Text {
  _ = parse_translations("year,code,crop\n{rows}", Crops.parse(two_crops)) catch e {
    return e.message
  }

  "accepted"
}

test "each year has its own lookup, and the codes that it leaves out are unlisted" {
  lookups = parse_translations(
    "year,code,crop\n2019,0,wheat\n2020,0,?\n2019,15,wheat\n2020,2,\"peas, dry\"\n",
    Crops.parse(two_crops),
  )
  var first = [unlisted; 16], second = [unlisted; 16]
  (first[0], first[15], second[0], second[2]) = (1, 1, 0, 15)
  expect lookups == Map.of_pairs([(2019, first), (2020, second)])
}

test "a spreadsheet's marks, blank rows and extra columns are accepted" {
  crops = Crops.parse("\u{feff}crop,note,code\r\n wheat ,spring, 3\r\n,,\r\n")
  expect crops.name(3) == "wheat" and crops.name(0) == "?"
}

test "mistakes in the common legend" {
  expect crops_mistake("") == "there are no crops"
  expect crops_mistake("1,a\n1,b") == "code 1 is listed twice, on line 3"
  expect crops_mistake("1,a\n2,a") == "a is listed twice, on line 3"
  expect crops_mistake(each("1,?", "1,")) == "crop 1 needs a name, on line 2"
  expect crops_mistake(each("0,a", "16,a")) == "code: must be 1 to 15, on line 2"
}

test "a short row" {
  expect crops_mistake("1") == "a row has a different number of cells than the header, on line 2"
}

test "mistakes in a translation" {
  expect translations_mistake("2019,1,wheet")
    == `"wheet" isn't a crop in crops.csv, or ?, on line 2`
  expect translations_mistake("2019,1,") == `"" isn't a crop in crops.csv, or ?, on line 2`
  expect translations_mistake("2019,1,?\n2019,1,wheat")
    == "code 1 is listed twice for 2019, on line 3"
  expect translations_mistake("2019,16,wheat") == "code: must be at most 15, on line 2"
}
