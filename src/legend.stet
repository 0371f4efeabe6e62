// The common legend, from crops.csv, and each year's translation into it, from legends.csv.
import csv
import ./history { Code, unseen }
import ./sheet { Mistake }
import ./weave { Lookup, unlisted }

// What a translation and a report call a cloudy or missing cell.
const unseen_name = "?"

pub type CalendarYear = Int where 1000 <= it <= 9999

type CropCode = u8 where 1 <= it <= 15
data CropRow is csv.Csv { code: CropCode, crop: Text }
data TranslationRow is csv.Csv { year: CalendarYear, code: Code, crop: Text }

pub type Crops { names: Map<Code, Text> }

pub fn Crops.parse(text: Str) -> Crops {
  var crops = Crops { names: Map() }
  sheet.each_record<CropRow>(text, row => {
    if row.crop.is_empty() or row.crop == unseen_name {
      fail Mistake { message: "crop {row.code} needs a name" }
    }

    if crops.names.has(row.code) { fail Mistake { message: "code {row.code} is listed twice" } }
    if crops.code(row.crop) is not none { fail Mistake { message: "{row.crop} is listed twice" } }
    crops.names[row.code] = row.crop
  })

  if crops.names.is_empty() { fail Mistake { message: "there are no crops" } }
  crops
}

pub fn Crops.code(self, name: Str) -> Code? {
  if name == unseen_name { return unseen }
  for code, listed in @names {
    if listed == name { return code }
  }

  none
}

pub fn Crops.has(self, code: Code) -> Bool { code == unseen or @names.has(code) }

pub fn Crops.name(self, code: Code) -> Str {
  if code == unseen { return unseen_name }
  @names.get(code) else panic("a history only holds codes from the common legend")
}

pub fn parse_translations(text: Str, crops: Crops) -> Map<CalendarYear, Lookup> {
  var lookups = Map<CalendarYear, Lookup>()
  sheet.each_record<TranslationRow>(text, row => {
    translated = crops.code(row.crop)
      else fail Mistake { message: "\"{row.crop}\" isn't a crop in crops.csv, or {unseen_name}" }
    edit lookup = lookups.get_or_insert(row.year, [unlisted; 16])
    if lookup[row.code] != unlisted {
      fail Mistake { message: "code {row.code} is listed twice for {row.year}" }
    }

    lookup[row.code] = translated
  })

  lookups
}
