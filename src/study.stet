// Opens a study's folder, and streams its maps as rows of histories.
import io
import ./grid { Grid }
import ./history { max_years }
import ./input { Input }
import ./legend { CalendarYear, Crops }
import ./sheet { Mistake }
import ./weave { Lookup, Unlisted }
import ./window { Window }

// How much of each map is read at once. All 16 pieces fit in a core's own cache.
const piece_bytes = 32 * 1024

type CropMap { input: Input, lookup: Lookup }

pub type Study {
  pub readonly grid: Grid,
  pub readonly crops: Crops,
  pub readonly first_year: CalendarYear,
  maps: List<CropMap?>,  // One for each year from the first to the last, or none if it's missing.
} where 1 <= maps.size <= max_years

// The years run from `from` to `to`, inclusive, whether or not they have maps.
pub fn Study.open(folder: Path, from: CalendarYear?, to: CalendarYear?) -> Study {
  // An end that's given is always kept. One that isn't is a map's year.
  claim if succeeds {
    last_year = result.first_year + result.maps.size - 1
    (if from is some(year) { result.first_year == year } else { result.has_map(result.first_year) })
      and if to is some(year) { last_year == year } else { result.has_map(last_year) }
  }

  // It has every chosen map that's in the folder, and no other.
  claim if succeeds {
    any mapped_years(_) returned listed {
      every year: CalendarYear {
        result.has_map(year) == (listed.has(year) and (from else year) <= year <= (to else year))
      }
    }
  }

  layout = read_sheet(folder, "grid.csv", Grid.parse)
  crops = read_sheet(folder, "crops.csv", Crops.parse)
  lookups = read_sheet(folder, "legends.csv", text => legend.parse_translations(text, crops))

  years = mapped_years(folder).filter(year => (from else year) <= year <= (to else year))
  (some(first_mapped), some(last_mapped)) = (years.min(), years.max())
    else fail Mistake { message: "maps: there's no YEAR.map for any of the chosen years" }
  (first_year, last_year) = (from else first_mapped, to else last_mapped)
  if last_year - first_year >= max_years {
    fail Mistake {
      message: "maps: {first_year} to {last_year} is more than the {max_years} years that a "
        + "history holds, so choose some with --from and --to",
    }
  }

  var maps = List<CropMap?>.filled_by(last_year - first_year + 1, _ => none)
  for at, year in years {
    invariant every n in 0..maps.size { (maps[n] is not none) == years[..at].has(first_year + n) }

    lookup = lookups.get(year) else fail Mistake { message: "legends.csv: {year} has no legend" }
    maps[year - first_year] = open_map(folder, year, layout, lookup)
  }

  Study { grid: layout, crops, first_year, maps }
}

fn read_sheet<T: Owned>(folder: Path, name: Str, parse: fn(Str) -> T fails Mistake) -> T {
  parse_sheet(name, io.read_text("{folder}/{name}"), parse)
}

// Parses one of the study's CSV files, and puts its name in any Mistake.
pub fn parse_sheet<T: Owned>(name: Str, text: Str, parse: fn(Str) -> T fails Mistake) -> T {
  parse(text) catch e { fail Mistake { message: "{name}: {e.message}" } }
}

fn mapped_years(folder: Path) -> List<CalendarYear> {
  var years = List<CalendarYear>()
  for name in io.list_names("{folder}/maps") {
    if name.starts_with(".") or not name.lower_ascii().ends_with(".map") { continue }
    year = year_of_map(name)
      else fail Mistake { message: "maps/{name}: expected a name such as 2024.map" }
    years.push(year)
  }

  years
}

fn year_of_map(name: Str) -> CalendarYear? {
  stem = try name.strip_suffix(".map")
  if stem.size == 4 { CalendarYear.of(try stem.to_int()) } else { none }
}

fn open_map(folder: Path, year: CalendarYear, layout: Grid, lookup: Lookup) -> CropMap {
  input = Input.open("{folder}/maps/{year}.map")
  (size, expected) = (input.opened.size, layout.rows * layout.row_bytes())
  if size != expected {
    fail Mistake { message: "maps/{year}.map: it has {size} bytes, but the grid needs {expected}" }
  }

  CropMap { input, lookup }
}

pub fn Study.year_count(self) -> Size { @maps.size }

// Every chosen year, with a map or not.
pub fn Study.years(self) -> List<Int> { List.filled_by(@maps.size, year => @first_year + year) }

spec fn Study.has_map(self, year: Int) -> Bool {
  0 <= year - @first_year < @maps.size and @maps[year - @first_year] is not none
}

pub fn Study.missing_years(self) -> List<Int> {
  claim every year: Int {
    result.has(year) == (0 <= year - @first_year < @maps.size and not @has_map(year))
  }

  @years().filter(year => @maps[year - @first_year] is none)
}

spec fn Study.lookup_for(self, year: Int) -> Lookup {
  if 0 <= year < @maps.size and @maps[year] is some(map) {
    map.lookup
  } else {
    [history.unseen; 16]
  }
}

// Whether a year's map has these bytes at this offset.
spec fn Study.is_read(self, year: Int, bytes: [u8], at: Int) -> Bool {
  every contents: List<u8> {
    if 0 <= year < @maps.size
        and @maps[year] is some(map)
        and io.holds(map.input.file.name, contents) {
      appears_at(contents, bytes, at)
    }
  }
}

// Weaves each row in `top..bottom`, in order. Passes on its number, and a window on the last
// `depth` rows. Fails at the end if a map has changed since it was opened.
pub fn Study.each_row(self, top: Size, bottom: Size, depth: Size, handle: fn(Size, Window)) {
  require top <= bottom <= @grid.rows

  // Each map is translated by its own year's legend, and a year with no map is unseen.
  claim before Window.weave_next(_, _, lookups) {
    every year in 0..16 { lookups[year] == @lookup_for(year) }
  }

  // Each row is woven from its own bytes in each map, if nothing changes the file meanwhile.
  claim never uses files except [files.read]
  claim before Window.weave_next(window, rows, _) {
    every year in 0..16 {
      rows[year].size == @grid.row_bytes()
        and @is_read(year, rows[year], window.bottom * @grid.row_bytes())
    }
  }

  // It only succeeds if every map is found unchanged, after the last read.
  claim before io.File.read_at(_, _, _) { io.File.stat never called }
  claim if succeeds {
    every map in @maps {
      if map is some(present) { present.input.was_found_unchanged() }
    }
  }

  row_bytes = @grid.row_bytes()
  piece_rows = min(piece_bytes.ceil_div(row_bytes), max(bottom - top, 1))

  // A year with no map keeps its piece of zeros, and a lookup that makes them unseen.
  var pieces = List.filled_by(max_years, _ => List.filled(piece_rows * row_bytes, u8(0)))
  var lookups = [[u8(history.unseen); 16]; max_years]
  for year, map in @maps {
    invariant every other in 0..16 {
      lookups[other] == if other < year { @lookup_for(other) } else { [history.unseen; 16] }
    }

    if map is some(present) { lookups[year] = present.lookup }
  }

  var woven = Window(@grid.columns, depth, top)
  for first in top..bottom by piece_rows {
    count = min(piece_rows, bottom - first)
    for year, map in @maps {
      invariant every done in 0..year {
        @is_read(done, pieces[done][..count * row_bytes], first * row_bytes)
      }

      file = map?.input.file else continue
      size = file.read_at(first * row_bytes, edit pieces[year][..count * row_bytes])
      if size < count * row_bytes { fail file.error(:changed) }
    }

    for offset in 0..count {
      invariant woven.bottom == first + offset
      invariant every year in 0..16 {
        @is_read(year, pieces[year][..count * row_bytes], first * row_bytes)
      }

      var rows: [[u8]; max_years] = [pieces[0][..]; max_years]
      for year in 0..max_years { rows[year] = pieces[year].chunk(offset, row_bytes) }
      woven.weave_next(rows, lookups) catch e { fail @unlisted_mistake(e, first + offset) }

      handle(first + offset, woven)
    }
  }

  for map in @maps {
    if map is some(present) { present.input.fail_if_changed() }
  }
}

fn Study.unlisted_mistake(self, cell: Unlisted, row: Size) -> Mistake {
  year = @first_year + cell.year
  Mistake {
    message: "maps/{year}.map: row {row}, column {cell.column} has code {cell.code}, which "
      + "legends.csv doesn't list for {year}",
  }
}
