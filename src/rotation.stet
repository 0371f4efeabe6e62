// Finds where a crop came back too soon.
import ./history { Code, History, Year, max_years, unseen }
import ./place { Place }
import ./run_length { Run }

// The fewest years that may pass from one planting of a crop to the next. With 1, it may be planted
// every year, and with 3, there have to be two years between.
pub type Interval = Int where it >= 1

// The interval for each code in the common legend.
pub type Intervals = [Interval; 16]

// A crop was seen in the year `before`, and was next seen in the year `again`.
pub data Return { again: Year, before: Year, crop: Code }

spec fn is_early_return(cell: History, intervals: Intervals, back: Return) -> Bool {
  back.crop != unseen
    and cell.code(back.before) == back.crop
    and cell.code(back.again) == back.crop
    and 0 < back.again - back.before < intervals[back.crop]
    and every year in back.before + 1..back.again { cell.code(year) != back.crop }
}

// Replaces `found` with the cell's early returns.
fn list_early_returns(cell: History, intervals: Intervals, edit found: List<Return>) {
  claim every back: Return { found.has(back) == is_early_return(cell, intervals, back) }

  // Nobody is blamed for a year in which their land wasn't seen.
  claim every back in found {
    cell.code(back.before) != unseen and cell.code(back.again) != unseen
  }

  found.clear()
  var last_seen = [-1; 16]
  for again in 0..max_years {
    invariant every code in 0..16 {
      -1 <= last_seen[code] < again
        and (last_seen[code] == -1 or cell.code(last_seen[code]) == code)
        and every year in last_seen[code] + 1..again { cell.code(year) != code }
    }

    invariant every back: Return {
      found.has(back) == (back.again < again and is_early_return(cell, intervals, back))
    }

    crop = cell.code(again)
    before = last_seen[crop]
    if crop != unseen and before >= 0 and again - before < intervals[crop] {
      found.push(Return { again, before, crop })
    }

    last_seen[crop] = again
  }
}

// Returns each early return in a field, with the cells that had it, from the earliest to the
// latest.
pub fn find_returns(runs: [Run], intervals: Intervals) -> List<(Return, Place)> {
  var places = List<(Return, Place)>(), in_run = List<Return>()

  // For each Return, one more than its index in `places`, or 0 if it isn't there yet.
  var slots = [[[u16(0); 16]; max_years]; max_years]
  for run in runs {
    list_early_returns(run.history, intervals, edit in_run)
    for back in in_run {
      edit slot = slots[back.again][back.before][back.crop]
      if slot == 0 {
        places.push((back, Place(run.span)))
        slot = u16(places.size)
      } else {
        places[slot - 1].1.add(run.span)
      }
    }
  }

  places.sort_by(((back, _)) => (back.again, back.before, back.crop))
  places
}
