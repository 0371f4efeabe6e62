// Finds where a crop came back too soon.
part proofs/rotation

import ./history { Code, History, Year, max_years, unseen }
import ./place { Place }
import ./run_length { Run, histories }

// The fewest years that may pass from one planting of a crop to the next. With 1, it may be planted
// every year, and with 3, there have to be two years between.
pub type Interval = Int where it >= 1

// The interval for each code in the common legend.
pub type Intervals = [Interval; 16]

// A crop was seen in the year `before`, and was next seen in the year `again`.
pub data Return { again: Year, before: Year, crop: Code }

// Whether a cell was seen with the crop in both years, and in none between them.
pub spec fn is_return(cell: History, back: Return) -> Bool {
  back.crop != unseen
    and back.before < back.again
    and cell.code(back.before) == back.crop
    and cell.code(back.again) == back.crop
    and every year in back.before + 1..back.again { cell.code(year) != back.crop }
}

pub spec fn is_early(intervals: Intervals, back: Return) -> Bool {
  0 < back.again - back.before < intervals[back.crop]
}

spec fn is_early_return(cell: History, intervals: Intervals, back: Return) -> Bool {
  is_return(cell, back) and is_early(intervals, back)
}

pub spec fn cells_with_return(cells: [History], back: Return) -> Int {
  cells.count(cell => is_return(cell, back))
}

// Whether some cell was really seen with the crop in both years, so that no cloud is blamed.
pub spec fn was_seen_twice(cells: [History], back: Return) -> Bool {
  back.crop != unseen and back.before != back.again and any cell in cells {
    cell.code(back.before) == back.crop and cell.code(back.again) == back.crop
  }
}

// Whether a place's box is the smallest that holds every run with this return.
spec fn is_box(runs: [Run], back: Return, found: Place) -> Bool {
  (every run in runs {
    if is_return(run.history, back) {
      found.top <= run.span.row < found.bottom
        and found.left <= run.span.start
        and run.span.end <= found.right
    }
  })
    and (any run in runs { is_return(run.history, back) and run.span.row == found.top })
    and (any run in runs {
      is_return(run.history, back) and run.span.row + 1 == found.bottom
    })
    and (any run in runs {
      is_return(run.history, back) and run.span.start == found.left
    })
    and (any run in runs { is_return(run.history, back) and run.span.end == found.right })
}

// Returns are reported in the order of this number.
pub spec fn Return.rank(self) -> Int { 256 * @again + 16 * @before + @crop }

// Replaces `found` with the cell's early returns.
fn list_early_returns(cell: History, intervals: Intervals, edit found: List<Return>) {
  claim every back: Return { found.has(back) == is_early_return(cell, intervals, back) }

  claim every j in 0..found.size {
    every i in 0..j { found[i].again < found[j].again }
  }

  // Nobody is blamed for a year in which their land wasn't seen.
  claim every back in found {
    cell.code(back.before) != unseen and cell.code(back.again) != unseen
  }

  found.clear()
  var last_seen = [-1; 16]
  for again in 0..max_years {
    invariant every code in 0..16 {
      -1 <= last_seen[code] < again
        and (last_seen[code] == -1 or cell.code(last_seen[code]) == code)
        and every year in last_seen[code] + 1..again { cell.code(year) != code }
    }

    invariant every back: Return {
      found.has(back) == (back.again < again and is_early_return(cell, intervals, back))
    }

    crop = cell.code(again)
    before = last_seen[crop]
    if crop != unseen and before >= 0 and again - before < intervals[crop] {
      found.push(Return { again, before, crop })
    }

    last_seen[crop] = again
  }
}

// Returns each early return in a field, with the cells that had it, from the earliest to the
// latest.
pub fn find_returns(runs: [Run], intervals: Intervals) -> List<(Return, Place)> {
  claim every (back, found) in result {
    is_early(intervals, back)
      and found.cells == cells_with_return(histories(runs), back)
      and is_box(runs, back, found)
  }

  claim every back: Return {
    if is_early(intervals, back) and cells_with_return(histories(runs), back) > 0 {
      any (listed, _) in result { listed == back }
    }
  }

  claim every i in 1..result.size { result[i - 1].0.rank() < result[i].0.rank() }
  claim every (back, _) in result { was_seen_twice(histories(runs), back) }

  var places = List<(Return, Place)>(), in_run = List<Return>()

  // For each Return, one more than its index in `places`, or 0 if it isn't there yet.
  var slots = [[[u16(0); 16]; max_years]; max_years]
  for at, run in runs {
    invariant are_slots(slots, places)
    invariant every back: Return {
      if is_early(intervals, back) {
        is_tallied(runs[..at], back, place_in(slots, places, back))
      } else {
        place_in(slots, places, back) is none
      }
    }

    list_early_returns(run.history, intervals, edit in_run)
    spec (slots_before, places_before) = (slots, places)
    for n, back in in_run {
      invariant are_slots(slots, places)
      invariant every other: Return {
        before = place_in(slots_before, places_before, other)
        if in_run[..n].has(other) {
          is_grown(before, run.span, place_in(slots, places, other))
        } else {
          place_in(slots, places, other) == before
        }
      }

      prove not in_run[..n].has(back)
      edit slot = slots[back.again][back.before][back.crop]
      if slot == 0 {
        places.push((back, Place(run.span)))
        slot = u16(places.size)
      } else {
        places[slot - 1].1.add(run.span)
      }
    }

    prove every back: Return {
      if is_early(intervals, back) {
        is_tallied(runs[..at + 1], back, place_in(slots, places, back))
      }
    } by {
      tally_grows(
        runs,
        at,
        back,
        place_in(slots_before, places_before, back),
        place_in(slots, places, back),
      )
    }
  }

  prove every (back, found) in places {
    is_early(intervals, back)
      and found.cells == cells_with_return(histories(runs), back)
      and is_box(runs, back, found)
      and was_seen_twice(histories(runs), back)
  } by {
    counted_was_seen(histories(runs), back)
  }

  places.sort_by(((back, _)) => (back.again, back.before, back.crop))
  places
}
