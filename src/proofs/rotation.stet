// What `find_returns` knows partway through a field.
part of rotation

import ../shape { Span }

// Whether each place's return has the slot that points to it, and no other slot is in use.
spec fn are_slots(slots: [[[u16; 16]; max_years]; max_years], places: [(Return, Place)]) -> Bool {
  (every at, (back, _) in places { slots[back.again][back.before][back.crop] == at + 1 })
    and every back: Return {
      slot = slots[back.again][back.before][back.crop]
      slot == 0 or (slot <= places.size and places[slot - 1].0 == back)
    }
}

spec fn place_in(
  slots: [[[u16; 16]; max_years]; max_years],
  places: [(Return, Place)],
  back: Return,
) -> Place? {
  slot = slots[back.again][back.before][back.crop]
  if 0 < slot <= places.size { places[slot - 1].1 } else { none }
}

spec fn is_tallied(runs: [Run], back: Return, tallied: Place?) -> Bool {
  count = cells_with_return(histories(runs), back)
  found = tallied else return count == 0 and every run in runs { not is_return(run.history, back) }
  found.cells == count and count > 0 and is_box(runs, back, found)
}

// Whether `now` is `before` with a span added.
spec fn is_grown(before: Place?, span: Span, now: Place?) -> Bool {
  grown = now else return false
  was = before else Place { cells: 0, top: span.row, bottom: 0, left: span.start, right: 0 }
  grown.cells == was.cells + span.end - span.start
    and grown.top == min(was.top, span.row)
    and grown.bottom == max(was.bottom, span.row + 1)
    and grown.left == min(was.left, span.start)
    and grown.right == max(was.right, span.end)
}

proof fn tally_grows(runs: [Run], at: Int, back: Return, before: Place?, now: Place?) {
  require 0 <= at < runs.size, is_tallied(runs[..at], back, before)
  require if is_return(runs[at].history, back) {
    is_grown(before, runs[at].span, now)
  } else {
    now == before
  }

  claim is_tallied(runs[..at + 1], back, now)

  run_length.count_by_runs(runs[..at], cell => is_return(cell, back))
}

pub proof fn counted_was_seen(cells: [History], back: Return) {
  require cells_with_return(cells, back) > 0
  claim was_seen_twice(cells, back)
}
