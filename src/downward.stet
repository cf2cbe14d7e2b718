// Lays a mix from the top down, for when the search is stuck above several spans. Rooms that were
// laid one by one will hardly ever all suit the same row of a corridor, but each can be fitted to
// it.

import random { Rng }
import ./draft { Draft, have_same_plan, joints_below, joints_of }
import ./fitter { Fitter, Flexibility }
import ./measures { Coordinate, Distance }
import ./positions { Positions }
import ./retreat { Place }

// Whether the span that's stuck lies over several, as where a corridor passes the ends of rooms.
pub fn joins_spans(rows: [List<Draft>], stuck: Place) -> Bool {
  below = rows.get(stuck.row - 1) else return false
  rows[stuck.row].any(span => {
    span.to == stuck.right and below.count(other => other.overlaps(span)) > 1
  })
}

// How often laying downward may go back to the row above, in the course of one backup. There has to
// be a limit, since a room may have no layout at all. In trials on tight floors, a quarter of this
// laid slightly fewer of them, and four times as many only took longer. Seeds depend on it.
const most_redraws = 20

// Lays the top row first, and fits each lower row to the one above, until one also suits the row
// below it. It returns the lowest row that it reached. The search has to go on from there, and mend
// whatever didn't fit.
pub fn lay_downward(
  edit rows: List<List<Draft>>,
  top: Size,
  fitter: Fitter,
  min_stagger: Distance,
  is_flexible: Bool,
  edit rng: Rng,
) -> Size {
  proved require top < rows.size and every drafts in rows {
    every draft in drafts { draft.is_in_order() }
  }

  claim result <= top and rows.size == (old rows).size
  claim every i in 0..rows.size { have_same_plan(rows[i], (old rows)[i]) }
  claim every i in 0..result { identical(rows[i], (old rows)[i]) }

  flexibility: Flexibility = if is_flexible { :everywhere } else { :nowhere }
  var row: Size = top, lowest: Size = top, redraws = 0
  loop {
    lowest = min(lowest, row)
    above = if row == top { List<Coordinate>() } else { joints_of(rows[row + 1]) }
    near_above = Positions.closer_than(min_stagger, above)
    near_both = Positions.closer_than(min_stagger, above + joints_below(rows, row))

    var suits_below = true, dead_ends = List<Draft>()
    for edit span in rows[row] {
      if fitter.lay_span(edit span, near_both, [], flexibility, edit rng) is none { continue }

      if fitter.lay_span(edit span, near_above, [], flexibility, edit rng) is none {
        suits_below = false
      } else {
        dead_ends.push(span)
      }
    }

    if row < top and not dead_ends.is_empty() and redraws < most_redraws {
      redraws += 1
      row += 1
      take_up_over(edit rows[row], dead_ends)
    } else if row > 0 and not suits_below {
      row -= 1
    } else {
      return lowest
    }
  }
}

fn take_up_over(edit drafts: List<Draft>, below: [Draft]) {
  claim have_same_plan(drafts, old drafts)

  for edit draft in drafts {
    if below.any(other => other.overlaps(draft)) { draft.take_up() }
  }
}
