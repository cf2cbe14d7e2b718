// Chooses the joints of every run, from the lowest row up, and backs up when a run can't be laid.

import random { Rng }
import ./draft {
  Draft, are_staggered, have_same_plan, is_row_laid, joints_below, joints_of, leaves_room,
}
import ./fitter { Fitter, Flexibility }
import ./job { Job }
import ./layout { Defeat }
import ./measures { Coordinate, Distance }
import ./positions { Positions }
import ./retreat { Patch, Place, Retreat }
import ./starts
import ./stock { Stock }

pub fn choose_joints(
  take rows: List<List<Draft>>,
  job: Job,
  stock: Stock,
  max_backups: Size,
  edit rng: Rng,
) -> List<List<Draft>> fails Defeat {
  proved require every drafts in rows {
    every draft in drafts { draft.is_planned(stock) }
  }

  proved require every i in 1..rows.size { leaves_room(rows[i - 1], rows[i], job.min_stagger) }
  claim if succeeds {
    result.size == (old rows).size
      and every i in 0..result.size { have_same_plan(result[i], (old rows)[i]) }
  }

  claim if succeeds {
    every drafts in result { is_row_laid(drafts, stock) }
  }

  claim if succeeds {
    every i in 1..result.size { are_staggered(result[i - 1], result[i], job.min_stagger) }
  }

  fitter = Fitter(job.pattern, stock)
  steps = fitter.steps

  // A run that can't be divided even by itself is reported first, since no search would help.
  for row, drafts in rows {
    for draft in drafts {
      if draft.runs.first_where(run => not run.stretch.can_divide(steps, draft.bans)) is some(run) {
        fail Defeat {
          row,
          left: run.stretch.from + job.joint,
          right: run.stretch.to,
          reason: :nothing_fits,
        }
      }
    }
  }

  longest_step = steps.outer.last() else panic("a valid job has a unit")
  var retreat = Retreat(max_backups, longest_step + job.min_stagger), row = 0
  var latest_patch: Patch? = none
  while row < rows.size {
    invariant 0 <= row <= rows.size and rows.size == (old rows).size
    invariant every i in 0..rows.size { have_same_plan(rows[i], (old rows)[i]) }
    invariant every i in 0..row { is_row_laid(rows[i], stock) }
    invariant every i in 1..row { are_staggered(rows[i - 1], rows[i], job.min_stagger) }

    blocked = Positions.closer_than(job.min_stagger, joints_below(rows, row))
    first_ends = starts.first_ends(rows, row, job, stock)
    flexibility = latest_patch?.flexibility_in(row) else :nowhere
    snag = fitter.lay_row(edit rows[row], blocked, first_ends, flexibility, edit rng) else {
      // Without these steps, the invariants about laid rows take a long search.
      prove every draft in rows[row] { draft.is_planned(stock) }
      prove is_row_laid(rows[row], stock)
      prove row == 0 or are_staggered(rows[row - 1], rows[row], job.min_stagger)
      row += 1
      continue
    }

    stuck = Place { row, left: snag.left, right: snag.right }
    patch = retreat.back_up(stuck, edit rng)
    latest_patch = patch
    if retreat.may_turn_round() and job.pattern is :mix(_) and joins_spans(rows, stuck) {
      take_up(edit rows[row], patch)
      row = lay_downward(edit rows, row, fitter, job.min_stagger, patch.is_flexible, edit rng)
      continue
    }

    for index in patch.first_row..row + 1 {
      invariant rows.size == (old rows).size
      invariant every i in 0..rows.size { have_same_plan(rows[i], (old rows)[i]) }
      invariant every i in 0..patch.first_row { is_row_laid(rows[i], stock) }
      invariant every i in 1..patch.first_row {
        are_staggered(rows[i - 1], rows[i], job.min_stagger)
      }

      take_up(edit rows[index], patch)
    }

    row = patch.first_row
  }

  rows
}

// Whether the span that's stuck lies over several, as where a corridor passes the ends of rooms.
fn joins_spans(rows: [List<Draft>], stuck: Place) -> Bool {
  below = rows.get(stuck.row - 1) else return false
  rows[stuck.row].any(span => {
    span.to == stuck.right and below.count(other => other.overlaps(span)) > 1
  })
}

// How often laying downward may go back to the row above, in the course of one backup.
const most_redraws = 20

// Rooms that were laid one by one will hardly ever all suit the same row of a corridor. So this
// lays the top row first, and fits each lower row to the one above, until one also suits the row
// below it. It returns the lowest row that it reached. The search has to go on from there, and
// mend whatever didn't fit.
fn lay_downward(
  edit rows: List<List<Draft>>,
  top: Size,
  fitter: Fitter,
  min_stagger: Distance,
  is_flexible: Bool,
  edit rng: Rng,
) -> Size {
  proved require top < rows.size and every drafts in rows {
    every draft in drafts { draft.is_in_order() }
  }

  claim result <= top and rows.size == (old rows).size
  claim every i in 0..rows.size { have_same_plan(rows[i], (old rows)[i]) }
  claim every i in 0..result { identical(rows[i], (old rows)[i]) }

  flexibility: Flexibility = if is_flexible { :everywhere } else { :nowhere }
  var row: Size = top, lowest: Size = top, redraws = 0
  loop {
    lowest = min(lowest, row)
    above = if row == top { List<Coordinate>() } else { joints_of(rows[row + 1]) }
    near_above = Positions.closer_than(min_stagger, above)
    near_both = Positions.closer_than(min_stagger, above + joints_below(rows, row))

    var suits_below = true, dead_ends = List<Draft>()
    for edit span in rows[row] {
      if fitter.lay_span(edit span, near_both, [], flexibility, edit rng) is none { continue }

      if fitter.lay_span(edit span, near_above, [], flexibility, edit rng) is none {
        suits_below = false
      } else {
        dead_ends.push(span)
      }
    }

    if row < top and not dead_ends.is_empty() and redraws < most_redraws {
      redraws += 1
      row += 1
      take_up_over(edit rows[row], dead_ends)
    } else if row > 0 and not suits_below {
      row -= 1
    } else {
      return lowest
    }
  }
}

fn take_up_over(edit drafts: List<Draft>, below: [Draft]) {
  claim have_same_plan(drafts, old drafts)

  for edit draft in drafts {
    if below.any(other => other.overlaps(draft)) {
      for edit run in draft.runs { run.ends.clear() }
    }
  }
}

// How to lay a row again, when the one above it is stuck.
type Remedy =
  // Draw its pieces again, but still try to start it with its offcut.
  | redraw
  // Draw its first piece at random too.
  | drop_offcut
  // Lay it clear of the usual row above, which can then be laid as well.
  | rejoin

// Rejoining comes last, since it may have to change lower rows too.
table remedy_after(backups: Int) -> Remedy {
  1..=8  => :redraw
  9..=40 => :drop_offcut
  else   => :rejoin
}

// Lays a mix with offcuts, given its usual layout without them. This can't be defeated, since it
// can always back up to a row that rejoins that layout, and then never has to back up as far again.
pub fn work_in_offcuts(
  usual: [List<Draft>],
  job: Job,
  stock: Stock,
  edit rng: Rng,
) -> List<List<Draft>> {
  proved require every drafts in usual { is_row_laid(drafts, stock) }
  proved require every i in 1..usual.size { leaves_room(usual[i - 1], usual[i], job.min_stagger) }
  claim result.size == usual.size
    and every i in 0..result.size { have_same_plan(result[i], usual[i]) }
  claim every drafts in result { is_row_laid(drafts, stock) }
  claim every i in 1..result.size { are_staggered(result[i - 1], result[i], job.min_stagger) }

  fitter = Fitter(job.pattern, stock)
  var rows = copy usual, row = 0, furthest = 0, backups = 0
  var remedy: Remedy? = none
  while row < rows.size {
    invariant 0 <= row <= rows.size and rows.size == usual.size
    invariant every i in 0..rows.size { have_same_plan(rows[i], usual[i]) }
    invariant every i in 0..row { is_row_laid(rows[i], stock) }

    // Only the rows below are known to be staggered. Those above still have earlier joints.
    invariant every i in 1..row { are_staggered(rows[i - 1], rows[i], job.min_stagger) }

    var joints = joints_below(rows, row)
    var first_ends = starts.first_ends(rows, row, job, stock)
    if remedy == :redraw or remedy == :drop_offcut { take_up(edit rows[row], Patch.whole_row(row)) }
    if remedy == :drop_offcut { first_ends.clear() }
    if remedy == :rejoin { joints.append(joints_of(usual[row + 1])) }

    blocked = Positions.closer_than(job.min_stagger, joints)
    if fitter.lay_row(edit rows[row], blocked, first_ends, :nowhere, edit rng) is none {
      prove is_row_laid(rows[row], stock)
      prove row == 0 or are_staggered(rows[row - 1], rows[row], job.min_stagger)
      row += 1
      remedy = none
      if row > furthest { backups = 0 }
      furthest = max(furthest, row)
    } else {
      if row == 0 { panic("row 0 can always be laid as usual") }
      row -= 1
      backups += 1
      remedy = remedy_after(backups)
    }
  }

  rows
}

// A run keeps its pieces to the left of the patch, so that a long row gets further each time.
fn take_up(edit drafts: List<Draft>, patch: Patch) {
  claim have_same_plan(drafts, old drafts)

  for edit draft in drafts {
    for edit run in draft.runs {
      if run.stretch.from < patch.right { run.ends.retain(end => end < patch.left) }
    }
  }
}
