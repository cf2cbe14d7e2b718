// Chooses the joints of every run, from the lowest row up, and backs up when a run can't be laid.

import random { Rng }
import ./downward { joins_spans, lay_downward }
import ./draft {
  Draft, are_staggered, have_same_plan, is_row_laid, is_row_ready, joints_below, leaves_room,
}
import ./fitter { Fitter }
import ./job { Job }
import ./layout { Defeat }
import ./measures { Distance }
import ./positions { Positions }
import ./retreat { Patch, Place, Retreat }
import ./starts
import ./stock { Stock }
import ./stretch { Steps }

pub fn choose_joints(
  take rows: List<List<Draft>>,
  job: Job,
  stock: Stock,
  max_backups: Size,
  edit rng: Rng,
) -> List<List<Draft>> fails Defeat {
  proved require every drafts in rows { is_row_ready(drafts, stock) }
  proved require every i in 1..rows.size { leaves_room(rows[i - 1], rows[i], job.min_stagger) }
  claim if succeeds {
    result.size == (old rows).size
      and every i in 0..result.size { have_same_plan(result[i], (old rows)[i]) }
  }

  claim if succeeds {
    every drafts in result { is_row_laid(drafts, stock) }
  }

  claim if succeeds {
    every i in 1..result.size { are_staggered(result[i - 1], result[i], job.min_stagger) }
  }

  fitter = Fitter(job.pattern, stock)
  if first_misfit(rows, fitter.steps, job.joint) is some(defeat) { fail defeat }

  longest_step = stock.longest() + stock.joint
  var retreat = Retreat(max_backups, longest_step + job.min_stagger), row = 0
  var latest_patch: Patch? = none
  while row < rows.size {
    invariant 0 <= row <= rows.size and rows.size == (old rows).size
    invariant every i in 0..rows.size { have_same_plan(rows[i], (old rows)[i]) }
    invariant every i in 0..row { is_row_laid(rows[i], stock) }

    // Only the rows below are known to be staggered, since a backup may have changed any other.
    invariant every i in 1..row { are_staggered(rows[i - 1], rows[i], job.min_stagger) }

    blocked = Positions.closer_than(job.min_stagger, joints_below(rows, row))
    first_ends = starts.first_ends(rows, row, job, stock)
    flexibility = latest_patch?.flexibility_in(row) else :nowhere
    snag = fitter.lay_row(edit rows[row], blocked, first_ends, flexibility, edit rng) else {
      // Without these steps, the invariants about laid rows take a long search.
      prove every draft in rows[row] { draft.is_planned(stock) }
      prove is_row_laid(rows[row], stock)
      prove row == 0 or are_staggered(rows[row - 1], rows[row], job.min_stagger)
      row += 1
      continue
    }

    stuck = Place { row, left: snag.left, right: snag.right }
    patch = retreat.back_up(stuck, edit rng)
    latest_patch = patch
    if retreat.may_turn_round() and job.pattern is :mix(_) and joins_spans(rows, stuck) {
      take_up(edit rows[row], patch)
      row = lay_downward(edit rows, row, fitter, job.min_stagger, patch.is_flexible, edit rng)
      continue
    }

    for index in patch.first_row..row + 1 { take_up(edit rows[index], patch) }

    row = patch.first_row
  }

  rows
}

// Finds a run that can't be divided even by itself, so that no search would help.
fn first_misfit(rows: [List<Draft>], steps: Steps, joint: Distance) -> Defeat? {
  for row, drafts in rows {
    for draft in drafts {
      if draft.runs.first_where(run => not run.stretch.can_divide(steps, draft.bans)) is some(run) {
        return Defeat {
          row,
          left: run.stretch.from + joint,
          right: run.stretch.to,
          reason: :nothing_fits,
        }
      }
    }
  }

  none
}

// A run keeps its pieces to the left of the patch, so that a long row gets further each time.
fn take_up(edit drafts: List<Draft>, patch: Patch) {
  claim have_same_plan(drafts, old drafts)

  for edit draft in drafts {
    for edit run in draft.runs {
      if run.stretch.from < patch.right { run.ends.retain(end => end < patch.left) }
    }
  }
}
