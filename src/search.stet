// Chooses the joints of every run, from the lowest row up, and backs up when a run can't be laid.

import random { Rng }
import ./bond
import ./draft { Draft }
import ./job { Job }
import ./layout { Defeat }
import ./measures { Coordinate }
import ./mix
import ./positions { Positions }
import ./retreat { Patch, Place, Retreat }
import ./stretch { Steps }

pub fn choose_joints(
  take rows: List<List<Draft>>,
  job: Job,
  steps: Steps,
  edit rng: Rng,
) -> List<List<Draft>> fails Defeat {
  // A run that can't be divided even by itself is reported first, since no search would help.
  for row, drafts in rows {
    for draft in drafts {
      if draft.runs.first_where(run => not run.stretch.can_divide(steps)) is some(run) {
        fail Defeat {
          row,
          left: run.stretch.from + job.joint,
          right: run.stretch.to,
          reason: :nothing_fits,
        }
      }
    }
  }

  longest_step = steps.outer.last() else panic("a valid job has a unit")
  var retreat = Retreat(job.max_backups, longest_step + job.min_stagger), row = 0
  var latest_patch: Patch? = none
  while row < rows.size {
    stuck = lay_row(edit rows, row, job, steps, latest_patch, edit rng) else {
      row += 1
      continue
    }

    patch = retreat.back_up(stuck, edit rng)
    latest_patch = patch
    for edit drafts in rows[patch.first_row..=row] { take_up(edit drafts, patch) }
    row = patch.first_row
  }

  rows
}

// Returns where it got stuck, or none if the whole row was laid.
fn lay_row(
  edit rows: List<List<Draft>>,
  row: Size,
  job: Job,
  steps: Steps,
  patch: Patch?,
  edit rng: Rng,
) -> Place? {
  below = if row == 0 {
    List<Coordinate>()
  } else {
    rows[row - 1].flat_map(draft => draft.joints())
  }

  blocked = Positions.closer_than(job.min_stagger, below)
  for edit draft in rows[row] {
    for edit run in draft.runs {
      stretch = run.stretch.avoiding(blocked)
      ends = stretch.divide(steps, run.ends, (at, options) => {
        is_flexible = patch?.is_flexible_at(row, at) == true
        match job.pattern {
          :bond(_) => bond.choose(run, at, options, is_flexible, edit rng)
          :mix(units) => mix.choose(units, job.joint, stretch, at, options, is_flexible, edit rng)
        }
      })

      run.ends = ends else {
        left = max(stretch.furthest_joint(steps), stretch.from + job.joint)
        return Place { row, left, right: stretch.to }
      }
    }
  }

  none
}

// A run keeps its pieces to the left of the patch, so that a long row gets further each time.
fn take_up(edit drafts: List<Draft>, patch: Patch) {
  for edit draft in drafts {
    for edit run in draft.runs {
      if run.stretch.from < patch.right { run.ends.retain(end => end < patch.left) }
    }
  }
}
