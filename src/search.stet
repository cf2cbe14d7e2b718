// Chooses the joints of every run, from the lowest row up.

import random { Rng }
import ./draft { Draft }
import ./job { Job }
import ./layout { Defeat }
import ./mix
import ./positions { Positions }
import ./stretch { Steps }

pub fn choose_joints(edit rows: List<List<Draft>>, job: Job, steps: Steps, edit rng: Rng)
    fails Defeat {
  // A run that can't be divided even by itself is reported first, since no search would help.
  for row, drafts in rows {
    for draft in drafts {
      if draft.runs.first_where(run => not run.stretch.can_divide(steps)) is some(run) {
        fail run.defeat(row, job.joint, :nothing_fits)
      }
    }
  }

  for row in 0..rows.size {
    if lay_row(edit rows, row, job, steps, edit rng) is some(defeat) { fail defeat }
  }
}

// Returns none if the whole row was laid.
fn lay_row(
  edit rows: List<List<Draft>>,
  row: Size,
  job: Job,
  steps: Steps,
  edit rng: Rng,
) -> Defeat? {
  below = if row == 0 { List<Int>() } else { rows[row - 1].flat_map(draft => draft.joints()) }
  blocked = Positions.closer_than(job.min_stagger, below)
  for edit draft in rows[row] {
    for edit run in draft.runs {
      stretch = run.stretch.avoiding(blocked)
      joints = stretch.divide(steps, run.joints, (at, options) => match job.pattern {
        :mix(units) => mix.choose(units, job.joint, stretch, at, options, edit rng)
      })

      run.joints = joints else return run.defeat(row, job.joint, :gave_up)
    }
  }

  none
}
