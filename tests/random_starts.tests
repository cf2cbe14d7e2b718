// Lays irregular jobs with start_with_offcuts, and compares each with the same job without it.

import courses { Defeat, Job, Reuse }
import random { Rng }
import ./jobs { defeat_of, lay }
import ./measuring { job_with_hole, measure_layout, random_job }
import ./thin_parts { has_thin_part }

// The limits are tight and the search is impatient, so that offcuts often lead to a dead end.
fn tight_job(edit rng: Rng) -> Job {
  shape = if rng.chance(0.5) { random_job(edit rng) } else { job_with_hole(edit rng) }
  Job {
    ..shape,
    min_stagger: rng.below(8),
    min_thickness: rng.below(3),
    max_backups: [0, 2, 50][rng.below(3)],
    reuse: Reuse.all[rng.below(3)],
    kerf: rng.below(3),
    start_with_offcuts: true,
  }
}

test "starting with offcuts keeps every rule, defeats no job and changes no bond" {
  set_time_limit(120s)
  var mixes = 0, bonds = 0, given_up = 0
  for seed in 0..2000 {
    var rng = random.new(seed)
    job = tight_job(edit rng)
    plain = Job { ..job, start_with_offcuts: false }
    layout = lay(job, seed) catch Defeat(defeat) {
      expect defeat_of(() => { _ = lay(plain, seed) }) == defeat
      given_up += Int(defeat.reason == :gave_up)
      continue
    }

    if job.pattern is :bond(_) {
      expect layout == lay(plain, seed)
      bonds += 1
    } else {
      measure_layout(job, layout, edit rng)
      expect not has_thin_part(job, layout)
      expect layout.rows.map(jobs.lengths)
        == lay(Job { ..job, reuse: :no_reuse }, seed).rows.map(jobs.lengths)
      mixes += 1
    }
  }

  expect mixes > 100 and bonds > 100 and given_up > 100
}
