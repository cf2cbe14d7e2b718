// Measures the strips and legs of random jobs, and compares their defeats with trying every joint.
// It's written from README.md, and uses none of the package's geometry.

import courses { BondRow, Defeat, Job, Layout, Pattern, Unit }
import random { Rng }
import ./helpers/geometry { measure_layout }
import ./helpers/jobs { lay }
import ./helpers/patterns { may_lay }
import ./helpers/random_jobs { jagged_job, job_with_hole, random_job }
import ./helpers/strips_and_legs { has_thin_part, thin_parts }
import ../src/shapes { rect }

type Shape = square | star | holed | jagged

fn job_of(shape: Shape, edit rng: Rng) -> Job {
  job = match shape {
    :square => Job { ..random_job(edit rng), outline: rect(-50, -25, 50, 25).corners() }
    :star => random_job(edit rng)
    :holed => job_with_hole(edit rng)
    :jagged => jagged_job(edit rng)
  }

  Job { ..job, min_thickness: rng.between(2, 4) }
}

test "no layout has a thin part, and no job is defeated for one that it needn't have" {
  set_time_limit(120s)
  shape = each(Shape.all)
  var cured = 0, defeated = 0
  for seed in 0..500 {
    var rng = random.new(seed)
    job = job_of(shape, edit rng)
    unlimited: Layout? = lay(Job { ..job, min_thickness: 0 }, seed) catch Defeat(_) { none }
    layout = lay(job, seed) catch Defeat(defeat) {
      if unlimited is some(other) and defeat.reason == :nothing_fits {
        expect not thin_parts(job, [other.rows[defeat.row]]).is_empty()
        defeated += 1
      }

      continue
    }

    expect not has_thin_part(job, layout)
    if unlimited is some(other) and has_thin_part(job, other) {
      // Sharp notches may overlap within the rounding, which measure_layout doesn't allow for.
      if shape != :jagged { measure_layout(job, layout, edit rng) }
      cured += 1
    }
  }

  expect cured > 10 and defeated > 10
}

test "a notched row is laid just if some joints leave nothing thin" {
  set_time_limit(120s)
  var laid = 0, defeated = 0, kept = 0
  for seed in 0..3000 {
    var rng = random.new(seed)
    width = rng.between(8, 24)
    job = notched_row(width, edit rng)
    unlimited = lay(Job { ..job, min_thickness: 0 }, seed)
    layout = lay(job, seed) catch Defeat(defeat) {
      expect defeat.reason == :nothing_fits
      expect not can_fill(job, width)
      defeated += 1
      continue
    }

    expect layout.pieces().all(piece => is_sound(job, piece.left, piece.right))
    if job.pattern is :bond(_) and not has_thin_part(job, unlimited) {
      expect layout == unlimited
      kept += 1
    }

    laid += 1
  }

  expect laid > 500 and defeated > 200 and kept > 100
}

// The notches leave no thin strip. The row is so short that a bond may change any of its joints.
fn notched_row(width: Int, edit rng: Rng) -> Job {
  openings = List.filled_by(rng.between(1, 4), _ => {
    (left, depth) = (rng.between(-2, width), rng.between(1, 2))
    (bottom, top) = if rng.chance(0.5) { (0, depth) } else { (10 - depth, 10) }
    rect(left, bottom, left + rng.between(1, 7), top)
  })

  length = rng.between(5, 9)
  pattern: Pattern = if rng.chance(0.5) {
    :mix([Unit { length }, Unit { length: rng.between(2, 9) }])
  } else {
    :bond([BondRow { lengths: [length], offset: rng.below(5) }])
  }

  Job {
    outline: rect(0, 0, width, 10).corners(),
    openings,
    pattern,
    row_height: 10,
    joint: rng.below(3),
    min_stagger: 0,
    min_cut: rng.between(1, 2),
    min_thickness: rng.between(2, 6),
  }
}

fn can_fill(job: Job, width: Int) -> Bool {
  var lefts: List<Int> = [0]
  for right in 1..=width {
    fits = lefts.any(left => {
      may_cut = left == 0 or right == width or job.pattern is :bond(_)
      may_lay(job, right - left, may_cut) and is_sound(job, left, right)
    })

    if fits { lefts.push(right + job.joint) }
  }

  lefts.has(width + job.joint)
}

// Whether a piece of a notched row has no thin leg, counting square by square.
fn is_sound(job: Job, left: Int, right: Int) -> Bool {
  for y in 0..job.row_height {
    var run = 0
    for x in left..=right {
      if x < right
          and not job.openings.any(it => it.left <= x < it.right and it.bottom <= y < it.top) {
        run += 1
      } else {
        if 0 < run < min(job.min_thickness, right - left) { return false }
        run = 0
      }
    }
  }

  true
}
