// Small jobs with irregular outlines and many openings.

import courses { BondRow, Job, Pattern, Point, Unit }
import random { Rng }
import ../../src/shapes { rect }

// The outline is a star with a corner in each of these directions, so it can't cross itself.
const directions = [(2, 0), (2, 1), (0, 1), (-2, 1), (-2, 0), (-2, -1), (0, -1), (2, -1)]

pub fn random_job(edit rng: Rng) -> Job {
  outline = directions.map(((x, y)) => {
    radius = rng.between(8, 30)
    Point { x: x * radius, y: y * radius }
  })

  openings = List.filled_by(rng.below(9), _ => {
    (left, bottom) = (rng.between(-50, 30), rng.between(-25, 20))
    rect(left, bottom, left + rng.between(1, 30), bottom + rng.between(1, 9))
  })

  pattern: Pattern = if rng.chance(0.5) {
    :mix(List.filled_by(rng.between(1, 3), _ => Unit { length: rng.between(4, 20) }))
  } else {
    lengths: List<courses.Length> = [rng.between(12, 20), rng.between(8, 20)]
    :bond([BondRow { lengths }, BondRow { lengths, offset: rng.between(3, 5) }])
  }

  Job {
    outline,
    openings,
    pattern,
    row_height: rng.between(5, 20),
    first_row_rip: rng.below(4),
    joint: rng.below(3),
    bed_joint: if rng.chance(0.5) { rng.below(5) } else { none },
    min_stagger: rng.below(4),
    min_cut: rng.between(1, 5),
    max_backups: 50,
  }
}

// The hole is a smaller star. An edge leads straight to it from one of the outline's corners.
pub fn job_with_hole(edit rng: Rng) -> Job {
  job = random_job(edit rng)
  hole = directions.map(((x, y)) => {
    radius = rng.between(2, 6)
    Point { x: x * radius, y: y * radius }
  })

  at = rng.below(directions.size)
  around = (hole[at..] + hole[..=at]).reversed()
  Job { ..job, outline: job.outline[..=at] + around + job.outline[at..] }
}

// The top and bottom are rows of narrow teeth, which all lean the same way.
pub fn jagged_job(edit rng: Rng) -> Job {
  (count, width, lean) = (rng.between(3, 12), rng.between(1, 8), rng.between(-3, 3))
  teeth = [-1, 1].map(side => List.filled_by(count, i => {
    y = side * rng.between(1, 30)
    Point { x: i * width + lean * y, y }
  }))

  Job { ..random_job(edit rng), outline: teeth[0] + teeth[1].reversed(), min_cut: 1 }
}
