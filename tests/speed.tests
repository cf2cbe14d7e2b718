// Rows that have many corners, each at a level of its own, as they do when measures are fine. Each
// test takes a second or two, and only its time limit catches a slow search of a row's faces.

import courses { Job, Point }
import random
import ./jobs { lay }
import ../src/shapes { points }

const mm = 1000

fn bricks_in_microns(outline: [Point]) -> Job {
  Job {
    outline,
    row_height: 65 * mm,
    pattern: courses.running_bond(215 * mm, joint: 10 * mm),
    min_stagger: 40 * mm,
    min_cut: 1,
    joint: 10 * mm,
  }
}

test "a long wall is laid quickly on ground that was surveyed every 100 mm" {
  set_time_limit(60s)
  var rng = random.new(1)
  ground = List.filled_by(1201, i => Point { x: i * 100 * mm, y: rng.below(60 * mm) })
  layout = lay(bricks_in_microns(ground + points([(120_000 * mm, 200 * mm), (0, 200 * mm)])))
  expect layout.rows.map(row => row.spans.size) == [1, 1, 1]
}
