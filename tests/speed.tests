// Rows that have many corners, each at a level of its own, as they do when measures are fine, and
// jobs that have many offcuts. Each test takes a few seconds at most, and only its time limit
// catches a slow search of a row's faces or of the opened units.

import courses { BondRow, Count, Job, Point, Reuse }
import random
import ./helpers/jobs { brick_wall, lay, stone_wall }
import ../src/shapes { points, rect }

const mm = 1000

fn bricks_in_microns(outline: [Point]) -> Job {
  Job {
    outline,
    row_height: 65 * mm,
    pattern: courses.running_bond(215 * mm, joint: 10 * mm),
    min_stagger: 40 * mm,
    min_cut: 1,
    joint: 10 * mm,
  }
}

test "a long wall is laid quickly on ground that was surveyed every 100 mm" {
  set_time_limit(60s)
  var rng = random.new(1)
  ground = List.filled_by(1201, i => Point { x: i * 100 * mm, y: rng.below(60 * mm) })
  layout = lay(bricks_in_microns(ground + points([(120_000 * mm, 200 * mm), (0, 200 * mm)])))
  expect layout.rows.map(row => row.spans.size) == [1, 1, 1]
}

test "a long wall is laid quickly if each opening is at a level of its own" {
  set_time_limit(60s)
  var rng = random.new(1)

  // The first kind notch the row, and the second make holes in it. The third lie across each other,
  // and cut parts of the row off.
  (width, height, spans) = each((500, 100, 1), (100, 10, 1), (3000, 10, 15))
  openings = List.filled_by(800, i => {
    (left, bottom) = ((1 + i) * 1000 * mm, rng.below(60 * mm))
    rect(left, bottom, left + width * mm, bottom + height * mm)
  })

  job = Job { ..bricks_in_microns(rect(0, 0, 804_000 * mm, 65 * mm).corners()), openings }
  expect lay(job).rows[0].spans.size == spans
}

test "a piece doesn't pay for the faces of the rest of its row" {
  set_time_limit(30s)
  openings =
    List.filled_by(1990, i => rect((1 + i) * 500 * mm, 1 + i, (501 + i * 500) * mm, 65 * mm))
  job = Job { ..bricks_in_microns(rect(0, 0, 1_000_000 * mm, 65 * mm).corners()), openings }
  expect lay(job).rows[0].spans.size == 1
}

test "a piece is marked quickly however many corners there are along it" {
  set_time_limit(60s)
  var rng = random.new(1)
  edge = List.filled_by(801, i => Point { x: i * 250, y: rng.below(60 * mm) })
  layout = lay(bricks_in_microns(edge + points([(200 * mm, 65 * mm), (0, 65 * mm)])))
  expect layout.pieces().size == 1 and layout.pieces()[0].marks.size >= 800
}

test "a joint doesn't pay for the legs of the rest of its row" {
  set_time_limit(60s)
  openings = List.filled_by(20_000, i => rect(100 + i * 490, 30, 300 + i * 490, 90))
  wall = each(brick_wall(10_000_000, 65), stone_wall(10_000_000, 90))
  expect lay(Job { ..wall, openings, min_thickness: 20 }).rows[0].spans.size == 1
}

test "a tall wall's offcuts are shared out quickly" {
  set_time_limit(120s)
  reuse = each(Reuse.any_end, Reuse.matched_ends)
  expect lay(Job { ..brick_wall(890, 7_500_000), reuse, kerf: 10 }).counts()
    == [Count { unit: 215, whole: 350_000, cut: 50_000 }]
}

test "a piece doesn't pay for the units that lack its end, however many lengths there are" {
  set_time_limit(60s)

  // Every row ends with a piece of its own length, which needs a left end.
  outline = points([(0, 0), (1600 * mm, 0), (1800 * mm, 100_000), (0, 100_000)])
  pattern: courses.Pattern = :bond([BondRow { lengths: [1285 * mm] }])
  job = Job { outline, pattern, row_height: 1, min_stagger: 0, min_cut: 1, reuse: :matched_ends }
  expect lay(job).counts() == [Count { unit: 1285 * mm, whole: 100_000, cut: 100_000 }]
}
