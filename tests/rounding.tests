// Measures how far the drawn shapes stray from sloping edges. README.md allows half a measure along
// the row, and one across it.

import courses { Defeat, Job, Layout, Point, Unit }
import random { Rng }
import ./helpers/jobs { brick_wall, laminate_floor, lay }
import ./helpers/probing { encloses, faces_over, is_near_slope, probe }
import ./helpers/random_jobs { jagged_job, job_with_hole }
import ./helpers/reading { lengths }
import ../src/shapes { points, sides }

test "planks follow the wall of a room that's out of square" {
  outline = points([(0, 0), (5000, 0), (5000, 3040), (0, 3000)])
  job = Job { ..laminate_floor(1, 1), outline }
  layout = lay(job, each(0..3))
  expect drawn_corners(layout).all(corner => corner.x > 0 or corner.y <= 3001)
  measure(job, layout)
}

test "bricks leave a sharp notch clear" {
  outline = points([(0, 0), (665, 0), (665, 440), (0, 440), (0, 350), (226, 10), (0, 280)])
  job = Job { ..brick_wall(1, 1), outline, min_cut: 1 }
  layout = lay(job)
  expect layout.rows.map(lengths) == [
    [215, 215, 215],
    [102, 60, 187, 215, 103],
    [109, 125, 215, 215],
    [46, 62, 215, 215, 103],
    [215, 215, 215],
    [102, 215, 215, 103],
  ]
  expect faces_over(layout, 200.0, 45.0) == 0
  measure(job, layout)
}

type Shape = holed | jagged | shallow_notch | steep_notch

test "drawn shapes stay within the rounding, however shallow the slope or sharp the notch" {
  set_time_limit(120s)
  shape = each(Shape.all)
  var laid = 0
  for seed in 0..100 {
    var rng = random.new(seed)
    job = match shape {
      :holed => job_with_hole(edit rng)
      :jagged => jagged_job(edit rng)
      :shallow_notch => notched_job(10.pow(rng.between(2, 6)), 60, edit rng)
      :steep_notch => notched_job(60, 10.pow(rng.between(2, 6)), edit rng)
    }

    measure(job, lay(job, seed) catch Defeat(_) { continue })
    laid += 1
  }

  expect laid > 30
}

// A room that's out of square, with a narrow notch that leads in from any of its four sides.
fn notched_job(width: Int, height: Int, edit rng: Rng) -> Job {
  is_turned = rng.chance(0.5)
  (deep, wide) = if is_turned { (height, width) } else { (width, height) }
  mouth = rng.between(wide / 4, wide / 2)
  corners = [
    (0, rng.below(wide / 5)),
    (deep, rng.below(wide / 5)),
    (deep, wide - rng.below(wide / 5)),
    (0, wide - rng.below(wide / 5)),
    (0, mouth + rng.between(1, 15)),
    (rng.between(deep / 4, deep - 1), rng.between(wide / 4, 3 * wide / 4)),
    (0, mouth),
  ]

  side = [-1, 1][rng.below(2)]
  Job {
    outline: points(corners.map(((a, b)) => if is_turned { (b, side * a) } else { (side * a, b) })),
    row_height: rng.between(height / 8, height),
    pattern: :mix([Unit { length: rng.between(width / 8, width / 2) }]),
    joint: rng.below(3),
    min_stagger: 0,
    min_cut: 1,
  }
}

fn drawn_corners(layout: Layout) -> List<Point> {
  layout.pieces().flat_map(piece => piece.faces.flat_map(face => face.corners()))
}

const diagonals = [(-1.0, -1.0), (-1.0, 1.0), (1.0, -1.0), (1.0, 1.0)]

// The probes are at odd fractions, so that none falls exactly on an edge.
fn measure(job: Job, layout: Layout) {
  for corner in Set.of(drawn_corners(layout)) {
    (x, y) = (F64(corner.x), F64(corner.y))
    around = diagonals.map(((dx, dy)) => (x + 0.0013 * dx, y + 0.0007 * dy))
    expect is_near_slope(job, x, y) or around.any(((a, b)) => encloses(job.outline, a, b))
    for (a, b) in around { probe(job, layout, a, b) }
  }

  // These run along both sides of each edge, just beyond the rounding.
  for (a, b) in sides(job.outline) {
    for step in 0..16 {
      along = (F64(step) + 0.4321) / 16.0
      (x, y) = (F64(a.x) + along * F64(b.x - a.x), F64(a.y) + along * F64(b.y - a.y))
      for (dx, dy) in diagonals { probe(job, layout, x + 0.5013 * dx, y + 1.0007 * dy) }
    }
  }
}
