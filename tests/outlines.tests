import courses { Invalid, Job, Point, Rect }
import random
import ./helpers/jobs { brick_wall, floor, lay }
import ./helpers/reading { lengths }
import ../src/shapes { points, rect, twice_area }

test "an outline that goes round more than once is refused" {
  once = each(rect(0, 0, 1000, 300).corners(), points([(0, 0), (500, 900), (1000, 100)]))
  outline = each(once + once, once + once + once)
  expect lay(Job { ..floor(1, 1), outline }) fails Invalid.crossed_outline
}

test "an inner loop is a hole if it runs the other way, and is refused if it doesn't" {
  outer = rect(0, 0, 900, 600).corners() + points([(0, 0)])
  inner = rect(300, 200, 600, 400).corners() + points([(300, 200)])
  expect lay(Job { ..floor(1, 1), outline: outer + inner }) fails Invalid.crossed_outline
  expect lay(Job { ..floor(1, 1), outline: outer + inner.reversed() }).rows.map(lengths)
    == [[900], [300, 300], [900]]
}

// The outline goes straight up to each hole from the floor's near edge, and back the same way.
fn floor_with_holes(holes: [Rect]) -> Job {
  detours = holes.flat_map(hole => {
    Rect { left, bottom, .. } = hole
    points([(left, 0), (left, bottom)]) + hole.corners().reversed() + points([(left, 0)])
  })

  outline = points([(0, 0)]) + detours + points([(6000, 0), (6000, 1400), (0, 1400)])
  Job { ..floor(1, 1), outline, min_cut: 200 }
}

test "holes that overlap are refused, even if no edges cross" {
  first = rect(1000, 400, 3000, 1000)
  second = each(rect(2400, 400, 4400, 1000), first, rect(1000, 600, 2000, 800))
  job = floor_with_holes([first, second])
  expect lay(job) fails Invalid.crossed_outline

  var rng = random.new(1)
  expect courses.lay_finding_rip(job, edit rng) fails Invalid.crossed_outline
}

test "holes that only touch are both left clear" {
  job = floor_with_holes([rect(1000, 400, 3000, 1000), rect(3000, 400, 4400, 1000)])
  for row in lay(job).rows[2..=4] {
    expect row.spans.map(span => (span.left, span.right)) == [(0, 1000), (4400, 6000)]
  }
}

test "nothing is laid in any hole, and holes are only refused if they overlap" {
  var laid = 0, refused = 0
  for seed in 0..1000 {
    var rng = random.new(seed)

    // With one sill, no hole is in the way of the edge that leads to another.
    holes = List.filled_by(rng.between(2, 4), _ => {
      left = 400 * rng.between(1, 10)
      rect(left, 400, left + 400 * rng.between(1, 3), 200 * rng.between(4, 5))
    })

    layout = lay(floor_with_holes(holes), seed) catch Invalid.crossed_outline {
      expect holes.any(hole => holes.count(other => overlap(hole, other)) > 1)
      refused += 1
      continue
    }

    faces = layout.pieces().flat_map(piece => piece.faces)
    expect not faces.any(face => holes.any(hole => overlap(face.bounds, hole)))
    laid += 1
  }

  expect laid > 200 and refused > 200
}

fn overlap(a: Rect, b: Rect) -> Bool {
  max(a.left, b.left) < min(a.right, b.right) and max(a.bottom, b.bottom) < min(a.top, b.top)
}

test "two parts that meet at a corner are only laid if they run the same way" {
  (before, after) = (points([(0, 0), (1000, 0), (1000, 400)]), points([(1000, 400), (0, 400)]))
  part = points([(2000, 400), (2000, 800), (1000, 800)])
  job = Job { ..floor(1, 1), outline: before + part + after, min_cut: 200 }
  expect lay(job).rows.map(lengths) == [[1000], [1000], [1000], [1000]]
  expect lay(Job { ..job, outline: before + part.reversed() + after }) fails Invalid.crossed_outline
}

// The outline goes from the foot of the wall to the hole, round it, and back the same way.
fn wall_with_hole(from: Int, hole_at: Int) -> Job {
  hole = [(hole_at, 320), (hole_at, 520), (hole_at + 200, 420), (hole_at, 320)]
  border = [(from, 0), (1115, 0), (1115, 665), (0, 665), (0, 0), (from, 0)]
  Job { ..brick_wall(1, 1), outline: points(hole) + points(border) }
}

test "the edge that leads to a hole doesn't put a straight joint through the rows below it" {
  rows = lay(wall_with_hole(from: 500, hole_at: 500)).rows
  expect rows[..4].map(lengths) == lay(brick_wall(1115, 290)).rows.map(lengths)
}

test "the edge that leads to a hole doesn't defeat a wall that can be laid" {
  expect lay(wall_with_hole(from: 0, hole_at: 100)).rows.size == 9
}

test "an outline that only retraces its steps is refused" {
  there = rect(0, 0, 1000, 300).corners()
  expect lay(Job { ..floor(1, 1), outline: there + there.reversed() }) fails Invalid.flat_outline
}

test "the first corner may be repeated at the end" {
  job = floor(1000, 300)
  expect lay(Job { ..job, outline: job.outline + [job.outline[0]] }) == lay(job)
}

// With so few places for corners, edges often touch, overlap or pass through a corner.
test "a scribble is either refused, or laid over just the area that it goes round" {
  set_time_limit(120s)
  var laid = 0
  for seed in 0..20_000 {
    var rng = random.new(seed)
    outline =
      List.filled_by(rng.between(3, 9), _ => Point { x: 20 * rng.below(3), y: 20 * rng.below(3) })
    layout = lay(Job { ..floor(1, 1), outline, min_cut: 1 }) catch Invalid(_) { continue }
    covered = layout.pieces().sum(piece => piece.faces.sum(face => twice_area(face.corners())))

    // A hole counts against the outline's area, so anything that's laid in one is too much.
    expect covered > 0 and covered == twice_area(outline).abs()
    laid += 1
  }

  expect laid > 5000
}
