// Looks at single points of a job. It uses none of the package's geometry.

import courses { Job, Point }
import ../../src/shapes { sides }

pub fn encloses(polygon: [Point], x: F64, y: F64) -> Bool {
  crossings = sides(polygon).count(((a, b)) => {
    (F64(a.y) < y) != (F64(b.y) < y)
      and x < F64(a.x) + F64(b.x - a.x) * (y - F64(a.y)) / F64(b.y - a.y)
  })

  crossings % 2 == 1
}

// Whether a sloping edge comes within half a measure of the point along the row, and one across it.
pub fn is_near_slope(job: Job, x: F64, y: F64) -> Bool {
  sides(job.outline).any(((a, b)) => {
    if a.x == b.x or a.y == b.y { return false }
    (along, across) = (part_within(a.x, b.x, x, 0.5), part_within(a.y, b.y, y, 1.0))
    max(max(along.0, across.0), 0.0) <= min(min(along.1, across.1), 1.0)
  })
}

// Returns the fractions of the way from `from` to `to` between which it's that close to the centre.
fn part_within(from: Int, to: Int, centre: F64, distance: F64) -> (F64, F64) {
  first = (centre - distance - F64(from)) / F64(to - from)
  second = (centre + distance - F64(from)) / F64(to - from)
  (min(first, second), max(first, second))
}
