// Checks what's drawn at single points. It uses none of the package's geometry.

import courses { Job, Layout, Point }
import ./reading { joints_of }
import ../../src/shapes { sides }

// Nothing is drawn in an opening. Beyond the rounding of a slope, a point is drawn once if it's on
// the surface and in no joint, and is never drawn if it's off the surface.
pub fn probe(job: Job, layout: Layout, x: F64, y: F64) {
  (is_inside, bed_joint) = (encloses(job.outline, x, y), job.bed_joint else job.joint)
  expect not is_inside or layout.rows.any(row => F64(row.bottom) < y < F64(row.top + bed_joint))

  covering = faces_over(layout, x, y)
  if job.openings.any(opening => encloses(opening.corners(), x, y)) {
    expect covering == 0
  } else if not is_near_slope(job, x, y) {
    expect covering == Int(is_inside) or (covering == 0 and is_in_joint(job, layout, x, y))
  }
}

pub fn faces_over(layout: Layout, x: F64, y: F64) -> Int {
  layout.pieces().sum(piece => piece.faces.count(face => {
    box = face.bounds
    F64(box.left) <= x <= F64(box.right)
      and F64(box.bottom) <= y <= F64(box.top)
      and encloses(face.corners(), x, y)
  }))
}

fn is_in_joint(job: Job, layout: Layout, x: F64, y: F64) -> Bool {
  row = layout.rows.first_where(each => F64(each.bottom) < y < F64(each.top)) else return true
  joints_of(row).any(left => F64(left) < x < F64(left + job.joint))
}

pub fn encloses(polygon: [Point], x: F64, y: F64) -> Bool {
  crossings = sides(polygon).count(((a, b)) => {
    (F64(a.y) < y) != (F64(b.y) < y)
      and x < F64(a.x) + F64(b.x - a.x) * (y - F64(a.y)) / F64(b.y - a.y)
  })

  crossings % 2 == 1
}

// Whether a sloping edge comes within half a measure of the point along the row, and one across it.
pub fn is_near_slope(job: Job, x: F64, y: F64) -> Bool {
  sides(job.outline).any(((a, b)) => {
    if a.x == b.x or a.y == b.y { return false }
    (along, across) = (part_within(a.x, b.x, x, 0.5), part_within(a.y, b.y, y, 1.0))
    max(max(along.0, across.0), 0.0) <= min(min(along.1, across.1), 1.0)
  })
}

// Returns the fractions of the way from `from` to `to` between which it's that close to the centre.
fn part_within(from: Int, to: Int, centre: F64, distance: F64) -> (F64, F64) {
  first = (centre - distance - F64(from)) / F64(to - from)
  second = (centre + distance - F64(from)) / F64(to - from)
  (min(first, second), max(first, second))
}
