// Measures a finished layout against the job's limits. The search has no proof of its own, so these
// checks are proved to accept only layouts that keep the limits.

import ./layout { Row }
import ./measures { Coordinate, Distance }
import ./rules

pub fn joints_are_staggered(rows: [Row], distance: Distance) -> Bool {
  claim if result {
    every i in 1..rows.size { rules.is_staggered(rows[i - 1], rows[i], distance) }
  }

  for i in 1..rows.size {
    if first_clash(joints_of(rows[i - 1]), joints_of(rows[i]), distance) is not none {
      return false
    }
  }

  true
}

fn joints_of(row: Row) -> List<Coordinate> {
  claim every span in row.spans {
    every i in 0..span.pieces.size - 1 { result.has(span.pieces[i].right) }
  }

  var joints = List<Coordinate>()
  for span in row.spans {
    for i in 0..span.pieces.size - 1 { joints.push(span.pieces[i].right) }
  }

  joints
}

// Returns a joint of above that's less than this distance from one of below, if there is one.
pub fn first_clash(below: [Coordinate], above: [Coordinate], distance: Distance) -> Coordinate? {
  claim (result is none) == every a in below {
    every b in above { rules.are_apart(a, b, distance) }
  }

  in_order = below.sorted()
  for joint in above {
    nearest = in_order.partition_point(other => other <= joint - distance)
    if nearest < in_order.size and in_order[nearest] < joint + distance { return joint }
  }

  none
}
