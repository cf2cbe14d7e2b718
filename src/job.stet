// What a caller asks for.

import ./measures { Distance, Length, Point, Rect }

pub data Job {
  // The corners of a polygon, in either direction.
  outline: List<Point>,
  // These may overlap each other, or reach past the outline.
  openings: List<Rect> = [],
  // The height of a unit. For shingles, it's the part that shows.
  row_height: Length,
  // The gap between two pieces of a row.
  joint: Distance = 0,
  // The gap between two rows, if it isn't the same as joint.
  bed_joint: Distance? = none,
  // How far below the outline's lowest point the first row begins. It's ripped by this much.
  first_row_rip: Distance = 0,
}
