// Faces are the convex patches that rows and pieces are made of.

import ./cells
import ./measures { Coordinate, Line, Point, Rect }

// The extent of a level side of a face. It may be a single point.
pub data Side { left: Coordinate, right: Coordinate }

internal fn Side.shared_with(self, other: Side) -> Side? {
  (left, right) = (max(@left, other.left), min(@right, other.right))
  if left < right { Side { left, right } } else { none }
}

// A trapezoid with a level top and bottom, less whatever lies to the left or right of its bounds.
pub type Face { pub readonly bounds: Rect, lower: Side, upper: Side }
  claim @bounds.bottom < @bounds.top and @bounds.left <= @bounds.right
  claim @lower.left <= @lower.right and @upper.left <= @upper.right
  claim min(@lower.left, @upper.left) <= @bounds.left
  claim @bounds.right <= max(@lower.right, @upper.right)

pub Face is Equal

// Whether the centre of a cell is in this face.
pub spec fn Face.covers(self, cell: Point) -> Bool {
  cells.is_in(@bounds, cell)
    and cells.passes_left_of_centre(@slope(@lower.left, @upper.left), cell)
    and not cells.passes_left_of_centre(@slope(@lower.right, @upper.right), cell)
}

spec fn Face.slope(self, lower: Coordinate, upper: Coordinate) -> Line {
  cells.line(lower, @bounds.bottom, upper, @bounds.top)
}

pub spec fn cover(faces: [Face], cell: Point) -> Bool {
  any face in faces { face.covers(cell) }
}

pub spec fn stay_inside(faces: [Face], edges: [Line]) -> Bool {
  every cell: Point { not (cover(faces, cell) and cells.is_shut_out(edges, cell)) }
}

internal fn Face.trapezoid(bottom: Coordinate, lower: Side, top: Coordinate, upper: Side) -> Face {
  proved require bottom < top, lower.left <= lower.right, upper.left <= upper.right
  spec left_edge = cells.line(lower.left, bottom, upper.left, top)
  spec right_edge = cells.line(lower.right, bottom, upper.right, top)
  claim every cell: Point {
    if bottom <= cell.y < top and cells.is_between(left_edge, right_edge, cell) {
      result.covers(cell)
    }
  } by {
    cells.between_edges(left_edge, right_edge, cell)
  }

  left = min(lower.left, upper.left)
  right = max(lower.right, upper.right)
  Face { bounds: Rect { left, bottom, right, top }, lower, upper }
}

// Returns the part between two upright lines, or none if that has no area.
internal fn Face.between(self, left: Coordinate, right: Coordinate) -> Face? {
  claim every cell: Point {
    (result is some(part) and part.covers(cell)) == (@covers(cell) and left <= cell.x < right)
  }

  bounds = Rect { ..@bounds, left: max(left, @bounds.left), right: min(right, @bounds.right) }
  if bounds.left < bounds.right { Face { ..self, bounds } } else { none }
}

// Returns where this face's top meets the bottom of another, or none if they share at most a point.
internal fn Face.seam_with(self, above: Face) -> Side? {
  if @bounds.top != above.bounds.bottom { return none }

  (try @top_side()).shared_with(try above.bottom_side())
}

// These return none where the face only comes to a point, or doesn't reach that level.
internal fn Face.top_side(self) -> Side? { @upper.shared_with(@extent()) }
internal fn Face.bottom_side(self) -> Side? { @lower.shared_with(@extent()) }

fn Face.extent(self) -> Side { Side { left: @bounds.left, right: @bounds.right } }

// Returns the rectangle that this face and one on top of it make together, if they make one.
internal fn Face.joined_to(self, above: Face) -> Face? {
  claim every cell: Point {
    if result is some(both) { both.covers(cell) == (@covers(cell) or above.covers(cell)) }
  } by {
    // All three are rectangles, so each covers just the cells in its bounds.
    rectangle_covers(self, cell)
    rectangle_covers(above, cell)
    if result is some(both) { rectangle_covers(both, cell) }
  }

  bounds = Rect { ..@bounds, top: above.bounds.top }
  is_stacked = above.bounds == Rect { ..bounds, bottom: @bounds.top }
  if is_stacked and @is_rectangle() and above.is_rectangle() {
    Face { ..self, bounds }
  } else {
    none
  }
}

internal fn Face.is_rectangle(self) -> Bool {
  max(@lower.left, @upper.left) <= @bounds.left and @bounds.right <= min(@lower.right, @upper.right)
}

// Whether it has its full height all the way from left to right.
pub spec fn Face.is_square_between(self, left: Int, right: Int) -> Bool {
  max(@lower.left, @upper.left) <= left and right <= min(@lower.right, @upper.right)
}

// Whether it's what the source has between two upright lines, though it may have been made taller.
pub spec fn Face.is_cut_from(self, source: Face, left: Int, right: Int) -> Bool {
  @lower == source.lower
    and @upper == source.upper
    and @bounds.bottom == source.bounds.bottom
    and @bounds.left == max(left, source.bounds.left)
    and @bounds.right == min(right, source.bounds.right)
}

proof fn rectangle_covers(face: Face, cell: Point) {
  require face.is_rectangle()
  claim face.covers(cell) == cells.is_in(face.bounds, cell)

  if not cells.is_in(face.bounds, cell) { return }
  cells.keeps_to_one_side(face.slope(face.lower.left, face.upper.left), cell)
  cells.keeps_to_one_side(face.slope(face.lower.right, face.upper.right), cell)
}

// Returns the corners of a convex polygon, counterclockwise.
pub fn Face.corners(self) -> List<Point> {
  claim every corner in result {
    @bounds.left <= corner.x <= @bounds.right and @bounds.bottom <= corner.y <= @bounds.top
  }

  claim every corner in result { @is_near_bottom(corner) or @is_near_top(corner) }

  Rect { left, bottom, right, top } = @bounds
  var corners: List<Point> = [@lowest_at(left)]
  for x in [@lower.left, @lower.right] {
    if left < x < right { corners.push(Point { x, y: bottom }) }
  }

  corners.push(@lowest_at(right))
  corners.push(@highest_at(right))
  for x in [@upper.right, @upper.left] {
    if left < x < right { corners.push(Point { x, y: top }) }
  }

  if @highest_at(left) != corners[0] { corners.push(@highest_at(left)) }
  corners.dedup()
  corners
}

// Whether the part between two upright lines is drawn with ends that have some height in common.
internal fn Face.has_facing_ends(self, left: Coordinate, right: Coordinate) -> Bool {
  claim if left <= right and @is_square_between(left, right) { result }

  max(@lowest_at(left).y, @lowest_at(right).y) < min(@highest_at(left).y, @highest_at(right).y)
}

// These say that a point is on the trapezoid's border, or less than one measure below or above it.
spec fn Face.is_near_bottom(self, point: Point) -> Bool {
  is_inset(point.y - @bounds.bottom, @lower, @upper, @bounds.top - @bounds.bottom, point.x)
}

spec fn Face.is_near_top(self, point: Point) -> Bool {
  is_inset(@bounds.top - point.y, @upper, @lower, @bounds.top - @bounds.bottom, point.x)
}

// Whether, going from the level of the near side at x, the trapezoid is met at this distance or
// less than a measure beyond it.
spec fn is_inset(distance: Int, near: Side, far: Side, height: Int, x: Int) -> Bool {
  if x < near.left {
    scaled_x(near.left, far.left, height, distance + 1)
      < x * height
      <= scaled_x(near.left, far.left, height, distance)
  } else if x > near.right {
    scaled_x(near.right, far.right, height, distance)
      <= x * height
      < scaled_x(near.right, far.right, height, distance + 1)
  } else {
    distance == 0
  }
}

// Where a slope is at this distance from its near end, multiplied by its height.
spec fn scaled_x(near: Int, far: Int, height: Int, distance: Int) -> Int {
  near * (height - distance) + far * distance
}

fn Face.lowest_at(self, x: Coordinate) -> Point {
  claim if @bounds.left <= x <= @bounds.right { @is_near_bottom(result) }

  Point { x, y: @bounds.bottom + inset(@lower, @upper, @bounds.top - @bounds.bottom, x) }
}

fn Face.highest_at(self, x: Coordinate) -> Point {
  claim if @bounds.left <= x <= @bounds.right { @is_near_top(result) }

  Point { x, y: @bounds.top - inset(@upper, @lower, @bounds.top - @bounds.bottom, x) }
}

// How far a trapezoid is from the level of its near side, at x. This rounds down, so that the tip
// of a shallow wedge keeps some area.
fn inset(near: Side, far: Side, height: Int, x: Coordinate) -> Int {
  claim if height > 0 and min(near.left, far.left) <= x <= max(near.right, far.right) {
    0 <= result <= height
  }

  if x < near.left { return height * (near.left - x) / (near.left - far.left) }
  if x > near.right { return height * (x - near.right) / (far.right - near.right) }
  0
}
