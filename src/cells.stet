// Exact geometry for claims. A cell is a square of one measure, and is named by its bottom left
// corner.

import ./measures { Coordinate, Line, Point, Rect }

pub spec fn is_in(rect: Rect, cell: Point) -> Bool {
  rect.left <= cell.x < rect.right and rect.bottom <= cell.y < rect.top
}

pub spec fn sides(corners: [Point]) -> [Line] {
  List.filled_by(corners.size, i => Line {
    from: corners[i],
    to: corners.get(i + 1) else corners[0],
  })
}

// Whether the cell, halfway up it, is inside these edges for the whole of its width.
pub spec fn is_enclosed(edges: [Line], cell: Point) -> Bool {
  edges.count(edge => passes_left(edge, cell)) % 2 == 1 and every edge in edges {
    not passes(edge, cell) or passes_left(edge, cell) or passes_right(edge, cell)
  }
}

pub spec fn passes(edge: Line, cell: Point) -> Bool { foot(edge).y <= cell.y < head(edge).y }

pub spec fn passes_left(edge: Line, cell: Point) -> Bool {
  passes(edge, cell) and scaled_x(edge, 2 * cell.y + 1) <= 2 * cell.x * height(edge)
}

pub spec fn passes_right(edge: Line, cell: Point) -> Bool {
  passes(edge, cell) and scaled_x(edge, 2 * cell.y + 1) >= 2 * (cell.x + 1) * height(edge)
}

pub spec fn passes_left_of_centre(edge: Line, cell: Point) -> Bool {
  scaled_x(edge, 2 * cell.y + 1) <= (2 * cell.x + 1) * height(edge)
}

pub spec fn is_between(a: Line, b: Line, cell: Point) -> Bool {
  passes_left_of_centre(a, cell) != passes_left_of_centre(b, cell)
}

// Where an edge is at a level that's given in half measures. To keep that whole, it's multiplied by
// twice the edge's height.
pub spec fn scaled_x(edge: Line, halves: Int) -> Int {
  foot(edge).x * (2 * head(edge).y - halves) + head(edge).x * (halves - 2 * foot(edge).y)
}

pub spec fn line(
  lower: Coordinate,
  bottom: Coordinate,
  upper: Coordinate,
  top: Coordinate,
) -> Line {
  Line { from: Point { x: lower, y: bottom }, to: Point { x: upper, y: top } }
}

pub spec fn height(edge: Line) -> Int { head(edge).y - foot(edge).y }

pub spec fn foot(edge: Line) -> Point {
  if edge.from.y < edge.to.y { edge.from } else { edge.to }
}

pub spec fn head(edge: Line) -> Point {
  if edge.from.y < edge.to.y { edge.to } else { edge.from }
}

// Whether a point is where an edge passes its level, to the nearest measure.
pub spec fn is_rounded_from(edge: Line, point: Point) -> Bool {
  foot(edge).y <= point.y <= head(edge).y
    and (2 * point.x - 1) * height(edge)
      <= scaled_x(edge, 2 * point.y)
      < (2 * point.x + 1) * height(edge)
}

// Rounding both ends of part of an edge doesn't take it across the centre of a cell that it missed.
pub proof fn rounding_keeps_side(edge: Line, rounded: Line, cell: Point) {
  require is_rounded_from(edge, rounded.from), is_rounded_from(edge, rounded.to)
  require rounded.from.y <= cell.y < rounded.to.y
  claim if passes_left(edge, cell) { passes_left_of_centre(rounded, cell) }
  claim if passes_right(edge, cell) { not passes_left_of_centre(rounded, cell) }

  Line { from, to } = rounded
  (above, below) = (2 * (to.y - cell.y) - 1, 2 * (cell.y - from.y) + 1)
  (rise, part) = (height(edge), to.y - from.y)
  (low, middle, high) =
    (scaled_x(edge, 2 * from.y), scaled_x(edge, 2 * cell.y + 1), scaled_x(edge, 2 * to.y))
  moved = from.x * above + to.x * below
  prove scaled_x(rounded, 2 * cell.y + 1) == moved and height(rounded) == part
  prove 2 * part * middle == low * above + high * below
  mul_monotonic((2 * from.x - 1) * rise, low, above)
  mul_monotonic((2 * to.x - 1) * rise, high, below)
  mul_monotonic(low + 1, (2 * from.x + 1) * rise, above)
  mul_monotonic(high + 1, (2 * to.x + 1) * rise, below)
  prove rise * (moved - part) <= part * middle < rise * (moved + part)
  if passes_left(edge, cell) {
    mul_monotonic(middle, 2 * cell.x * rise, part)
    prove moved - part <= 2 * cell.x * part
  }

  if passes_right(edge, cell) {
    mul_monotonic(2 * (cell.x + 1) * rise, middle, part)
    prove moved + part > 2 * (cell.x + 1) * part
  }
}

// A cell between the edges of a trapezoid has them in order, and is within the trapezoid's width.
pub proof fn between_edges(left: Line, right: Line, cell: Point) {
  require left.from.y == right.from.y, left.to.y == right.to.y, left.from.y <= cell.y < left.to.y
  require left.from.x <= right.from.x, left.to.x <= right.to.x, is_between(left, right, cell)
  claim passes_left_of_centre(left, cell)
  claim min(left.from.x, left.to.x) <= cell.x < max(right.from.x, right.to.x)

  (above, below) = (2 * (left.to.y - cell.y) - 1, 2 * (cell.y - left.from.y) + 1)
  mul_monotonic(left.from.x, right.from.x, above)
  mul_monotonic(left.to.x, right.to.x, below)
  keeps_to_one_side(left, cell)
  keeps_to_one_side(right, cell)
}

pub proof fn keeps_to_one_side(edge: Line, cell: Point) {
  require edge.from.y <= cell.y < edge.to.y
  claim if max(edge.from.x, edge.to.x) <= cell.x { passes_left_of_centre(edge, cell) }
  claim if min(edge.from.x, edge.to.x) > cell.x { not passes_left_of_centre(edge, cell) }

  (above, below) = (2 * (edge.to.y - cell.y) - 1, 2 * (cell.y - edge.from.y) + 1)
  if min(edge.from.x, edge.to.x) > cell.x {
    mul_monotonic(cell.x + 1, edge.from.x, above)
    mul_monotonic(cell.x + 1, edge.to.x, below)
  }

  if max(edge.from.x, edge.to.x) <= cell.x {
    mul_monotonic(edge.from.x, cell.x, above)
    mul_monotonic(edge.to.x, cell.x, below)
  }
}
