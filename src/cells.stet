// Exact geometry for claims. A cell is a square of one measure, and is named by its bottom left
// corner.

import ./measures { Coordinate, Line, Point, Rect }

pub spec fn is_in(rect: Rect, cell: Point) -> Bool {
  rect.left <= cell.x < rect.right and rect.bottom <= cell.y < rect.top
}

pub spec fn sides(corners: [Point]) -> [Line] {
  List.filled_by(corners.size, i => Line {
    from: corners[i],
    to: corners.get(i + 1) else corners[0],
  })
}

// Whether the cell, halfway up it, is inside these edges for the whole of its width.
pub spec fn is_enclosed(edges: [Line], cell: Point) -> Bool {
  all_miss(edges, cell) and edges.count(edge => passes_left(edge, cell)) % 2 == 1
}

// Whether it's outside them in the same way.
pub spec fn is_shut_out(edges: [Line], cell: Point) -> Bool {
  all_miss(edges, cell) and edges.count(edge => passes_left(edge, cell)) % 2 == 0
}

pub spec fn all_miss(edges: [Line], cell: Point) -> Bool {
  every edge in edges {
    not passes(edge, cell) or passes_left(edge, cell) or passes_right(edge, cell)
  }
}

// A slip in those definitions could leave the claims on lay applying to no cell at all.
pub proof fn rectangle_encloses_its_cells(rect: Rect, cell: Point) {
  require rect.left < rect.right, rect.bottom < rect.top
  claim is_enclosed(sides(rect.corners()), cell) == is_in(rect, cell)
  claim is_shut_out(sides(rect.corners()), cell) == not is_in(rect, cell)

  edges = sides(rect.corners())
  prove not passes(edges[0], cell) and not passes(edges[2], cell)
  upright_misses(edges[1], cell)
  upright_misses(edges[3], cell)
}

// An upright edge misses every cell, so only a sloping one can leave a cell undecided.
proof fn upright_misses(edge: Line, cell: Point) {
  require edge.from.x == edge.to.x
  claim passes_left(edge, cell) == (passes(edge, cell) and edge.from.x <= cell.x)
  claim passes_right(edge, cell) == (passes(edge, cell) and edge.from.x > cell.x)
}

pub spec fn are_uncrossed(edges: [Line]) -> Bool {
  every a in edges {
    every b in edges { not overtakes(a, b) }
  }
}

// Whether, going up, a passes through b from its left to its right.
pub spec fn overtakes(a: Line, b: Line) -> Bool {
  offset(b, foot(a)) < 0 < offset(b, head(a)) and offset(a, head(b)) < 0 < offset(a, foot(b))
}

// This is negative for a point to the left of the edge's line, and positive for one to its right.
pub spec fn offset(edge: Line, point: Point) -> Int {
  2 * point.x * height(edge) - scaled_x(edge, 2 * point.y)
}

pub spec fn passes(edge: Line, cell: Point) -> Bool { foot(edge).y <= cell.y < head(edge).y }

pub spec fn passes_left(edge: Line, cell: Point) -> Bool {
  passes(edge, cell) and scaled_x(edge, 2 * cell.y + 1) <= 2 * cell.x * height(edge)
}

pub spec fn passes_right(edge: Line, cell: Point) -> Bool {
  passes(edge, cell) and scaled_x(edge, 2 * cell.y + 1) >= 2 * (cell.x + 1) * height(edge)
}

pub spec fn passes_left_of_centre(edge: Line, cell: Point) -> Bool {
  scaled_x(edge, 2 * cell.y + 1) <= (2 * cell.x + 1) * height(edge)
}

// Whether two lines run up between the same levels, with neither end of the first to the right of
// the second's.
pub spec fn are_in_order(left: Line, right: Line) -> Bool {
  left.from.y == right.from.y
    and left.to.y == right.to.y
    and left.from.x <= right.from.x
    and left.to.x <= right.to.x
}

pub spec fn is_between(a: Line, b: Line, cell: Point) -> Bool {
  passes_left_of_centre(a, cell) != passes_left_of_centre(b, cell)
}

// Where an edge is at a level that's given in half measures. To keep that whole, it's multiplied by
// twice the edge's height.
pub spec fn scaled_x(edge: Line, halves: Int) -> Int {
  foot(edge).x * (2 * head(edge).y - halves) + head(edge).x * (halves - 2 * foot(edge).y)
}

pub spec fn line(
  lower: Coordinate,
  bottom: Coordinate,
  upper: Coordinate,
  top: Coordinate,
) -> Line {
  Line { from: Point { x: lower, y: bottom }, to: Point { x: upper, y: top } }
}

pub spec fn height(edge: Line) -> Int { head(edge).y - foot(edge).y }

pub spec fn foot(edge: Line) -> Point {
  if edge.from.y < edge.to.y { edge.from } else { edge.to }
}

pub spec fn head(edge: Line) -> Point {
  if edge.from.y < edge.to.y { edge.to } else { edge.from }
}

// Whether a point is where an edge passes its level, to the nearest measure.
pub spec fn is_rounded_from(edge: Line, point: Point) -> Bool {
  foot(edge).y <= point.y <= head(edge).y
    and (2 * point.x - 1) * height(edge)
      <= scaled_x(edge, 2 * point.y)
      < (2 * point.x + 1) * height(edge)
}

pub spec fn is_rounded_part(edge: Line, part: Line) -> Bool {
  part.from.y < part.to.y and is_rounded_from(edge, part.from) and is_rounded_from(edge, part.to)
}

// Rounding both ends of part of an edge doesn't take it across the centre of a cell that it missed.
pub proof fn rounding_keeps_side(edge: Line, rounded: Line, cell: Point) {
  require is_rounded_part(edge, rounded), rounded.from.y <= cell.y < rounded.to.y
  claim if passes_left(edge, cell) { passes_left_of_centre(rounded, cell) }
  claim if passes_right(edge, cell) { not passes_left_of_centre(rounded, cell) }

  Line { from, to } = rounded
  (above, below) = (2 * (to.y - cell.y) - 1, 2 * (cell.y - from.y) + 1)
  (rise, part) = (height(edge), to.y - from.y)
  (low, middle, high) =
    (scaled_x(edge, 2 * from.y), scaled_x(edge, 2 * cell.y + 1), scaled_x(edge, 2 * to.y))
  moved = from.x * above + to.x * below
  prove 2 * part * middle == low * above + high * below

  // Each end moved by at most half a measure, and so did any weighted mean of the two.
  mul_monotonic((2 * from.x - 1) * rise, low, above)
  mul_monotonic((2 * to.x - 1) * rise, high, below)
  mul_monotonic(low + 1, (2 * from.x + 1) * rise, above)
  mul_monotonic(high + 1, (2 * to.x + 1) * rise, below)
  prove rise * (moved - part) <= part * middle < rise * (moved + part)
  if passes_left(edge, cell) {
    mul_monotonic(middle, 2 * cell.x * rise, part)
    prove moved - part <= 2 * cell.x * part
  }

  if passes_right(edge, cell) {
    mul_monotonic(2 * (cell.x + 1) * rise, middle, part)
    prove moved + part > 2 * (cell.x + 1) * part
  }
}

// A cell between the edges of a trapezoid has them in order, and is within the trapezoid's width.
pub proof fn between_edges(left: Line, right: Line, cell: Point) {
  require are_in_order(left, right),
    left.from.y <= cell.y < left.to.y,
    is_between(left, right, cell)
  claim passes_left_of_centre(left, cell)
  claim min(left.from.x, left.to.x) <= cell.x < max(right.from.x, right.to.x)

  (above, below) = (2 * (left.to.y - cell.y) - 1, 2 * (cell.y - left.from.y) + 1)
  mul_monotonic(left.from.x, right.from.x, above)
  mul_monotonic(left.to.x, right.to.x, below)
  keeps_to_one_side(left, cell)
  keeps_to_one_side(right, cell)
}

pub proof fn keeps_to_one_side(edge: Line, cell: Point) {
  require edge.from.y <= cell.y < edge.to.y
  claim if max(edge.from.x, edge.to.x) <= cell.x { passes_left_of_centre(edge, cell) }
  claim if min(edge.from.x, edge.to.x) > cell.x { not passes_left_of_centre(edge, cell) }
}

// Two edges that change places between two levels, even when they're rounded, pass through each
// other.
pub proof fn changing_places(a: Line, rounded_a: Line, b: Line, rounded_b: Line) {
  require is_rounded_part(a, rounded_a), is_rounded_part(b, rounded_b)
  require rounded_a.from.y == rounded_b.from.y, rounded_a.to.y == rounded_b.to.y
  require rounded_a.from.x < rounded_b.from.x, rounded_a.to.x > rounded_b.to.x
  claim overtakes(a, b)

  // They change places before rounding too, and only get further apart toward their ends.
  rounding_keeps_order(a, rounded_a.from, b, rounded_b.from)
  rounding_keeps_order(b, rounded_b.to, a, rounded_a.to)
  (bottom, top) = (rounded_a.from.y, rounded_a.to.y)
  lead_grows(a, b, bottom, top, foot(a).y, head(a).y)
  lead_grows(a, b, bottom, top, foot(b).y, head(b).y)
  lead_at_ends(a, b)
  lead_at_ends(b, a)
}

// How far a is to the right of b at a level, multiplied by twice both their heights.
spec fn lead(a: Line, b: Line, y: Int) -> Int {
  scaled_x(a, 2 * y) * height(b) - scaled_x(b, 2 * y) * height(a)
}

proof fn rounding_keeps_order(a: Line, on_a: Point, b: Line, on_b: Point) {
  require is_rounded_from(a, on_a), is_rounded_from(b, on_b), on_a.y == on_b.y, on_a.x < on_b.x
  claim lead(a, b, on_a.y) < 0

  mul_monotonic((2 * on_a.x + 1) * height(b), scaled_x(b, 2 * on_a.y), height(a))
}

proof fn lead_grows(a: Line, b: Line, bottom: Int, top: Int, below: Int, above: Int) {
  require below <= bottom < top <= above, lead(a, b, bottom) < 0 < lead(a, b, top)
  claim lead(a, b, below) < 0 < lead(a, b, above)

  rate = 2 * ((head(a).x - foot(a).x) * height(b) - (head(b).x - foot(b).x) * height(a))
  prove lead(a, b, top) - lead(a, b, bottom) == (top - bottom) * rate
  prove lead(a, b, bottom) - lead(a, b, below) == (bottom - below) * rate
  prove lead(a, b, above) - lead(a, b, top) == (above - top) * rate
}

proof fn lead_at_ends(a: Line, b: Line) {
  require height(a) > 0
  claim (lead(a, b, foot(a).y) < 0) == (offset(b, foot(a)) < 0)
    and (lead(a, b, foot(a).y) > 0) == (offset(b, foot(a)) > 0)
  claim (lead(a, b, head(a).y) < 0) == (offset(b, head(a)) < 0)
    and (lead(a, b, head(a).y) > 0) == (offset(b, head(a)) > 0)

  prove lead(a, b, foot(a).y) == height(a) * offset(b, foot(a))
  prove lead(a, b, head(a).y) == height(a) * offset(b, head(a))
}
