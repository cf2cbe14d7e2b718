// The polygon around a surface, and its level slices.

import ./face { Face, Side }
import ./measures { Coordinate, Line, Point, Rect }

pub fn edges(corners: [Point]) -> List<Line> {
  List.filled_by(corners.size, i => Line { from: corners[i], to: corners[(i + 1) % corners.size] })
}

pub fn bounds(corners: [Point]) -> Rect {
  require not corners.is_empty()

  Point { x, y } = corners[0]
  var box = Rect { left: x, bottom: y, right: x, top: y }
  for corner in corners {
    box.left = min(box.left, corner.x)
    box.bottom = min(box.bottom, corner.y)
    box.right = max(box.right, corner.x)
    box.top = max(box.top, corner.y)
  }

  box
}

pub fn is_flat(corners: [Point]) -> Bool {
  other = corners.first_where(corner => corner != corners[0]) else return true
  corners.all(corner => turn(Line { from: corners[0], to: other }, corner) == 0)
}

// Says whether two edges pass through each other. Edges that only touch don't count.
pub fn crosses_itself(corners: [Point]) -> Bool {
  lines = edges(corners)
  for index, a in lines {
    if lines[..index].any(b => straddles(a, b) and straddles(b, a)) { return true }
  }

  false
}

fn straddles(edge: Line, line: Line) -> Bool { turn(line, edge.from) * turn(line, edge.to) < 0 }

// Returns 1 if the point is to the left of the line, -1 if it's to the right, and otherwise 0.
pub fn turn(line: Line, point: Point) -> Int {
  Line { from, to } = line
  ((to.x - from.x) * (point.y - from.y) - (to.y - from.y) * (point.x - from.x)).sign()
}

pub fn passes_between(edge: Line, bottom: Coordinate, top: Coordinate) -> Bool {
  min(edge.from.y, edge.to.y) < top and bottom < max(edge.from.y, edge.to.y)
}

// Returns what the edges enclose between two levels, from left to right. No corner may lie strictly
// between those levels.
pub fn slice(lines: [Line], bottom: Coordinate, top: Coordinate) -> List<Face> {
  claim every face in result { face.bounds.bottom == bottom and face.bounds.top == top }

  var crossings = lines
    .filter(edge => passes_between(edge, bottom, top))
    .map(edge => (x_at(edge, bottom), x_at(edge, top)))
  crossings.sort()

  var faces = List<Face>()
  for pair in crossings.chunks(2) {
    if pair[0] == pair[1] { continue }
    lower = Side { left: pair[0].0, right: pair[1].0 }
    upper = Side { left: pair[0].1, right: pair[1].1 }
    faces.push(Face.trapezoid(bottom, lower, top, upper))
  }

  faces
}

// Rounding to the nearest unit keeps edges in order, where rounding inward could make two cross.
fn x_at(edge: Line, y: Coordinate) -> Coordinate {
  (low, high) = if edge.from.y < edge.to.y { (edge.from, edge.to) } else { (edge.to, edge.from) }
  rise = high.y - low.y
  low.x + ((high.x - low.x) * (y - low.y) + rise / 2).floor_div(rise)
}
