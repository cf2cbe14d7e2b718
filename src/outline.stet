// The polygon around a surface, and its level slices.

import ./cells
import ./face { Face, Side, cover, stay_inside }
import ./measures { Coordinate, Line, Point, Rect }

pub fn edges(corners: [Point]) -> List<Line> {
  claim result == cells.sides(corners)

  List.filled_by(corners.size, i => Line { from: corners[i], to: corners[(i + 1) % corners.size] })
}

pub fn bounds(corners: [Point]) -> Rect {
  require not corners.is_empty()
  claim every corner in corners { result.bottom <= corner.y <= result.top }
  claim any corner in corners { corner.y == result.bottom }
  claim any corner in corners { corner.y == result.top }

  Point { x, y } = corners[0]
  var box = Rect { left: x, bottom: y, right: x, top: y }
  for corner in corners {
    box.left = min(box.left, corner.x)
    box.bottom = min(box.bottom, corner.y)
    box.right = max(box.right, corner.x)
    box.top = max(box.top, corner.y)
  }

  box
}

// Says whether two edges pass through each other. Edges that only touch don't count.
pub fn crosses_itself(corners: [Point]) -> Bool {
  claim result or cells.are_uncrossed(cells.sides(corners))

  lines = edges(corners)
  for index, a in lines {
    if lines[..index].any(b => straddles(a, b) and straddles(b, a)) { return true }
  }

  false
}

fn straddles(edge: Line, line: Line) -> Bool {
  spec from = cells.offset(line, edge.from)
  spec to = cells.offset(line, edge.to)
  claim result == (from < 0 < to or to < 0 < from)

  turn(line, edge.from) * turn(line, edge.to) < 0
}

// Returns the most times that the outline goes round any point one way, plus the most that it goes
// round any the other way. No two of its edges may pass through each other.
pub fn count_laps(corners: [Point]) -> Int {
  claim result == 0 or has_height(corners)

  lines = edges(corners)
  var levels = corners.map(corner => corner.y), least = 0, most = 0
  levels.sort()
  levels.dedup()
  for index in 1..levels.size {
    (bottom, top) = (levels[index - 1], levels[index])
    var passing = lines.filter(edge => passes_between(edge, bottom, top)), laps = 0
    passing.sort_with((a, b) => lies_left_of(a, b, bottom, top))

    // Edges that lie on each other have no point between them, so they count together.
    for i in 1..passing.size {
      laps += (passing[i - 1].to.y - passing[i - 1].from.y).sign()
      if lies_left_of(passing[i - 1], passing[i], bottom, top) {
        least = min(least, laps)
        most = max(most, laps)
      }
    }
  }

  most - least
}

pub spec fn has_height(corners: [Point]) -> Bool {
  any a in corners {
    any b in corners { a.y < b.y }
  }
}

// Compares two edges that both reach from bottom to top, without rounding.
fn lies_left_of(a: Line, b: Line, bottom: Coordinate, top: Coordinate) -> Bool {
  [bottom, top].any(y => i128(x_times_rise(a, y)) * rise(b) < i128(x_times_rise(b, y)) * rise(a))
}

fn rise(edge: Line) -> Int { (edge.to.y - edge.from.y).abs() }

fn x_times_rise(edge: Line, y: Coordinate) -> Int {
  edge.from.x * (edge.to.y - y).abs() + edge.to.x * (y - edge.from.y).abs()
}

// Returns 1 if the point is to the left of the line, -1 if it's to the right, and otherwise 0.
fn turn(line: Line, point: Point) -> Int {
  spec offset = cells.offset(line, point)
  spec side = if offset < 0 { 1 } else if offset > 0 { -1 } else { 0 }
  claim result == if line.from.y < line.to.y { side } else { -side }

  Line { from, to } = line
  ((to.x - from.x) * (point.y - from.y) - (to.y - from.y) * (point.x - from.x)).sign()
}

pub fn passes_between(edge: Line, bottom: Coordinate, top: Coordinate) -> Bool {
  min(edge.from.y, edge.to.y) < top and bottom < max(edge.from.y, edge.to.y)
}

pub spec fn has_no_corner_between(lines: [Line], bottom: Int, top: Int) -> Bool {
  every edge in lines { not (bottom < edge.from.y < top or bottom < edge.to.y < top) }
}

// An edge, and the part of it that's in a slice. That part runs upward, and its ends are rounded.
data Crossing { edge: Line, part: Line }

// Returns what the edges enclose between two levels, from left to right.
pub fn slice(lines: [Line], bottom: Coordinate, top: Coordinate) -> List<Face> {
  proved require bottom < top and has_no_corner_between(lines, bottom, top)
  proved require cells.are_uncrossed(lines)
  claim stay_inside(result, lines)
  claim every face in result { face.bounds.bottom == bottom and face.bounds.top == top }
  claim every cell: Point {
    if bottom <= cell.y < top and cells.is_enclosed(lines, cell) { cover(result, cell) }
  }

  crossings = without_twins(crossings_of(lines, bottom, top))
  var faces = List<Face>()
  for pair in 0..crossings.size.ceil_div(2) {
    invariant 2 * pair <= crossings.size

    // An enclosed cell has an odd number of crossings to its left, so it lies between some pair.
    invariant every cell: Point {
      if bottom <= cell.y < top and cells.is_enclosed(lines, cell) {
        cover(faces, cell) or count_left(crossings[..2 * pair], cell) % 2 == 0
      }
    }

    (left, right) = (crossings[2 * pair], crossings[2 * pair + 1])

    face = face_between(left.part, right.part)

    prove every cell: Point {
      if face.covers(cell) and cells.all_miss(lines, cell) {
        count_left(crossings, cell) == 2 * pair + 1
      }
    } by {
      count_between(crossings, 2 * pair + 1, cell)
    }

    faces.push(face)
  }

  faces
}

fn face_between(left: Line, right: Line) -> Face {
  proved require cells.are_in_order(left, right) and left.from.y < left.to.y
  claim every cell: Point {
    result.covers(cell)
      == (left.from.y <= cell.y < left.to.y and cells.is_between(left, right, cell))
  }

  lower = Side { left: left.from.x, right: right.from.x }
  upper = Side { left: left.to.x, right: right.to.x }
  Face.trapezoid(left.from.y, lower, left.to.y, upper)
}

fn crossings_of(lines: [Line], bottom: Coordinate, top: Coordinate) -> List<Crossing> {
  proved require bottom < top and has_no_corner_between(lines, bottom, top)
  claim every crossing in result { crossing.part.from.y == bottom and crossing.part.to.y == top }
  claim every cell: Point {
    if bottom <= cell.y < top {
      count_left(result, cell) == lines.count(edge => cells.passes_left(edge, cell))
    }
  }

  claim every crossing in result {
    every cell: Point {
      if bottom <= cell.y < top and cells.all_miss(lines, cell) {
        cells.passes_left(crossing.edge, cell) == cells.passes_left_of_centre(crossing.part, cell)
      }
    }
  } by {
    cells.rounding_keeps_side(crossing.edge, crossing.part, cell)
  }

  claim every j in 0..result.size {
    every i in 0..j {
      if cells.are_uncrossed(lines) { cells.are_in_order(result[i].part, result[j].part) }
    }
  } by {
    if result[i].part.to.x > result[j].part.to.x {
      cells.changing_places(result[i].edge, result[i].part, result[j].edge, result[j].part)
    }
  }

  var crossings = lines.filter(edge => passes_between(edge, bottom, top)).map(edge => Crossing {
    edge,
    part: Line { from: point_at(edge, bottom), to: point_at(edge, top) },
  })

  crossings.sort_by(crossing => (crossing.part.from.x, crossing.part.to.x))
  prove every crossing in crossings {
    lines.has(crossing.edge) and cells.is_rounded_part(crossing.edge, crossing.part)
  }

  crossings
}

// Two crossings that lie on each other have neither surface nor a gap between them, so they bound
// nothing. The edges that lead to a hole and back are such a pair, and so are the sides of a notch
// or a spike that rounding has closed.
fn without_twins(crossings: [Crossing]) -> List<Crossing> {
  claim every crossing in result { crossings.has(crossing) }
  claim if are_in_order(crossings) { are_in_order(result) }
  claim every cell: Point {
    if keep_their_sides(crossings, cell) {
      count_left(result, cell) % 2 == count_left(crossings, cell) % 2
    }
  }

  var kept = List<Crossing>()
  for done, crossing in crossings {
    invariant every each in kept { crossings[..done].has(each) }
    invariant every cell: Point {
      if keep_their_sides(crossings, cell) {
        count_left(kept, cell) % 2 == count_left(crossings[..done], cell) % 2
      }
    }

    if kept.last()?.part == crossing.part { _ = kept.pop() } else { kept.push(crossing) }
  }

  kept
}

spec fn are_in_order(crossings: [Crossing]) -> Bool {
  every j in 0..crossings.size {
    every i in 0..j { cells.are_in_order(crossings[i].part, crossings[j].part) }
  }
}

// Whether each crossing is on the same side of a cell after rounding as it was before.
spec fn keep_their_sides(crossings: [Crossing], cell: Point) -> Bool {
  every crossing in crossings {
    cells.passes_left(crossing.edge, cell) == cells.passes_left_of_centre(crossing.part, cell)
  }
}

spec fn count_left(crossings: [Crossing], cell: Point) -> Int {
  crossings.count(crossing => cells.passes_left(crossing.edge, cell))
}

// A cell that's between two neighbouring crossings has just the earlier ones to its left.
proof fn count_between(crossings: [Crossing], at: Int, cell: Point) {
  require 0 < at < crossings.size,
    cells.is_between(crossings[at - 1].part, crossings[at].part, cell)
  require are_in_order(crossings), keep_their_sides(crossings, cell)
  require every crossing in crossings { crossing.part.from.y <= cell.y < crossing.part.to.y }
  claim count_left(crossings, cell) == at

  prove every j in 0..crossings.size {
    every i in 0..j {
      if cells.is_between(crossings[i].part, crossings[j].part, cell) {
        cells.passes_left(crossings[i].edge, cell)
      }
    }
  } by {
    cells.between_edges(crossings[i].part, crossings[j].part, cell)
  }

  prove every i, crossing in crossings { cells.passes_left(crossing.edge, cell) == (i < at) }
  prove count_left(crossings[..at], cell) == at
}

// Rounding to the nearest unit keeps edges in order, where rounding inward could make two cross.
fn point_at(edge: Line, y: Coordinate) -> Point {
  claim if cells.foot(edge).y <= y <= cells.head(edge).y { cells.is_rounded_from(edge, result) }

  (low, high) = if edge.from.y < edge.to.y { (edge.from, edge.to) } else { (edge.to, edge.from) }
  Point { x: low.x + ((high.x - low.x) * (y - low.y) + rise(edge) / 2).floor_div(rise(edge)), y }
}
