// Finds the lines along which a unit has to be sawn to make a piece.

import ./face { Face }
import ./measures { Line, Point }
import ./outline
import ./positions { Positions, Range }

// Where the whole unit would lie. Unlike a Rect, it may reach past the largest coordinate.
pub data Blank { left: Int, bottom: Int, right: Int, top: Int }

// The marks are the edges of the piece that aren't edges of its unit.
pub fn find(faces: [Face], blank: Blank) -> List<Line> {
  // Most pieces are whole, and this spares them the work below.
  if faces is [only] and blank.is_covered_by(only) { return [] }

  edges = faces.flat_map(face => outline.edges(face.corners()))
  var marks = List<Line>()
  for edge in edges {
    if blank.has_edge(edge) { continue }
    for part in exposed_parts(edge, edges) { add_joined(edit marks, part) }
  }

  marks
}

fn Blank.is_covered_by(self, face: Face) -> Bool {
  box = face.bounds
  face.is_rectangle()
    and self == Blank { left: box.left, bottom: box.bottom, right: box.right, top: box.top }
}

fn Blank.has_edge(self, edge: Line) -> Bool {
  Line { from, to } = edge
  if from.x == to.x { return from.x == @left or from.x == @right }
  from.y == to.y and (from.y == @bottom or from.y == @top)
}

// Leaves out the seams between faces, which are where two edges run in opposite directions. Level
// edges may share just part of their length. Sloping ones meet where rounding has closed a notch.
fn exposed_parts(edge: Line, edges: [Line]) -> List<Line> {
  if edges.has(Line { from: edge.to, to: edge.from }) { return [] }

  y = edge.from.y
  if edge.to.y != y { return [edge] }

  opposite = edges.filter(other => {
    other.from.y == y and other.to.y == y and runs_right(other) != runs_right(edge)
  })

  exposed = Positions.of([columns(edge)]).without(Positions.of(opposite.map(columns)))
  exposed.ranges.map(range => {
    (left, right) = (Point { x: range.first, y }, Point { x: range.last + 1, y })
    if runs_right(edge) { Line { from: left, to: right } } else { Line { from: right, to: left } }
  })
}

fn runs_right(edge: Line) -> Bool { edge.from.x < edge.to.x }

fn columns(edge: Line) -> Range {
  Range { first: min(edge.from.x, edge.to.x), last: max(edge.from.x, edge.to.x) - 1 }
}

// Adds a line, so that a straight cut across several faces is a single mark.
fn add_joined(edit marks: List<Line>, line: Line) {
  var joined = line
  if marks.find_where(mark => continues(mark, line)) is some(i) {
    joined.from = marks.remove(i).from
  }

  if marks.find_where(mark => continues(line, mark)) is some(i) { joined.to = marks.remove(i).to }
  marks.push(joined)
}

fn continues(first: Line, second: Line) -> Bool {
  first.to == second.from and outline.turn(first, second.to) == 0
}
