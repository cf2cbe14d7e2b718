// Finds the lines along which a unit has to be sawn to make a piece.

import ./face { Face }
import ./measures { Line, Point }
import ./outline
import ./positions { Positions, Range }

// Where the whole unit would lie. Unlike a Rect, it may reach past the largest coordinate.
pub data Blank { left: Int, bottom: Int, right: Int, top: Int }

// The marks are the edges of the piece that aren't edges of its unit.
pub fn find(faces: [Face], blank: Blank) -> List<Line> {
  // Most pieces are whole, and this spares them the work below.
  if faces is [only] and blank.is_covered_by(only) { return [] }

  edges = faces.flat_map(face => outline.edges(face.corners()))
  var marks = List<Line>()
  for track, along in edges.filter(edge => not blank.has_edge(edge)).group_by(track_of) {
    marks.append(track.cuts(along))
  }

  marks
}

fn Blank.is_covered_by(self, face: Face) -> Bool {
  box = face.bounds
  face.is_rectangle()
    and self == Blank { left: box.left, bottom: box.bottom, right: box.right, top: box.top }
}

fn Blank.has_edge(self, edge: Line) -> Bool {
  Line { from, to } = edge
  if from.x == to.x { return from.x == @left or from.x == @right }
  from.y == to.y and (from.y == @bottom or from.y == @top)
}

// An endless straight line. Its points that have whole coordinates are at (x, y) and at each step
// of (run, rise) from there.
data Track { x: Int, y: Int, run: Int, rise: Int }

// Edges that are in line with each other get the same track, whichever way they run.
fn track_of(edge: Line) -> Track {
  Line { from, to } = edge
  (across, up) = (to.x - from.x, to.y - from.y)
  steps = across.gcd(up) * if (across, up) < (0, 0) { -1 } else { 1 }
  (run, rise) = (across / steps, up / steps)
  back = Track { x: 0, y: 0, run, rise }.steps_to(from)
  Track { x: from.x - back * run, y: from.y - back * rise, run, rise }
}

fn Track.steps_to(self, point: Point) -> Int {
  if @run == 0 { point.y - @y } else { (point.x - @x).floor_div(@run) }
}

fn Track.line(self, from: Int, to: Int) -> Line {
  Line {
    from: Point { x: @x + from * @run, y: @y + from * @rise },
    to: Point { x: @x + to * @run, y: @y + to * @rise },
  }
}

// Joins edges that lie on this track, so that a straight cut across several faces is a single mark.
// Where two run in opposite directions, there's a seam between faces, and nothing to cut.
fn Track.cuts(self, edges: [Line]) -> List<Line> {
  ends = edges.map(edge => (@steps_to(edge.from), @steps_to(edge.to)))
  forward = Positions.of(ends.map(((from, to)) => Range { first: from, last: to - 1 }))
  backward = Positions.of(ends.map(((from, to)) => Range { first: to, last: from - 1 }))
  forward.without(backward).ranges.map(range => @line(range.first, range.last + 1))
    + backward.without(forward).ranges.map(range => @line(range.last + 1, range.first))
}
