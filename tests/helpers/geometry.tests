// Measures the shapes that a caller would draw. It's written from SPEC.md, and uses none of the
// package's geometry.

import courses { Count, Job, Layout, Piece, Point, Rect, Row }
import random { Rng }
import ./jobs { unit_lengths }
import ./probing { faces_over, probe }
import ./reading { joints_of }
import ./sawing { check_cutting_list, offsets }
import ../../src/shapes { rect, sides, twice_area }

pub fn measure_layout(job: Job, layout: Layout, edit rng: Rng) {
  for index in 1..layout.rows.size {
    (below, above) = (joints_of(layout.rows[index - 1]), joints_of(layout.rows[index]))
    expect below.all(a => above.all(b => (a - b).abs() >= job.min_stagger))
    expect layout.rows[index].bottom - layout.rows[index - 1].top == (job.bed_joint else job.joint)
  }

  for row in layout.rows {
    expect row.top - row.bottom == job.row_height
    expect spans_are_apart(row)
  }

  measure_all_marks(layout)
  check_cutting_list(job, layout)

  for piece in layout.pieces() {
    expect part_lengths(piece).all(length => length >= job.min_cut or length == piece.unit)
    expect piece.is_cut() != is_whole(job, piece)
  }

  for _ in 0..200 {
    (x, y) = (130.0 * rng.float() - 65.0, 70.0 * rng.float() - 35.0)
    probe(job, layout, x, y)

    // These jobs have no sharp notch, so their shapes don't overlap even within the rounding.
    expect faces_over(layout, x, y) <= 1
  }

  if job.reuse == :no_reuse {
    expect layout.counts().sum(count => count.total()) == layout.pieces().size
    expect layout.counts() == recount(job, layout)
  }
}

fn is_whole(job: Job, piece: Piece) -> Bool {
  piece.faces.sum(face => twice_area(face.corners())) == 2 * piece.unit * job.row_height
}

// Counts each piece under the shortest unit that it can be cut from.
fn recount(job: Job, layout: Layout) -> List<Count> {
  var counts = unit_lengths(job).sorted().map(unit => Count { unit, whole: 0, cut: 0 })
  for piece in layout.pieces() {
    edit count =
      counts.first_where(each => each.unit >= piece.length()) else panic("a piece is too long")
    if is_whole(job, piece) { count.whole += 1 } else { count.cut += 1 }
  }

  counts.filter(count => count.whole + count.cut > 0)
}

pub fn measure_all_marks(layout: Layout) {
  for id, offset in offsets(layout) {
    (row, piece) = (layout.rows[id.row], layout.piece(id))
    left = piece.left - offset
    measure_marks(piece, rect(left, row.bottom, left + piece.unit, row.top))
  }
}

// The piece lies within its unit, and is marked wherever its border isn't the unit's, with the
// piece on the left of each mark.
fn measure_marks(piece: Piece, unit: Rect) {
  border = border_of(piece)
  expect border.all(((a, _)) => unit.left <= a.x <= unit.right and unit.bottom <= a.y <= unit.top)

  (uncut, drawn) = (Set.of(steps_along(sides(unit.corners()))), Set.of(border))
  to_saw = drawn.filter(((a, b)) => {
    is_seam = drawn.has((b, a))
    not is_seam and not uncut.has((a, b))
  })

  expect piece.marks.all(mark => mark.from != mark.to)
  marked = steps_along(piece.marks.map(mark => (mark.from, mark.to)))
  expect Set.of(marked) == to_saw and marked.size == to_saw.size
}

pub fn border_of(piece: Piece) -> List<(Point, Point)> {
  piece.faces.flat_map(face => steps_along(sides(face.corners())))
}

// Breaks lines at each whole point on them, so that they can be compared however they're divided.
fn steps_along(lines: [(Point, Point)]) -> List<(Point, Point)> {
  lines.flat_map(((a, b)) => {
    count = (b.x - a.x).gcd(b.y - a.y)
    stops = List.filled_by(count + 1, i => Point {
      x: a.x + (b.x - a.x) * i / count,
      y: a.y + (b.y - a.y) * i / count,
    })

    List.filled_by(count, i => (stops[i], stops[i + 1]))
  })
}

// Returns, for each face, the length of the connected part of the piece that it's in.
fn part_lengths(piece: Piece) -> List<Int> {
  polygons = piece.faces.map(face => face.corners())
  expect polygons.size > 0 and polygons.all(polygon => twice_area(polygon) > 0)
  polygons.map(start => {
    var part: List<List<Point>> = [start]
    for _ in polygons {
      part = polygons.filter(other => part.any(member => member == other or touch(member, other)))
    }

    xs = part.flat_map(polygon => polygon.map(corner => corner.x)).sorted()
    xs[xs.size - 1] - xs[0]
  })
}

// A span that was split in two would hide a joint from the stagger.
fn spans_are_apart(row: Row) -> Bool {
  var borders = Set<(Point, Point)>()
  for span in row.spans {
    border = span.pieces.flat_map(border_of)
    if border.any(((a, b)) => (a.x == b.x or a.y == b.y) and borders.has((b, a))) { return false }
    borders.extend(border)
  }

  true
}

fn touch(first: [Point], second: [Point]) -> Bool {
  sides(first).any(((a, b)) => sides(second).any(((c, d)) => {
    a.y == b.y
      and b.y == c.y
      and c.y == d.y
      and max(min(a.x, b.x), min(c.x, d.x)) < min(max(a.x, b.x), max(c.x, d.x))
  }))
}
