// Finds the thin strips and legs of a layout's drawn shapes. It's written from README.md, and uses
// none of the package's geometry.

import courses { Job, Layout, Piece, Point, Row, Span }
import ./geometry { border_of }
import ./probing { is_near_slope }
import ../../src/shapes { sides }

// A level edge that's within the rounding of a slope may be that slope.
pub type ThinPart = leg | strip | strip_near_slope

pub fn has_thin_part(job: Job, layout: Layout) -> Bool {
  thin_parts(job, layout.rows).any(part => part != :strip_near_slope)
}

pub fn thin_parts(job: Job, rows: [Row]) -> List<ThinPart> {
  rows.flat_map(row => row.spans.flat_map(span => {
    span.pieces.flat_map(piece => thin_parts_of(job, span, piece))
  }))
}

// This can't see a strip that's drawn touching a slope, which thickness.tests has a case of.
fn thin_parts_of(job: Job, span: Span, piece: Piece) -> List<ThinPart> {
  steps = Set.of(border_of(piece))
  border = steps.keys().filter(((a, b)) => not steps.has((b, a)))
  var parts = List<ThinPart>()
  for (y, left, right) in between_uprights(border) {
    if right - left < min(job.min_thickness, piece.length())
        and (left == piece.left > span.left or is_on_upright(job, left, y))
        and (right == piece.right < span.right or is_on_upright(job, right, y)) {
      parts.push(:leg)
    }
  }

  turned = border.map(((a, b)) => (Point { x: b.y, y: b.x }, Point { x: a.y, y: a.x }))
  for (x, bottom, top) in between_uprights(turned) {
    if top - bottom >= min(job.min_thickness, job.row_height) { continue }
    is_doubtful = [bottom, top].any(y => is_near_slope(job, F64(x) + 0.5, F64(y)))
    parts.push(if is_doubtful { :strip_near_slope } else { :strip })
  }

  parts
}

// Goes along each level, and returns it with each two upright edges that have only the piece
// between them. The border runs down where the piece begins, and up where it ends.
fn between_uprights(border: [(Point, Point)]) -> List<(Int, Int, Int)> {
  levels = border.map(((a, _)) => a.y).sorted()
  var found = List<(Int, Int, Int)>()
  for y in levels[0]..levels[levels.size - 1] {
    passed = border.filter(((a, b)) => min(a.y, b.y) <= y < max(a.y, b.y)).sorted_by(((a, b)) => {
      F64(a.x) + F64(b.x - a.x) * (F64(y - a.y) + 0.5) / F64(b.y - a.y)
    })

    for i in 1..passed.size {
      ((a, b), (c, d)) = (passed[i - 1], passed[i])
      if a.x == b.x and a.y > b.y and c.x == d.x and c.y < d.y { found.push((y, a.x, c.x)) }
    }
  }

  found
}

fn is_on_upright(job: Job, x: Int, y: Int) -> Bool {
  ([job.outline] + job.openings.map(opening => opening.corners())).any(polygon => {
    sides(polygon).count(((a, b)) => a.x == x and b.x == x and min(a.y, b.y) <= y < max(a.y, b.y))
        % 2
      == 1
  })
}
