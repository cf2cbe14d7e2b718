// What has to be true of a layout. The claims on lay are written in these terms.

import ./cells
import ./face { Face, cover, stay_inside }
import ./job { Job, Pattern }
import ./layout { Layout, Piece, Row, Span }
import ./measures { Line, Point, Rect }
import ./sawing

pub spec fn are_kept(layout: Layout, job: Job) -> Bool {
  are_laid(layout.rows, job) and sawing.is_sound(layout, job)
}

pub spec fn are_laid(rows: [Row], job: Job) -> Bool {
  are_stacked(rows.map(row => row.bottom), job)
    and (every row in rows {
      row.top == row.bottom + job.row_height and holds_its_faces(row)
    })
    and (every row in rows {
      leaves_nothing_bare(row, job) and stays_inside(row, cells.sides(job.outline))
    })
    and (every row in rows {
      every span in row.spans {
        is_filled(span, job.joint)
          and avoids_openings(span, job.openings)
          and is_made_from(span, job.pattern)
          and has_fair_lengths(span, job.min_cut)
          and has_no_thin_leg(span, job)
          and (job.reuse != :matched_ends or has_full_middles(span))
      }
    })
    and every i in 1..rows.size { is_staggered(rows[i - 1], rows[i], job.min_stagger) }
}

// Rows that have these bottoms start at the outline's lowest point, less the rip, and go on for as
// long as any of the outline is left.
pub spec fn are_stacked(bottoms: [Int], job: Job) -> Bool {
  pitch = job.row_height + (job.bed_joint else job.joint)
  bottoms.size > 0
    and (every i in 1..bottoms.size { bottoms[i] == bottoms[i - 1] + pitch })
    and (any corner in job.outline { corner.y == bottoms[0] + job.first_row_rip })
    and (any corner in job.outline { corner.y > bottoms[bottoms.size - 1] })
    and every corner in job.outline {
      bottoms[0] + job.first_row_rip <= corner.y <= bottoms[bottoms.size - 1] + pitch
    }
}

pub spec fn holds_its_faces(row: Row) -> Bool {
  every span in row.spans {
    every piece in span.pieces { lie_between(piece.faces, row.bottom, row.top) }
  }
}

pub spec fn lie_between(faces: [Face], bottom: Int, top: Int) -> Bool {
  every face in faces { bottom <= face.bounds.bottom and face.bounds.top <= top }
}

// Each cell of the surface in this row is covered by a piece, unless it's in line with a joint.
pub spec fn leaves_nothing_bare(row: Row, job: Job) -> Bool {
  every cell: Point {
    if row.bottom <= cell.y < row.top and is_surface(cell, cells.sides(job.outline), job.openings) {
      any span in row.spans { accounts_for(span, cell) }
    }
  }
}

pub spec fn stays_inside(row: Row, edges: [Line]) -> Bool {
  every span in row.spans {
    every piece in span.pieces { stay_inside(piece.faces, edges) }
  }
}

pub spec fn is_surface(cell: Point, edges: [Line], openings: [Rect]) -> Bool {
  cells.is_enclosed(edges, cell) and every opening in openings { not cells.is_in(opening, cell) }
}

pub spec fn accounts_for(span: Span, cell: Point) -> Bool {
  (any piece in span.pieces { cover(piece.faces, cell) })
    or any i in 1..span.pieces.size { span.pieces[i - 1].right <= cell.x < span.pieces[i].left }
}

pub spec fn is_filled(span: Span, joint: Int) -> Bool {
  pieces = span.pieces
  pieces.size > 0
    and pieces[0].left == span.left
    and pieces[pieces.size - 1].right == span.right
    and (every i in 1..pieces.size { pieces[i].left == pieces[i - 1].right + joint })
    and every piece in pieces { reach_across(piece.faces, piece.left, piece.right) }
}

// The faces go all the way from left to right, and no further.
pub spec fn reach_across(faces: [Face], left: Int, right: Int) -> Bool {
  faces.size > 0
    and (every face in faces { left <= face.bounds.left and face.bounds.right <= right })
    and every x in left..right {
      any face in faces { has_column(face, x) }
    }
}

pub spec fn has_column(face: Face, x: Int) -> Bool { face.bounds.left <= x < face.bounds.right }

pub spec fn is_made_from(span: Span, pattern: Pattern) -> Bool {
  every piece in span.pieces { pattern.offers(piece.unit) }
}

pub spec fn are_outside(faces: [Face], openings: [Rect]) -> Bool {
  every face in faces { is_outside(face.bounds, openings) }
}

pub spec fn is_outside(rect: Rect, openings: [Rect]) -> Bool {
  every opening in openings {
    min(rect.right, opening.right) <= max(rect.left, opening.left)
      or min(rect.top, opening.top) <= max(rect.bottom, opening.bottom)
  }
}

pub spec fn avoids_openings(span: Span, openings: [Rect]) -> Bool {
  every piece in span.pieces { are_outside(piece.faces, openings) }
}

pub spec fn has_fair_lengths(span: Span, min_cut: Int) -> Bool {
  every piece in span.pieces {
    piece.right - piece.left == piece.unit or min_cut <= piece.right - piece.left < piece.unit
  }
}

// No piece between two joints is shortened.
pub spec fn has_full_middles(span: Span) -> Bool {
  every i in 1..span.pieces.size - 1 {
    span.pieces[i].right - span.pieces[i].left == span.pieces[i].unit
  }
}

pub spec fn has_no_thin_leg(span: Span, job: Job) -> Bool {
  every piece in span.pieces {
    every face in piece.faces {
      not is_thin_leg(face, piece.left, piece.right, span.left, span.right, job)
    }
  }
}

// Whether the part of a face that's in the piece from start to end is a rectangle, with a joint or
// an upright edge on each side, that's narrower than both that piece and the job's minimum.
pub spec fn is_thin_leg(
  face: Face,
  start: Int,
  end: Int,
  span_left: Int,
  span_right: Int,
  job: Job,
) -> Bool {
  (left, right) = (max(start, face.bounds.left), min(end, face.bounds.right))
  0 < right - left < min(job.min_thickness, end - start)
    and face.is_square_between(left, right)
    and (span_left < start == left or has_upright_at(job, left, face.bounds.bottom))
    and (right == end < span_right or has_upright_at(job, right, face.bounds.bottom))
}

// Whether the side of an opening goes up from this point, or an upright edge that isn't retraced.
pub spec fn has_upright_at(job: Job, x: Int, y: Int) -> Bool {
  (any opening in job.openings {
    (x == opening.left or x == opening.right) and opening.bottom <= y < opening.top
  }) or count_going_up(cells.sides(job.outline), x, y) % 2 == 1
}

pub spec fn count_going_up(edges: [Line], x: Int, y: Int) -> Int {
  edges.count(
    edge => edge.from.x == x == edge.to.x and cells.foot(edge).y <= y < cells.head(edge).y
  )
}

// Every piece of a span but the last has a joint at its right.
pub spec fn is_staggered(below: Row, above: Row, distance: Int) -> Bool {
  every lower in below.spans {
    every upper in above.spans {
      every i in 0..lower.pieces.size - 1 {
        every j in 0..upper.pieces.size - 1 {
          are_apart(lower.pieces[i].right, upper.pieces[j].right, distance)
        }
      }
    }
  }
}

pub spec fn are_apart(a: Int, b: Int, distance: Int) -> Bool {
  a - b >= distance or b - a >= distance
}
