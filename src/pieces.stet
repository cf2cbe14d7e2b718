// Turns an area and its joints into pieces.

import ./bans { Bans }
import ./ends { End, end_for }
import ./face { Face, cover }
import ./gauge
import ./job { Job }
import ./layout { Piece, Span }
import ./marks { Blank }
import ./measures { Coordinate, Point, Rect }
import ./rules
import ./stock { Stock, joints_rise }
import ./surface { Area, Band }
import ./sweep { Sweep, are_found }

pub fn fill(band: Band, area: Area, joints: [Coordinate], stock: Stock) -> Span {
  proved require area.is_unbroken()
  proved require stock.fills(area.left - stock.joint, joints, area.right)
  claim result.pieces.size == joints.size + 1
  claim every i, joint in joints { result.pieces[i].right == joint }
  claim rules.has_fair_lengths(result, stock.min_cut)
  claim if stock.has_matched_ends
      and stock.suits_all(area.left - stock.joint, joints, area.right, area.right) {
    rules.has_full_middles(result)
  }

  claim if rules.lie_between(area.faces, band.bottom, band.top) {
    every piece in result.pieces { rules.lie_between(piece.faces, band.bottom, band.top) }
  }

  claim every cell: Point {
    if cover(area.faces, cell) { rules.accounts_for(result, cell) }
  } by {
    is_in_piece_or_joint(result.pieces, cell.x)
  }

  claim every piece in result.pieces { keeps_its_part(piece, area) }
  claim rules.is_filled(result, stock.joint)
  claim every piece in result.pieces { stock.lengths.has(piece.unit) }
  claim every openings: List<Rect> {
    if rules.are_outside(area.faces, openings) { rules.avoids_openings(result, openings) }
  }

  claim every bans: Bans {
    every job: Job {
      if job.joint == stock.joint
          and gauge.stop_thin_legs(bans.list, area, job)
          and bans.allow_joints(area.left - stock.joint, joints, area.right) {
        rules.has_no_thin_leg(result, job)
      }
    }
  } by {
    allowed_span_has_no_thin_leg(bans, result, area, job)
  }

  proof joints_rise(stock, area.left - stock.joint, joints, area.right)
  count = joints.size + 1
  var pieces = List<Piece>(), left = area.left, sweep = Sweep(area.faces)
  pieces.reserve(count)
  for done, joint in joints {
    invariant pieces.size == done and sweep.is_ready_at(left, area.faces)
    invariant every piece in pieces { keeps_its_part(piece, area) }
    invariant every piece in pieces { rules.reach_across(piece.faces, piece.left, piece.right) }
    invariant every piece in pieces {
      are_cut_from(piece.faces, area.faces, piece.left, piece.right)
    }

    invariant left == if done == 0 { Int(area.left) } else { joints[done - 1] + stock.joint }
    invariant every i, piece in pieces {
      piece.right == joints[i]
        and piece.left == if i == 0 { Int(area.left) } else { joints[i - 1] + stock.joint }
    }

    nearby = sweep.advance(area.faces, left, joint)
    pieces.push(piece_between(band, area, nearby, left, joint, end_for(done, count), stock))
    left = joint + stock.joint
  }

  nearby = sweep.advance(area.faces, left, area.right)
  pieces.push(piece_between(band, area, nearby, left, area.right, end_for(count - 1, count), stock))
  Span { left: area.left, right: area.right, pieces }
}

fn piece_between(
  band: Band,
  area: Area,
  nearby: [Face],
  left: Coordinate,
  right: Coordinate,
  end: End,
  stock: Stock,
) -> Piece {
  proved require stock.supplies(right - left) and are_found(nearby, area.faces, left, right)
  proved require area.is_unbroken() and area.left <= left and right <= area.right
  claim result.left == left
    and result.right == right
    and rules.reach_across(result.faces, left, right)
  claim keeps_its_part(result, area)
  claim are_cut_from(result.faces, area.faces, left, right)
  claim every openings: List<Rect> {
    if rules.are_outside(area.faces, openings) { rules.are_outside(result.faces, openings) }
  }

  claim if rules.lie_between(area.faces, band.bottom, band.top) {
    rules.lie_between(result.faces, band.bottom, band.top)
  }

  unit = stock.unit_for(right - left) else panic("no step is longer than the longest unit")
  faces = faces_between(nearby, left, right)
  start: Int = left - end.offset(right - left, unit)
  blank = Blank { left: start, bottom: band.bottom, right: start + unit, top: band.top }
  Piece { left, right, unit, faces, marks: marks.find(faces, blank) }
}

pub spec fn keeps_its_part(piece: Piece, area: Area) -> Bool {
  every cell: Point {
    cover(piece.faces, cell) == (cover(area.faces, cell) and piece.left <= cell.x < piece.right)
  }
}

spec fn are_cut_from(faces: [Face], sources: [Face], left: Int, right: Int) -> Bool {
  every face in faces {
    any source in sources { face.is_cut_from(source, left, right) }
  }
}

proof fn allowed_span_has_no_thin_leg(bans: Bans, span: Span, area: Area, job: Job) {
  require gauge.stop_thin_legs(bans.list, area, job),
    span.left == area.left,
    span.right == area.right
  require area.is_unbroken()
  require every piece in span.pieces { area.left <= piece.left and piece.right <= area.right }
  require every piece in span.pieces { not bans.rule_out(piece.left - job.joint, piece.right) }
  require every piece in span.pieces {
    are_cut_from(piece.faces, area.faces, piece.left, piece.right)
  }

  claim rules.has_no_thin_leg(span, job)

  prove every piece in span.pieces {
    every face in area.faces {
      not rules.is_thin_leg(face, piece.left, piece.right, area.left, area.right, job)
    }
  }
}

proof fn is_in_piece_or_joint(pieces: [Piece], x: Int) {
  require pieces.size > 0, pieces[0].left <= x < pieces[pieces.size - 1].right
  claim (any piece in pieces { piece.left <= x < piece.right })
    or any i in 1..pieces.size { pieces[i - 1].right <= x < pieces[i].left }

  if pieces.size > 1 and x < pieces[pieces.size - 2].right {
    is_in_piece_or_joint(pieces[..pieces.size - 1], x)
  }
}

// A sill slices its row from end to end, so this rejoins the slices of the pieces that it misses.
fn faces_between(nearby: [Face], left: Coordinate, right: Coordinate) -> List<Face> {
  claim every cell: Point {
    if cover(result, cell) { cover(nearby, cell) }
  }

  claim every cell: Point {
    if cover(nearby, cell) and left <= cell.x < right { cover(result, cell) }
  }

  claim every face in result {
    (any source in nearby { source.bounds.bottom == face.bounds.bottom })
      and any source in nearby { source.bounds.top == face.bounds.top }
  }

  claim are_cut_from(result, nearby, left, right)

  spec is_unbroken = every x in left..right {
    any face in nearby { rules.has_column(face, x) }
  }

  claim if left < right and is_unbroken { rules.reach_across(result, left, right) }

  claim every openings: List<Rect> {
    if rules.are_outside(nearby, openings) { rules.are_outside(result, openings) }
  }

  var faces = List<Face>()
  for done, face in nearby {
    invariant every source in nearby[..done] {
      every x in left..right {
        if rules.has_column(source, x) {
          any part in faces { rules.has_column(part, x) }
        }
      }
    }

    part = face.between(left, right) else continue
    if faces.last()?.joined_to(part) is some(joined) {
      faces[faces.size - 1] = joined
    } else {
      faces.push(part)
    }
  }

  faces
}
