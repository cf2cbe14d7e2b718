// What has to be true of a cutting list. The claims on lay are written in these terms too.

import ./job { Job }
import ./layout { Layout, PieceId, Row, SawnUnit }

pub spec fn is_sound(layout: Layout, job: Job) -> Bool {
  lists_each_cut_piece_once(layout.cutting_list, layout.rows)
    and every unit in layout.cutting_list {
      has_room(unit, layout.rows, job.kerf)
        and is_reported(unit, layout.rows)
        and (job.reuse != :no_reuse or unit.cuts.size == 1)
        and (job.reuse != :matched_ends or has_own_ends_at_joints(unit, layout.rows))
    }
}

pub spec fn has_piece(rows: [Row], id: PieceId) -> Bool {
  id.row < rows.size
    and id.span < rows[id.row].spans.size
    and id.place < rows[id.row].spans[id.span].pieces.size
}

// These two are 0 if there's no such piece.
pub spec fn length_of(rows: [Row], id: PieceId) -> Int {
  if not has_piece(rows, id) { return 0 }
  piece = rows[id.row].spans[id.span].pieces[id.place]
  piece.right - piece.left
}

pub spec fn unit_of(rows: [Row], id: PieceId) -> Int {
  if has_piece(rows, id) { rows[id.row].spans[id.span].pieces[id.place].unit } else { 0 }
}

pub spec fn is_cut(rows: [Row], id: PieceId) -> Bool {
  has_piece(rows, id)
    and (length_of(rows, id) < unit_of(rows, id)
      or rows[id.row].spans[id.span].pieces[id.place].marks.size > 0)
}

pub spec fn times_listed(list: [SawnUnit], id: PieceId) -> Int {
  list.sum(unit => unit.cuts.count(cut => cut.piece == id))
}

pub spec fn lists_each_cut_piece_once(list: [SawnUnit], rows: [Row]) -> Bool {
  every id: PieceId {
    times_listed(list, id) == if is_cut(rows, id) { 1 } else { 0 }
  }
}

// The unit has some pieces. They lie within it from left to right, at least the kerf apart.
pub spec fn has_room(unit: SawnUnit, rows: [Row], kerf: Int) -> Bool {
  cuts = unit.cuts
  cuts.size > 0
    and (every cut in cuts { cut.offset + length_of(rows, cut.piece) <= unit.length })
    and every i in 1..cuts.size {
      cuts[i - 1].offset + length_of(rows, cuts[i - 1].piece) + kerf <= cuts[i].offset
    }
}

pub spec fn is_reported(unit: SawnUnit, rows: [Row]) -> Bool {
  every cut in unit.cuts { unit_of(rows, cut.piece) == unit.length }
}

pub spec fn has_joint_on_left(id: PieceId) -> Bool { id.place > 0 }

pub spec fn has_joint_on_right(rows: [Row], id: PieceId) -> Bool {
  has_piece(rows, id) and id.place < rows[id.row].spans[id.span].pieces.size - 1
}

pub spec fn has_own_ends_at_joints(unit: SawnUnit, rows: [Row]) -> Bool {
  every cut in unit.cuts {
    (not has_joint_on_left(cut.piece) or cut.offset == 0)
      and (not has_joint_on_right(rows, cut.piece)
        or cut.offset + length_of(rows, cut.piece) == unit.length)
  }
}
