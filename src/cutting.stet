// Decides which unit each cut piece comes from, and where in it.

import ./cells
import ./ends { end_for }
import ./job { Job }
import ./layout { Cut, Layout, Piece, PieceId, Row, SawnUnit, Span }
import ./marks { Blank }
import ./measures { Length }
import ./packing { is_packed }
import ./rules
import ./sawing { is_cut, is_reported, length_of, lists_each_cut_piece_once, times_listed, unit_of }

// Each piece of the rows begins with a unit of its own.
pub fn plan(take rows: List<Row>, job: Job) -> Layout {
  proved require rules.are_laid(rows, job)
  claim rules.are_laid(result.rows, job)
  claim sawing.is_sound(result, job)

  plain = without_reuse(rows)
  if job.reuse == :no_reuse { return Layout { rows, cutting_list: plain } }

  cutting_list = packing.pack(plain.map(unit => unit.cuts[0].piece), rows, job)
  prove lists_each_cut_piece_once(cutting_list, rows)
  follow(edit rows, cutting_list, job)
  proof stay_laid(rows, old rows, job)
  Layout { rows, cutting_list }
}

// Returns the list in which each cut piece keeps the unit that it has.
fn without_reuse(rows: [Row]) -> List<SawnUnit> {
  claim lists_each_cut_piece_once(result, rows)
  claim every unit in result { is_alone(unit, rows) }

  var list = List<SawnUnit>()
  for row_index, row in rows {
    for span_index, span in row.spans {
      invariant is_listed_up_to(list, rows, row_index, span_index, 0)

      for place, piece in span.pieces {
        invariant is_listed_up_to(list, rows, row_index, span_index, place)

        if not piece.is_cut() { continue }
        id = PieceId { row: row_index, span: span_index, place }
        offset = end_for(place, span.pieces.size).offset(piece.length(), piece.unit)
        list.push(SawnUnit { length: piece.unit, cuts: [Cut { piece: id, offset }] })
      }
    }
  }

  list
}

spec fn is_alone(unit: SawnUnit, rows: [Row]) -> Bool {
  unit.cuts.size == 1
    and is_reported(unit, rows)
    and (unit.cuts[0].offset == 0
      or unit.cuts[0].offset + length_of(rows, unit.cuts[0].piece) == unit.length)
}

spec fn is_listed_up_to(list: [SawnUnit], rows: [Row], row: Int, span: Int, place: Int) -> Bool {
  every id: PieceId {
    is_earlier =
      id.row < row or (id.row == row and (id.span < span or (id.span == span and id.place < place)))
    times_listed(list, id) == if is_earlier and is_cut(rows, id) { 1 } else { 0 }
  }
}

// Gives each piece the unit and the marks of its place in the list.
fn follow(edit rows: List<Row>, list: [SawnUnit], job: Job) {
  proved require lists_each_cut_piece_once(list, rows)
  proved require every unit in list { is_packed(unit, rows, job) }
  claim are_resawn(rows, old rows, job)
  claim every unit in list { is_reported(unit, rows) }

  for done, unit in list {
    invariant are_resawn(rows, old rows, job)
    invariant every earlier in list[..done] { is_reported(earlier, rows) }

    for index, cut in unit.cuts {
      invariant are_resawn(rows, old rows, job)
      invariant every earlier in list[..done] { is_reported(earlier, rows) }
      invariant every i in 0..index { unit_of(rows, unit.cuts[i].piece) == unit.length }

      proof is_in_no_earlier_unit(list, done, index)
      take_from(edit rows, cut, unit.length)
    }
  }
}

proof fn is_in_no_earlier_unit(list: [SawnUnit], unit: Int, cut: Int) {
  require 0 <= unit < list.size and 0 <= cut < list[unit].cuts.size
  require times_listed(list, list[unit].cuts[cut].piece) <= 1
  claim every earlier in list[..unit] {
    every other in earlier.cuts { other.piece != list[unit].cuts[cut].piece }
  }
}

fn take_from(edit rows: List<Row>, cut: Cut, unit: Length) {
  (bottom, top) = (rows[cut.piece.row].bottom, rows[cut.piece.row].top)
  edit piece = rows[cut.piece.row].spans[cut.piece.span].pieces[cut.piece.place]

  // A piece of full length still has the unit that it was marked for.
  if piece.length() >= piece.unit { return }

  left: Int = piece.left - cut.offset
  piece.unit = unit
  piece.marks = marks.find(piece.faces, Blank { left, bottom, right: left + unit, top })
}

// The rows only differ in the units and marks of their shortened pieces.
spec fn are_resawn(rows: [Row], before: [Row], job: Job) -> Bool {
  rows.size == before.size and every i in 0..rows.size { is_row_resawn(rows[i], before[i], job) }
}

spec fn is_row_resawn(row: Row, before: Row, job: Job) -> Bool {
  row.bottom == before.bottom
    and row.top == before.top
    and row.spans.size == before.spans.size
    and every i in 0..row.spans.size { is_span_resawn(row.spans[i], before.spans[i], job) }
}

spec fn is_span_resawn(span: Span, before: Span, job: Job) -> Bool {
  span.left == before.left
    and span.right == before.right
    and span.pieces.size == before.pieces.size
    and every i in 0..span.pieces.size { is_resawn(span.pieces[i], before.pieces[i], job) }
}

spec fn is_resawn(piece: Piece, before: Piece, job: Job) -> Bool {
  piece.left == before.left
    and piece.right == before.right
    and identical(piece.faces, before.faces)
    and if before.right - before.left < before.unit {
      piece.right - piece.left < piece.unit
        and (piece.unit == before.unit or job.pattern.offers(piece.unit))
    } else {
      piece.unit == before.unit and piece.marks.size == before.marks.size
    }
}

proof fn stay_laid(rows: [Row], before: [Row], job: Job) {
  require rules.are_laid(before, job) and are_resawn(rows, before, job)
  claim rules.are_laid(rows, job)

  prove every i in 0..rows.size {
    rules.leaves_nothing_bare(rows[i], job)
      and rules.stays_inside(rows[i], cells.sides(job.outline))
  } by {
    covers_the_same(rows[i], before[i], job)
  }

  prove every i in 1..rows.size { rules.is_staggered(rows[i - 1], rows[i], job.min_stagger) } by {
    stays_staggered(rows[i - 1], rows[i], before[i - 1], before[i], job)
  }
}

proof fn covers_the_same(row: Row, before: Row, job: Job) {
  require is_row_resawn(row, before, job)
  claim if rules.leaves_nothing_bare(before, job) { rules.leaves_nothing_bare(row, job) }
  claim if rules.stays_inside(before, cells.sides(job.outline)) {
    rules.stays_inside(row, cells.sides(job.outline))
  }
}

proof fn stays_staggered(below: Row, above: Row, old_below: Row, old_above: Row, job: Job) {
  require is_row_resawn(below, old_below, job) and is_row_resawn(above, old_above, job)
  require rules.is_staggered(old_below, old_above, job.min_stagger)
  claim rules.is_staggered(below, above, job.min_stagger)
}
