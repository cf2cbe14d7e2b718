// Decides which unit each cut piece comes from, and where in it.

import ./job { Job }
import ./layout { Cut, Layout, PieceId, Row, SawnUnit, Span }
import ./marks { Blank }
import ./measures { Length }
import ./packing { End, Need }

// Each piece of the rows begins with a unit of its own.
pub fn plan(take rows: List<Row>, job: Job) -> Layout {
  plain = without_reuse(rows)
  if job.reuse == :no_reuse { return Layout { rows, cutting_list: plain } }

  needs = plain.map(unit => need_of(rows, unit.cuts[0].piece))
  cutting_list = packing.pack(needs, job.kerf, has_matched_ends: job.reuse == :matched_ends)
  for unit in cutting_list {
    for cut in unit.cuts { take_from(edit rows[cut.piece.row], cut, unit.length) }
  }

  Layout { rows, cutting_list }
}

// Gives a piece the unit and the marks of its place in the list.
fn take_from(edit row: Row, cut: Cut, unit: Length) {
  (bottom, top) = (row.bottom, row.top)
  edit piece = row.spans[cut.piece.span].pieces[cut.piece.place]
  left: Int = piece.left - cut.offset
  piece.unit = unit
  piece.marks = marks.find(piece.faces, Blank { left, bottom, right: left + unit, top })
}

// Returns the list in which each cut piece keeps the unit that it has.
fn without_reuse(rows: [Row]) -> List<SawnUnit> {
  var list = List<SawnUnit>()
  for row_index, row in rows {
    for span_index, span in row.spans {
      for place, piece in span.pieces {
        if not piece.is_cut() { continue }
        id = PieceId { row: row_index, span: span_index, place }
        offset = if end_for(span, place) == :right { piece.unit - piece.length() } else { 0 }
        list.push(SawnUnit { length: piece.unit, cuts: [Cut { piece: id, offset }] })
      }
    }
  }

  list
}

fn need_of(rows: [Row], id: PieceId) -> Need {
  span = rows[id.row].spans[id.span]
  piece = span.pieces[id.place]
  Need { piece: id, length: piece.length(), unit: piece.unit, end: end_for(span, id.place) }
}

fn end_for(span: Span, place: Size) -> End {
  (is_first, is_last) = (place == 0, place == span.pieces.size - 1)
  if is_first == is_last { :neither } else if is_first { :right } else { :left }
}
