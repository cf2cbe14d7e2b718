// Decides which unit each cut piece comes from, and where in it.

import ./job { Job }
import ./layout { Cut, Layout, PieceId, Row }
import ./marks { Blank }
import ./measures { Length }
import ./packing { End, Need }

// Each piece of the rows begins with a unit of its own.
pub fn plan(take rows: List<Row>, job: Job) -> Layout {
  needs = needs_of(rows)
  if job.reuse == :no_reuse {
    return Layout { rows, cutting_list: needs.map(need => need.by_itself()) }
  }

  cutting_list = packing.pack(needs, job.kerf, has_matched_ends: job.reuse == :matched_ends)
  for unit in cutting_list {
    for cut in unit.cuts { take_from(edit rows[cut.piece.row], cut, unit.length) }
  }

  Layout { rows, cutting_list }
}

// Gives a piece the unit and the marks of its place in the list.
fn take_from(edit row: Row, cut: Cut, unit: Length) {
  (bottom, top) = (row.bottom, row.top)
  edit piece = row.spans[cut.piece.span].pieces[cut.piece.place]
  left: Int = piece.left - cut.offset
  piece.unit = unit
  piece.marks = marks.find(piece.faces, Blank { left, bottom, right: left + unit, top })
}

// These are in laying order.
fn needs_of(rows: [Row]) -> List<Need> {
  var needs = List<Need>()
  for row_index, row in rows {
    for span_index, span in row.spans {
      for place, piece in span.pieces {
        if not piece.is_cut() { continue }
        needs.push(Need {
          piece: PieceId { row: row_index, span: span_index, place },
          length: piece.length(),
          unit: piece.unit,
          end: end_for(
            has_joint_on_left: place > 0,
            has_joint_on_right: place < span.pieces.size - 1,
          ),
        })
      }
    }
  }

  needs
}

table end_for(has_joint_on_left: Bool, has_joint_on_right: Bool) -> End {
  true  | false => :left
  false | true  => :right
  _     | _     => :neither
}
