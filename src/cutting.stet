// Decides which unit each cut piece comes from, and where in it.

import ./layout { Cut, Layout, PieceId, Row, SawnUnit }
import ./measures { Length }

// The end of a unit that a piece has at its only joint.
type End = left | right | neither

// A piece that has to be sawn, and the shortest unit that's long enough for it.
data Need { piece: PieceId, length: Length, unit: Length, end: End }

pub fn plan(take rows: List<Row>) -> Layout {
  cutting_list = needs_of(rows).map(by_itself)
  Layout { rows, cutting_list }
}

// These are in laying order.
fn needs_of(rows: [Row]) -> List<Need> {
  var needs = List<Need>()
  for row_index, row in rows {
    for span_index, span in row.spans {
      for place, piece in span.pieces {
        if not piece.is_cut() { continue }
        needs.push(Need {
          piece: PieceId { row: row_index, span: span_index, place },
          length: piece.length(),
          unit: piece.unit,
          end: end_for(
            has_joint_on_left: place > 0,
            has_joint_on_right: place < span.pieces.size - 1,
          ),
        })
      }
    }
  }

  needs
}

table end_for(has_joint_on_left: Bool, has_joint_on_right: Bool) -> End {
  true  | false => :left
  false | true  => :right
  _     | _     => :neither
}

fn by_itself(need: Need) -> SawnUnit {
  offset = if need.end == :right { need.unit - need.length } else { 0 }
  SawnUnit { length: need.unit, cuts: [Cut { piece: need.piece, offset }] }
}
