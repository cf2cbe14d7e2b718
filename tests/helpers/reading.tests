// Ways to read a layout.

import courses { Layout, Row }

pub fn lengths(row: Row) -> List<Int> {
  row.spans.flat_map(span => span.pieces.map(piece => piece.length()))
}

// Returns the heights of a row's faces, each once.
pub fn heights(row: Row) -> List<Int> {
  faces = row.spans.flat_map(span => span.pieces.flat_map(piece => piece.faces))
  Set.of(faces.map(face => face.bounds.top - face.bounds.bottom)).keys()
}

// Returns the left side of each joint, where the piece before it ends.
pub fn joints_of(row: Row) -> List<Int> {
  row.spans.flat_map(span => span.pieces[..span.pieces.size - 1].map(piece => Int(piece.right)))
}

// Each entry reads "unit: row.span.place at offset, …".
pub fn entries(layout: Layout) -> List<Text> {
  layout.cutting_list.map(unit => {
    cuts =
      unit.cuts.map(cut => "{cut.piece.row}.{cut.piece.span}.{cut.piece.place} at {cut.offset}")
    "{unit.length}: " + cuts.join(", ")
  })
}
