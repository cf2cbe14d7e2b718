// What a caller gets back.

import ./face { Face }
import ./measures { Coordinate, Distance, Length, Line }

// The rows go from the lowest up.
pub data Layout { rows: List<Row> }

// A layout, and the rip with which it was laid.
pub data RippedLayout { layout: Layout, first_row_rip: Distance }

// Borrows every piece, row by row.
pub fn Layout.pieces(self) -> List<read Piece> {
  claim result == @all_pieces()

  var pieces = List<read Piece>()
  for row in @rows {
    for span in row.spans {
      for piece in span.pieces { pieces.push(piece) }
    }
  }

  pieces
}

pub spec fn Layout.all_pieces(self) -> [Piece] {
  @rows.flat_map(row => row.spans.flat_map(span => span.pieces))
}

// bottom and top are those of a whole unit, even where the outline rips the row. The spans are in
// order of their left ends.
pub data Row { bottom: Int, top: Int, spans: List<Span> }

// An unbroken part of a row. Its pieces go from left to right, with a joint between each two.
pub data Span { left: Coordinate, right: Coordinate, pieces: List<Piece> }

pub data Piece {
  left: Coordinate,
  right: Coordinate,
  // The length of the unit that it's made from.
  unit: Length,
  // Together these make its shape. It takes several to go around a notch or a hole.
  faces: List<Face>,
  // Where to saw the unit. The piece is on the left of each line, and the waste on the right.
  marks: List<Line>,
}

pub fn Piece.length(self) -> Int { @right - @left }

pub fn Piece.is_cut(self) -> Bool { not @marks.is_empty() }

// How many units of one length are laid whole, and how many are cut. Offcuts aren't used again.
pub data Count { unit: Length, whole: Size, cut: Size }

pub fn Count.total(self) -> Int { @whole + @cut }

// Returns a count for each length of unit that's used, shortest first.
pub fn Layout.counts(self) -> List<Count> {
  spec laid = @all_pieces()

  claim every count in result { is_tally(count, laid) and count.total() > 0 }
  claim every j in 0..result.size {
    every i in 0..j { result[i].unit < result[j].unit }
  }

  // Whoever orders the totals gets a unit of the right length for every piece.
  claim every piece in laid { result.any(count => count.unit == piece.unit) }
  claim every count in result {
    count.total() == laid.count(piece => piece.unit == count.unit)
  }

  pieces = @pieces()
  units = Set.of(pieces.map(piece => piece.unit)).keys().sorted()
  units.map(unit => tally(pieces, unit))
}

fn tally(pieces: [read Piece], unit: Length) -> Count {
  claim result.unit == unit and is_tally(result, pieces)
  claim result.total() == pieces.count(piece => piece.unit == unit)

  Count {
    unit,
    whole: pieces.count(piece => piece.unit == unit and not piece.is_cut()),
    cut: pieces.count(piece => piece.unit == unit and piece.is_cut()),
  }
}

pub spec fn is_tally(count: Count, pieces: [Piece]) -> Bool {
  count.whole == pieces.count(piece => piece.unit == count.unit and piece.marks.size == 0)
    and count.cut == pieces.count(piece => piece.unit == count.unit and piece.marks.size > 0)
}

// The row that couldn't be laid, counting from 0, and the part of it that was the trouble.
pub data Defeat { row: Size, left: Int, right: Int, reason: Reason }

pub type Reason =
  // No pieces that the pattern allows fit there, so other random numbers won't help.
  | nothing_fits
  // The bond itself puts this joint too close to one in the row below.
  | bond_too_close
  // Pieces fit there, but the search found none that were clear of the joints below.
  | gave_up

Defeat is Shown {
  fn text(self) -> Text {
    why = match @reason {
      :nothing_fits => "no pieces that the pattern allows fit within the limits"
      :bond_too_close => "the bond's own joints are closer than min_stagger"
      :gave_up => "no joints were found that keep min_stagger, within max_backups"
    }

    "couldn't lay row {@row} between x = {@left} and {@right}: {why}"
  }
}
