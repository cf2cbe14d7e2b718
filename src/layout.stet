// What a caller gets back.

import ./face { Face }
import ./measures { Coordinate, Distance, Length, Line }

pub data Layout {
  // From the lowest up.
  rows: List<Row>,
  // The units to saw, in the order in which they're first needed.
  cutting_list: List<SawnUnit>,
}

// A layout, and the rip with which it was laid.
pub data RippedLayout { layout: Layout, first_row_rip: Distance }

// Borrows every piece, row by row.
pub fn Layout.pieces(self) -> List<read Piece> {
  claim result == @all_pieces()

  var pieces = List<read Piece>()
  for row in @rows {
    for span in row.spans {
      for piece in span.pieces { pieces.push(piece) }
    }
  }

  pieces
}

pub spec fn Layout.all_pieces(self) -> [Piece] {
  @rows.flat_map(row => row.spans.flat_map(span => span.pieces))
}

// bottom and top are those of a whole unit, even where the outline rips the row. The spans are in
// order of their left ends.
pub data Row { bottom: Int, top: Int, spans: List<Span> }

// An unbroken part of a row. Its pieces go from left to right, with a joint between each two.
pub data Span { left: Coordinate, right: Coordinate, pieces: List<Piece> }

pub data Piece {
  left: Coordinate,
  right: Coordinate,
  // The length of the unit that it's made from.
  unit: Length,
  // Together these make its shape. It takes several to go around a notch or a hole.
  faces: List<Face>,
  // Where to saw the unit. The piece is on the left of each line, and the waste on the right.
  marks: List<Line>,
}

pub fn Piece.length(self) -> Int { @right - @left }

pub fn Piece.is_cut(self) -> Bool { @length() < @unit or not @marks.is_empty() }

// A unit that's sawn, and the pieces that come from it, from left to right.
pub data SawnUnit { length: Length, cuts: List<Cut> }

// A piece, and how far from its unit's left end it begins.
pub data Cut { piece: PieceId, offset: Distance }

// A piece's row, its span in that row and its place in that span, each counting from 0.
pub data PieceId { row: Size, span: Size, place: Size }

pub PieceId is Ordered

pub fn Layout.piece(self, id: PieceId) -> read Piece {
  @rows[id.row].spans[id.span].pieces[id.place]
}

// How many units of one length are laid whole, and how many are sawn.
pub data Count { unit: Length, whole: Size, cut: Size }

pub fn Count.total(self) -> Int { @whole + @cut }

// Returns what to order: a count for each length of unit that's used, shortest first.
pub fn Layout.counts(self) -> List<Count> {
  spec laid = @all_pieces()

  claim every count in result { is_tally(count, laid, @cutting_list) and count.total() > 0 }
  claim every j in 0..result.size {
    every i in 0..j { result[i].unit < result[j].unit }
  }

  // Whoever orders the totals gets a unit of the right length for every piece.
  claim every piece in laid {
    not is_whole(piece) or result.any(count => count.unit == piece.unit)
  }

  claim every unit in @cutting_list { result.any(count => count.unit == unit.length) }

  whole = tally_whole(@pieces())
  sawn = tally_sawn(@cutting_list)
  units = Set.of(whole.keys() + sawn.keys()).keys().sorted()
  prove every unit: Length {
    if whole.has(unit) { units.has(unit) }
  }

  prove every piece in laid { piece.is_cut() or units.has(piece.unit) }
  prove every unit: Length {
    if sawn.has(unit) { units.has(unit) }
  }

  prove every unit in @cutting_list { units.has(unit.length) }
  units.map(unit => Count { unit, whole: whole.get(unit) else 0, cut: sawn.get(unit) else 0 })
}

fn tally_whole(pieces: [read Piece]) -> Map<Length, Int> {
  claim every unit: Length {
    (result.get(unit) else 0) == pieces.count(piece => piece.unit == unit and is_whole(piece))
  }

  claim every _, count in result { count > 0 }
  claim every piece in pieces { piece.is_cut() or result.has(piece.unit) }

  var tally = Map<Length, Int>()
  for piece in pieces {
    if not piece.is_cut() { tally.increment(piece.unit) }
  }

  tally
}

fn tally_sawn(list: [SawnUnit]) -> Map<Length, Int> {
  claim every length: Length {
    (result.get(length) else 0) == list.count(unit => unit.length == length)
  }

  claim every _, count in result { count > 0 }
  claim every unit in list { result.has(unit.length) }

  var tally = Map<Length, Int>()
  for unit in list { tally.increment(unit.length) }
  tally
}

spec fn is_whole(piece: Piece) -> Bool {
  piece.marks.size == 0 and piece.right - piece.left >= piece.unit
}

pub spec fn is_tally(count: Count, pieces: [Piece], cutting_list: [SawnUnit]) -> Bool {
  count.whole == pieces.count(piece => piece.unit == count.unit and is_whole(piece))
    and count.cut == cutting_list.count(unit => unit.length == count.unit)
}

// The row that couldn't be laid, counting from 0, and the part of it that was the trouble.
pub data Defeat { row: Size, left: Int, right: Int, reason: Reason }

pub type Reason =
  // No pieces that the pattern allows fit there, so other random numbers won't help.
  | nothing_fits
  // The bond itself puts this joint too close to one in the row below.
  | bond_too_close
  // Pieces fit there, but the search found none that were clear of the joints below.
  | gave_up

Defeat is Shown {
  fn text(self) -> Text {
    why = match @reason {
      :nothing_fits => "no pieces that the pattern allows fit within the limits"
      :bond_too_close => "the bond's own joints are closer than min_stagger"
      :gave_up => "no joints were found that keep min_stagger, within max_backups"
    }

    "couldn't lay row {@row} between x = {@left} and {@right}: {why}"
  }
}
