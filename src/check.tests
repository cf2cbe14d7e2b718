import ./layout { Piece, Span }

// A row of pieces from units of 10, with no gaps between them.
fn row_of(stops: [Int]) -> Row {
  pieces = List.filled_by(stops.size - 1, i => Piece {
    left: stops[i],
    right: stops[i + 1],
    unit: 10,
    faces: [],
    marks: [],
  })

  Row { bottom: 0, top: 1, spans: [Span { left: stops[0], right: stops[stops.size - 1], pieces }] }
}

test "joints may be exactly the required distance apart, and the ends of a span aren't joints" {
  rows = [row_of([0, 10, 20]), row_of([0, 7, 17, 20])]
  expect joints_are_staggered(rows, 3) and not joints_are_staggered(rows, 4)
}
