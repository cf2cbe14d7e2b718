// Decides which end of its unit a piece keeps. The sawn end goes against the end of the span, so
// that the unit's own end meets the joint.

// The end of a unit that belongs at a piece's only joint.
pub type End = left | right | neither

// The piece is at this place among the count that its span has.
pub fn end_for(place: Size, count: Size) -> End {
  (is_first, is_last) = (place == 0, place == count - 1)
  if is_first == is_last { :neither } else if is_first { :right } else { :left }
}

// How far from its unit's left end a piece begins, if it has that unit to itself.
pub fn End.offset(self, length: Int, unit: Int) -> Int {
  if self == :right { unit - length } else { 0 }
}
