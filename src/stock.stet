// Which pieces can be had from the units that a job uses.

import ./measures { Coordinate, Distance, Length }
import ./positions { Positions, Range }

pub data Stock {
  // These go from the shortest to the longest.
  lengths: List<Length>,
  joint: Distance,
  min_cut: Length,
  // If it has, a piece between two joints can't be shortened.
  has_matched_ends: Bool = false,
}

// Whether a piece of this length is a whole unit, or can be cut from one.
pub spec fn Stock.supplies(self, length: Int) -> Bool {
  any unit in @lengths { length == unit or @min_cut <= length < unit }
}

// Whether it has the pieces that follow a joint at from, and have these right ends.
pub spec fn Stock.supplies_all(self, from: Int, ends: [Int]) -> Bool {
  every i in 0..ends.size {
    @supplies(ends[i] - (if i == 0 { from } else { ends[i - 1] }) - @joint)
  }
}

// Whether it has every piece that these joints leave between the joints at from and to.
pub spec fn Stock.fills(self, from: Int, joints: [Coordinate], to: Int) -> Bool {
  every i in 0..=joints.size {
    left: Int = if i == 0 { from } else { joints[i - 1] }
    right: Int = if i == joints.size { to } else { joints[i] }
    @supplies(right - left - @joint)
  }
}

// Whether a piece of this length has every end that it needs between two joints.
pub spec fn Stock.suits_middle(self, length: Int) -> Bool {
  not @has_matched_ends or any unit in @lengths { length == unit }
}

// The same, for the piece between two joints of the span whose imaginary joints are from and to.
pub spec fn Stock.suits(self, from: Int, left: Int, right: Int, to: Int) -> Bool {
  left == from or right == to or @suits_middle(right - left - @joint)
}

// Whether that holds of every piece that these joints leave, up to the one at end.
pub spec fn Stock.suits_all(self, from: Int, joints: [Coordinate], end: Int, to: Int) -> Bool {
  every i, left in joints {
    right: Int = if i + 1 == joints.size { end } else { joints[i + 1] }
    @suits(from, left, right, to)
  }
}

pub proof fn joints_rise(stock: Stock, from: Int, joints: [Coordinate], to: Int) {
  require stock.fills(from, joints, to)
  claim from + stock.joint < to
  claim every joint in joints { from + stock.joint < joint and joint + stock.joint < to }

  if joints.last() is some(last) { joints_rise(stock, from, joints[..joints.size - 1], last) }
}

pub fn Stock.longest(self) -> Length { @lengths.last() else panic("a valid job has a unit") }

pub fn Stock.unmatched(self) -> Stock { Stock { ..self, has_matched_ends: false } }

// A step is the distance from one joint to the next, which is a piece and a joint.
pub fn Stock.whole_steps(self) -> Positions {
  claim every step: Int {
    if result.holds(step) { @supplies(step - @joint) and @suits_middle(step - @joint) }
  }

  Positions.of(@lengths.map(length => Range { first: length, last: length })).shifted(@joint)
}

// The minimum only limits cutting, so a unit that's shorter than it can still be laid whole.
pub fn Stock.whole_or_cut_steps(self) -> Positions {
  claim every step: Int {
    if result.holds(step) { @supplies(step - @joint) }
  }

  pieces = @lengths.map(length => Range { first: min(@min_cut, length), last: length })
  Positions.of(pieces).shifted(@joint)
}

// Returns the shortest unit that's long enough for a piece. The piece begins with that one, but
// reuse may then take it from a longer unit that's already opened.
pub fn Stock.unit_for(self, length: Int) -> Length? {
  claim (result is none) == every unit in @lengths { unit < length }
  claim if result is some(chosen) {
    @lengths.has(chosen)
      and chosen >= length
      and every unit in @lengths { unit < length or chosen <= unit }
  }

  var best: Length? = none
  for unit in @lengths {
    if unit >= length and unit <= (best else unit) { best = unit }
  }

  best
}
