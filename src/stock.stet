// Which pieces can be had from the units that a job uses.

import ./measures { Distance, Length }
import ./positions { Positions, Range }

pub data Stock { lengths: List<Length>, joint: Distance, min_cut: Length }

// A step is the distance from one joint to the next, which is a piece and a joint.
pub fn Stock.whole_steps(self) -> Positions {
  Positions.of(@lengths.map(length => Range { first: length, last: length })).shifted(@joint)
}

// The minimum only limits cutting, so a unit that's shorter than it can still be laid whole.
pub fn Stock.whole_or_cut_steps(self) -> Positions {
  pieces = @lengths.map(length => Range { first: min(@min_cut, length), last: length })
  Positions.of(pieces).shifted(@joint)
}

// A piece comes from the shortest unit that's long enough.
pub fn Stock.unit_for(self, length: Int) -> Length? {
  claim (result is none) == every unit in @lengths { unit < length }
  claim if result is some(chosen) {
    @lengths.has(chosen)
      and chosen >= length
      and every unit in @lengths { unit < length or chosen <= unit }
  }

  var best: Length? = none
  for unit in @lengths {
    if unit >= length and unit <= (best else unit) { best = unit }
  }

  best
}
