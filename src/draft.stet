// The joints of a span, while they're being decided.

import ./measures { Coordinate }
import ./stretch { Stretch }

// The pattern has settled the fixed joints, and has left the runs to the search.
pub data Draft { fixed: List<Coordinate> = [], runs: List<Run> = [] }

pub data Run {
  stretch: Stretch,
  // Where a bond would have put its joints.
  preferred: List<Int> = [],
  // The right ends of the pieces that were last chosen.
  ends: List<Int> = [],
}

pub fn Draft.joints(self) -> List<Coordinate> {
  var joints = copy @fixed
  for run in @runs {
    for end in run.ends {
      if end < run.stretch.to { joints.push(end) }
    }
  }

  joints.sort()
  joints
}
