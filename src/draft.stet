// The joints of a span, while they're being decided.

import ./stretch { Stretch }

// A stretch, and the right ends of the pieces that were last chosen for it.
pub data Run { stretch: Stretch, ends: List<Int> = [] }

pub data Draft { runs: List<Run> }

pub fn Draft.joints(self) -> List<Int> {
  @runs.flat_map(run => run.ends.filter(end => end < run.stretch.to))
}
