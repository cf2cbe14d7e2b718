// The joints of a span, while they're being decided.

import ./layout { Defeat, Reason }
import ./stretch { Stretch }

// A stretch, and the joints that were last chosen for it.
pub data Run { stretch: Stretch, joints: List<Int> = [] }

pub data Draft { runs: List<Run> }

pub fn Draft.joints(self) -> List<Int> { @runs.flat_map(run => run.joints) }

pub fn Run.defeat(self, row: Size, joint: Int, reason: Reason) -> Defeat {
  Defeat { row, left: @stretch.from + joint, right: @stretch.to, reason }
}
