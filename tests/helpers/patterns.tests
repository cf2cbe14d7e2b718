// What a pattern allows, for the tests' slow models. It's written from README.md, and shares no
// code with the package.

import courses { BondRow, Job }
import ./jobs { unit_lengths }

// Whether a piece of this length is a whole unit, or else may be cut from one.
pub fn may_lay(job: Job, length: Int, may_cut: Bool) -> Bool {
  unit_lengths(job).any(unit => length == unit or (may_cut and job.min_cut <= length < unit))
}

// Returns the joints that a bond has in a span, if it doesn't give way.
pub fn bond_joints(job: Job, row: Int, left: Int, right: Int) -> List<Int> {
  :bond(bond) = job.pattern else panic("the job has no bond")
  BondRow { lengths, offset } = bond[row % bond.size]
  origin = job.outline.map(corner => corner.x).min() else panic("the job has no outline")
  period = lengths.sum(length => length + job.joint)
  var joints = List<Int>(), x: Int = origin + offset.floor_mod(period) - period - job.joint
  while x < right {
    for length in lengths {
      x += job.joint + length
      if left < x < right - job.joint { joints.push(x) }
    }
  }

  joints
}

// Returns the lengths of the pieces that these joints leave in a span.
pub fn pieces_of(job: Job, span: (Int, Int), joints: [Int]) -> List<Int> {
  stops = [span.0 - job.joint] + joints + [span.1]
  List.filled_by(joints.size + 1, i => stops[i + 1] - stops[i] - job.joint)
}
