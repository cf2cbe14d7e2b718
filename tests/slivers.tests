// How far a bond strays for a sliver. It's written from README.md.

import courses { Job, Layout, Row }
import ./jobs { laminate_floor, lay }
import ../src/shapes { rect }

fn third_lap(width: Int) -> Job {
  Job { ..laminate_floor(width, 3840), pattern: courses.running_bond(1285, joint: 0, rows: 3) }
}

test "a sliver of 5 only changes a third lap near its wall, and takes no more planks" {
  job = third_lap(9000)
  layout = lay(job, each(1..=100))
  expect changed_joints(job, layout).all(x => x >= 6430)
  expect layout.counts()[0].total() <= 160
}

test "a third lap of any width only changes near the wall, and gains no piece" {
  set_time_limit(120s)
  for width in 3000..12_000 by 10 {
    job = third_lap(width)
    layout = lay(job)
    expect changed_joints(job, layout).all(x => x >= width - 2570)
    for index, row in layout.rows {
      expect joints_of(row).size <= bond_joints(job, index, 0, width).size
    }
  }
}

test "a sliver beside an opening only changes a third lap near that" {
  set_time_limit(120s)
  job = Job { ..third_lap(18_340), openings: [rect(9000, 0, 9100, 3840)] }
  expect changed_joints(job, lay(job, each(1..=100))).all(x => 6430 <= x <= 11_670)
}

// Returns the joints that the bond has lost, and those that it has gained.
fn changed_joints(job: Job, layout: Layout) -> List<Int> {
  var changed = List<Int>()
  for index, row in layout.rows {
    usual = row.spans.flat_map(span => bond_joints(job, index, span.left, span.right))
    laid = joints_of(row)
    changed.append((usual + laid).filter(x => usual.has(x) != laid.has(x)))
  }

  changed
}

fn joints_of(row: Row) -> List<Int> {
  row.spans.flat_map(span => span.pieces[..span.pieces.size - 1].map(piece => Int(piece.right)))
}

// The outline has to begin at x = 0.
fn bond_joints(job: Job, row: Int, left: Int, right: Int) -> List<Int> {
  :bond(bond) = job.pattern else panic("the job has no bond")
  courses.BondRow { lengths, offset } = bond[row % bond.size]
  period = lengths.sum(length => length + job.joint)
  var joints = List<Int>(), x = offset.floor_mod(period) - period - job.joint
  while x < right {
    for length in lengths {
      x += job.joint + length
      if left < x < right - job.joint { joints.push(x) }
    }
  }

  joints
}
