// How far a bond strays for a sliver. It's written from README.md.

import courses { BondRow, Job, Layout, Point, Rect }
import random { Rng }
import ./helpers/jobs { laminate_floor, lay, unit_lengths }
import ./helpers/patterns { bond_joints, may_lay, pieces_of }
import ./helpers/reading { joints_of }
import ../src/shapes { rect }

fn third_lap(width: Int) -> Job {
  Job { ..laminate_floor(width, 3840), pattern: courses.running_bond(1285, joint: 0, rows: 3) }
}

test "a sliver of 5 only changes a third lap near its wall, and takes no more planks" {
  job = third_lap(9000)
  layout = lay(job, each(1..=100))
  expect changed_joints(job, layout).all(x => x >= 6430)
  expect layout.counts()[0].total() <= 160
}

test "a third lap of any width only changes near the wall, and gains no piece" {
  set_time_limit(120s)
  for width in 3000..12_000 by 10 {
    job = third_lap(width)
    layout = lay(job)
    expect changed_joints(job, layout).all(x => x >= width - 2570)
    for index, row in layout.rows {
      expect joints_of(row).size <= bond_joints(job, index, 0, width).size
    }
  }
}

test "a sliver beside an opening only changes a third lap near that" {
  set_time_limit(120s)
  job = Job { ..third_lap(18_340), openings: [rect(9000, 0, 9100, 3840)] }
  expect changed_joints(job, lay(job, each(1..=100))).all(x => 6430 <= x <= 11_670)
}

// Returns the joints that the bond has lost, and those that it has gained.
fn changed_joints(job: Job, layout: Layout) -> List<Int> {
  var changed = List<Int>()
  for index, row in layout.rows {
    usual = row.spans.flat_map(span => bond_joints(job, index, span.left, span.right))
    laid = joints_of(row)
    changed.append((usual + laid).filter(x => usual.has(x) != laid.has(x)))
  }

  changed
}

test "if moving each row's nearest joint would do, any bond is laid, and only changes nearby" {
  set_time_limit(120s)
  var cured = 0
  for seed in 0..3000 {
    var rng = random.new(seed)
    (job, spans) = random_wall(edit rng)
    walls = walls_with_slivers(job, spans)
    if walls.is_empty() or not can_move_nearest(job, spans, walls) { continue }

    fine = in_hundredths(job)
    changed = changed_joints(fine, lay(fine, seed))
    expect changed.all(x => walls.any(wall => (x - 100 * wall).abs() <= 2 * longest(fine)))
    cured += 1
  }

  expect cured > 1000
}

// Each row has one span. Some walls have a window at one end, and the rows below it go further.
fn random_wall(edit rng: Rng) -> (Job, List<(Int, Int)>) {
  (length, joint, laps) = (rng.between(10, 20), rng.below(2), rng.between(2, 5))
  (lap, shift) = ((length + joint) / laps, rng.below(length))
  lengths: List<courses.Length> = if rng.chance(0.7) {
    [length]
  } else {
    [length, 2 * length + joint]
  }

  direction = if rng.chance(0.5) { 1 } else { -1 }
  width = rng.between(length, 8 * lengths[lengths.size - 1])
  (sill, depth) = (rng.between(1, 20), rng.between(1, width / 2))
  window = if rng.chance(0.5) {
    rect(0, sill, depth, 99)
  } else {
    rect(width - depth, sill, width, 99)
  }

  beside: (Int, Int) = if window.left == 0 { (depth, width) } else { (0, width - depth) }
  job = Job {
    outline: rect(0, 0, width, 12).corners(),
    openings: [window],
    row_height: 1,
    bed_joint: 0,
    joint,
    pattern: :bond(List.filled_by(laps, row => BondRow {
      lengths,
      offset: shift + direction * row * lap,
    })),
    min_stagger: rng.between(lap / 2, lap),
    min_cut: rng.between(2, length / 2),
    reuse: if rng.chance(0.2) { :matched_ends } else { :no_reuse },
  }

  (job, List.filled_by(12, row => if row < sill { (0, width) } else { beside }))
}

// In finer measures, a search is less likely to hit on a layout by luck.
fn in_hundredths(job: Job) -> Job {
  :bond(bond) = job.pattern else panic("the job has no bond")
  Job {
    ..job,
    outline: job.outline.map(corner => Point { ..corner, x: 100 * corner.x }),
    openings: job.openings.map(gap => Rect { ..gap, left: 100 * gap.left, right: 100 * gap.right }),
    pattern: :bond(bond.map(row => BondRow {
      lengths: row.lengths.map(length => 100 * length),
      offset: 100 * row.offset,
    })),
    joint: 100 * job.joint,
    min_stagger: 100 * job.min_stagger,
    min_cut: 100 * job.min_cut,
  }
}

fn longest(job: Job) -> Int { unit_lengths(job).max() else panic("a bond has a unit") }

fn walls_with_slivers(job: Job, spans: [(Int, Int)]) -> List<Int> {
  var walls = List<Int>()
  for row, (left, right) in spans {
    pieces = pieces_of(job, (left, right), bond_joints(job, row, left, right))
    if not may_lay(job, pieces[0], may_cut: true) { walls.push_unique(left) }
    if not may_lay(job, pieces[pieces.size - 1], may_cut: true) { walls.push_unique(right) }
  }

  walls
}

// Tries every place for the joint of each row that's nearest to each of the walls.
fn can_move_nearest(job: Job, spans: [(Int, Int)], walls: [Int]) -> Bool {
  (units, reach) = (unit_lengths(job), longest(job))
  var possible: List<List<Int>> = [[]]
  for row, span in spans {
    usual = bond_joints(job, row, span.0, span.1)
    var ways: List<List<Int>> = [[]]
    for index, joint in usual {
      is_nearest = walls.any(wall => usual.find_min_by(x => (x - wall).abs()) == index)
      ways = ways.flat_map(way => {
        start = way.last().map(x => x + job.joint) else span.0
        List
          .filled_by(reach - job.min_cut + 1, i => start + job.min_cut + i)
          .filter(x => is_nearest or x == joint)
          .filter(x => index == 0 or job.reuse != :matched_ends or units.has(x - start))
          .map(x => way + [x])
      })
    }

    ways.retain(way => may_lay(job, pieces_of(job, span, way)[way.size], may_cut: true))
    possible = ways.filter(way => possible.any(below => {
      way.all(x => below.all(other => (x - other).abs() >= job.min_stagger))
    }))
  }

  not possible.is_empty()
}
