// Compares lay with trying every layout of a small wall. It's written from README.md and NOTES.md.
// The search may miss a layout, so the walls come from fixed seeds.

import courses { BondRow, Defeat, Job, Pattern, Reason, Unit }
import random { Rng }
import ./helpers/jobs { defeat_of, lay, unit_lengths }
import ./helpers/patterns { bond_joints, may_lay, pieces_of }
import ./helpers/reading { joints_of, lengths }
import ../src/shapes { rect }

test "on small ragged walls, the search agrees with trying every layout" {
  set_time_limit(120s)
  outcomes = List.filled_by(1000, seed => {
    var rng = random.new(seed)
    units = List.filled_by(rng.between(1, 3), _ => Unit { length: rng.between(3, 9) })
    spans = List.filled_by(5, _ => (rng.between(0, 4), rng.between(14, 22)))
    compare(ragged_wall(spans, :mix(units), (1, 5), edit rng), spans, seed)
  })

  expect 300 < outcomes.count(reason => reason is none) < 900
  expect outcomes.count(reason => reason == :nothing_fits) > 20
  expect outcomes.count(reason => reason == :gave_up) > 20
}

test "on small ragged walls, a bond agrees with trying every layout" {
  set_time_limit(120s)
  outcomes = List.filled_by(1000, seed => {
    var rng = random.new(seed)
    (wall, spans) = bonded_wall(edit rng)
    var job = wall

    // This wall has so few layouts that the default number of backups misses them.
    if seed == 67 {
      expect lay(job, seed) fails Defeat { row: 2, reason: :gave_up, .. }
      job.max_backups = 30_000
    }

    compare(job, spans, seed)
  })

  expect 200 < outcomes.count(reason => reason is none) < 900
  for expected in Reason.all { expect outcomes.count(reason => reason == expected) > 20 }
}

test "on small ragged walls, a bond with matched ends agrees with trying every layout" {
  set_time_limit(120s)
  var changed = 0
  outcomes = List.filled_by(1000, seed => {
    var rng = random.new(seed)
    (wall, spans) = bonded_wall(edit rng)
    job = Job { ..wall, reuse: :matched_ends }
    outcome = compare(job, spans, seed)
    if outcome is none {
      changed += Int(lay(job, seed).rows.map(lengths) != lay(wall, seed).rows.map(lengths))
    }

    outcome
  })

  expect changed > 20
  for expected in Reason.all { expect outcomes.count(reason => reason == expected) > 20 }
}

test "on small ragged walls, rows only give up their offcuts for a limit or a dead end" {
  set_time_limit(120s)
  var followed = 0, dead_ends = 0
  for seed in 0..2000 {
    var rng = random.new(seed)
    units = List.filled_by(rng.between(1, 3), _ => Unit { length: rng.between(3, 9) })
    spans = List.filled_by(5, _ => (rng.between(0, 4), rng.between(10, 22)))
    wall = ragged_wall(spans, :mix(units), (1, 5), edit rng)
    job = Job { ..wall, kerf: rng.below(3), start_with_offcuts: true }
    if compare(job, spans, seed) is not none { continue }

    fillings = spans.map(span => all_fillings(job, span, span, []))
    var possible: List<List<Int>> = [[]], below = List<Int>(), gave_way = false
    for row, joints in lay(job, seed).rows.map(joints_of) {
      onward = possible.flat_map(other => well_started(job, spans, row, other, fillings[row]))
      possible = Set.of(onward).keys()

      best = well_started(job, spans, row, below, fillings[row])
      if not best.has(joints) {
        gave_way = true
        expect first_impossible_row(job, [best] + fillings[row + 1..]) is not none
      }

      below = joints
    }

    expect gave_way == possible.is_empty()
    if gave_way { dead_ends += 1 } else { followed += 1 }
  }

  expect followed > 1000 and dead_ends > 50
}

// Returns the ways to lay a row that are clear of the joints below, and have the best start.
fn well_started(
  job: Job,
  spans: [(Int, Int)],
  row: Int,
  below: [Int],
  ways: [List<Int>],
) -> List<List<Int>> {
  ((left, right), units) = (spans[row], unit_lengths(job).sorted())
  var wanted: List<Int> = [right - left]
  if row > 0 {
    (start, end) = spans[row - 1]
    last = end - (below.last().map(joint => joint + job.joint) else start)
    unit = units.first_where(length => length >= last) else panic("a piece is too long")
    wanted.push(unit - last - job.kerf)
  }

  wanted.push(units[units.size - 1])
  clear = ways.filter(joints => clash(job, below, joints) is none)
  for length in wanted {
    started = clear.filter(joints => (joints.first() else right) - left == length)
    if not started.is_empty() { return started }
  }

  clear
}

fn bonded_wall(edit rng: Rng) -> (Job, List<(Int, Int)>) {
  (longest, width) = (rng.between(5, 8), rng.between(10, 48))
  lengths: List<courses.Length> = [longest, longest - 2 * rng.below(2)]
  bond = List.filled_by(rng.between(2, 3), row => BondRow {
    lengths,
    offset: row * rng.between(2, 3) - 3,
  })

  spans = List.filled_by(4, _ => (rng.between(0, 4), width + rng.below(4)))
  (ragged_wall(spans, :bond(bond), (longest - 2, longest), edit rng), spans)
}

const wall_left = -1
const wall_right = 60

// Each row has one span. The minimum cut is drawn from the given range.
fn ragged_wall(spans: [(Int, Int)], pattern: Pattern, min_cuts: (Int, Int), edit rng: Rng) -> Job {
  var job = Job {
    outline: rect(wall_left, 0, wall_right, spans.size).corners(),
    row_height: 1,
    bed_joint: 0,
    joint: rng.between(0, 1),
    pattern,
    min_stagger: rng.between(1, 3),
    min_cut: rng.between(min_cuts.0, min_cuts.1),
  }

  for row, (left, right) in spans {
    job.openings.extend([
      rect(wall_left, row, left, row + 1),
      rect(right, row, wall_right, row + 1),
    ])
  }

  job
}

// Returns why the wall can't be laid, or none if it can.
fn compare(job: Job, spans: [(Int, Int)], seed: Int) -> Reason? {
  found = defeat_of(() => { _ = lay(job, seed) })
  if first_clash(job, spans) is some((row, joint)) {
    expect found == Defeat { row, left: joint, right: joint + job.joint, reason: :bond_too_close }
    return :bond_too_close
  }

  kept = List.filled_by(spans.size, row => kept_joints(job, row, spans[row], free_at_ends: 3))
  fillings = List.filled_by(spans.size, row => {
    all_fillings(job, spans[row], spans[row], kept[row])
      .filter(joints => is_clear_of(job, kept, row, joints))
  })

  if fillings.find_where(ways => ways.is_empty()) is some(row) {
    defeat = found else panic("the wall from seed {seed} was laid, though it has no layout")
    expect defeat.row == row and defeat.reason == :nothing_fits and is_within(defeat, spans[row])
    ways_there = all_fillings(job, spans[row], (defeat.left, defeat.right), [])
    expect not ways_there.any(joints => is_clear_of(job, kept, row, joints))
    return :nothing_fits
  }

  if first_impossible_row(job, fillings) is some(row) {
    defeat = found else panic("the wall from seed {seed} was laid, though it has no layout")
    expect defeat.row == row and defeat.reason == :gave_up and is_within(defeat, spans[row])
    return :gave_up
  }

  layout = lay(job, seed)
  expect layout.rows.size == spans.size
  joints = layout.rows.map(joints_of)
  for row in 0..spans.size {
    expect fillings[row].has(joints[row])
    expect row == 0 or clash(job, joints[row - 1], joints[row]) is none
  }

  none
}

fn is_within(defeat: Defeat, span: (Int, Int)) -> Bool {
  span.0 <= defeat.left < defeat.right <= span.1
}

fn clash(job: Job, below: [Int], above: [Int]) -> Int? {
  above.first_where(b => below.any(a => (a - b).abs() < job.min_stagger))
}

// Says whether a row's joints are clear of those that the pattern keeps above and below it.
fn is_clear_of(job: Job, kept: [List<Int>], row: Int, joints: [Int]) -> Bool {
  not [row - 1, row + 1].any(
    other => kept.get(other) is some(fixed) and clash(job, fixed, joints) is not none
  )
}

// Returns the first row, and the joint in it, at which a bond is too close to itself.
fn first_clash(job: Job, spans: [(Int, Int)]) -> (Int, Int)? {
  kept = List.filled_by(spans.size, row => kept_joints(job, row, spans[row], free_at_ends: 0))
  for row in 1..spans.size {
    if clash(job, kept[row - 1], kept[row]) is some(joint) { return (row, joint) }
  }

  none
}

// Returns the joints that the pattern doesn't allow to change.
fn kept_joints(job: Job, row: Int, span: (Int, Int), free_at_ends: Int) -> List<Int> {
  if job.pattern is :mix(_) { return [] }

  joints = bond_joints(job, row, span.0, span.1)
  pieces = pieces_of(job, span, joints)
  var kept = List<Int>()
  for i in 1 + free_at_ends..pieces.size - free_at_ends {
    nearby = pieces[max(i - 2, 0)..min(i + 2, pieces.size)]
    if nearby.all(length => may_lay(job, length, may_cut: true)) { kept.push(joints[i - 1]) }
  }

  kept
}

// Every way to fill part of a span that has all the kept joints, as lists of joints.
fn all_fillings(job: Job, span: (Int, Int), part: (Int, Int), kept: [Int]) -> List<List<Int>> {
  (left, right) = part
  var complete = List<List<Int>>(), partial: List<List<Int>> = [[]]
  while partial.pop() is some(joints) {
    start = if joints.last() is some(joint) { joint + job.joint } else { left }
    for end in start + 1..=(kept.first_where(x => x > start - job.joint) else right) {
      may_cut =
        start == span.0 or end == span.1 or (job.pattern is :bond(_) and job.reuse != :matched_ends)
      if not may_lay(job, end - start, may_cut) { continue }
      if end == right { complete.push(copy joints) } else { partial.push(joints + [end]) }
    }
  }

  complete
}

// Tries every layout, and returns the first row that none of them gets past.
fn first_impossible_row(job: Job, fillings: [List<List<Int>>]) -> Int? {
  var possible: List<List<Int>> = [[]]
  for row, ways in fillings {
    possible = ways.filter(above => possible.any(below => clash(job, below, above) is none))
    if possible.is_empty() { return row }
  }

  none
}
