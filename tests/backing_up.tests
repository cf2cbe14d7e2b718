import courses { Defeat, Job, Unit }
import random
import ./jobs { lay, stone_wall }
import ../src/shapes { rect }

// Two short stones side by side leave nowhere for a joint above them, and a long row is almost sure
// to have such a pair.
fn awkward_wall(width: Int) -> Job {
  Job {
    ..stone_wall(width, 1000),
    pattern: :mix([Unit { length: 150 }, Unit { length: 250 }, Unit { length: 400 }]),
    min_stagger: 100,
  }
}

test "a long row is mended wherever it would block the next" {
  (job, seed) = (awkward_wall(30_000), each(0..5))
  expect lay(Job { ..job, max_backups: 0 }, seed) fails Defeat { row: 1, reason: :gave_up, .. }
  expect lay(job, seed).rows.size == 10
}

test "a wall is laid even if only its longest stone can keep the stagger" {
  expect lay(Job { ..awkward_wall(5000), min_stagger: 200 }, each(0..5)).rows.size == 10
}

test "a stagger of more than half the longest stone is refused, and not relaxed" {
  expect lay(Job { ..awkward_wall(5000), min_stagger: 206 }) fails Defeat {
    row: 1,
    reason: :gave_up,
    ..,
  }
}

test "the row that's named is the one that couldn't be laid, however far the search backed up" {
  // From row 5 up, each row needs a joint within 5 of its middle.
  job = Job { ..awkward_wall(800), openings: [rect(400, 0, 800, 500)], min_cut: 390 }
  expect lay(job) fails Defeat { row: 6, right: 800, reason: :gave_up, .. }
}

test "a defeat names part of the span, even if pieces got to within a joint of its end" {
  job = Job { ..awkward_wall(405), min_cut: 190, pattern: :mix([Unit { length: 400 }]) }
  expect lay(job) fails Defeat { row: 1, left: 400, right: 405, reason: :gave_up }
}

// Every way to fill a span, as lists of joints.
fn all_fillings(job: Job, units: [Int], left: Int, right: Int) -> List<List<Int>> {
  var complete = List<List<Int>>(), partial: List<List<Int>> = [[]]
  while partial.pop() is some(joints) {
    start = if joints.last() is some(joint) { joint + job.joint } else { left }
    for end in start + 1..=right {
      may_cut = (start == left or end == right) and end - start >= job.min_cut
      if not units.any(unit => end - start == unit or (may_cut and end - start < unit)) { continue }
      if end == right { complete.push(copy joints) } else { partial.push(joints + [end]) }
    }
  }

  complete
}

// Tries every layout, and returns the first row that none of them gets past.
fn first_impossible_row(job: Job, units: [Int], spans: [(Int, Int)]) -> Int? {
  var possible: List<List<Int>> = [[]]
  for row, (left, right) in spans {
    possible = all_fillings(job, units, left, right).filter(above => {
      possible.any(below => below.all(a => above.all(b => (a - b).abs() >= job.min_stagger)))
    })

    if possible.is_empty() { return row }
  }

  none
}

// The search may miss a layout, so these walls come from fixed seeds.
test "on small ragged walls, the search agrees with trying every layout" {
  set_time_limit(120s)
  var laid = 0
  for seed in 0..1000 {
    var rng = random.new(seed)
    units = List.filled_by(rng.between(1, 3), _ => rng.between(3, 9))
    spans = List.filled_by(5, _ => (rng.between(0, 4), rng.between(14, 22)))
    var job = Job {
      outline: rect(-1, 0, 23, 5).corners(),
      row_height: 1,
      bed_joint: 0,
      joint: rng.between(0, 1),
      pattern: :mix(units.map(length => Unit { length })),
      min_stagger: rng.between(1, 3),
      min_cut: rng.between(1, 5),
    }

    for row, (left, right) in spans {
      job.openings.extend([rect(-1, row, left, row + 1), rect(right, row, 23, row + 1)])
    }

    if first_impossible_row(job, units, spans) is none {
      expect lay(job, seed).rows.size == 5
      laid += 1
    } else {
      expect lay(job, seed) fails Defeat { .. }
    }
  }

  expect 300 < laid < 900
}
