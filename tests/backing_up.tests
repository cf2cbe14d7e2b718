import courses { Defeat, Job, Unit }
import ./helpers/jobs { awkward_wall, lay }
import ../src/shapes { rect }

test "a long row is mended wherever it would block the next" {
  (job, seed) = (awkward_wall(30_000), each(0..5))
  expect lay(Job { ..job, max_backups: 0 }, seed) fails Defeat { row: 1, reason: :gave_up, .. }
  expect lay(job, seed).rows.size == 10
}

test "a wall is laid even if only its longest stone can keep the stagger" {
  expect lay(Job { ..awkward_wall(5000), min_stagger: 200 }, each(0..5)).rows.size == 10
}

test "a stagger of more than half the longest stone is refused, and not relaxed" {
  expect lay(Job { ..awkward_wall(5000), min_stagger: 206 }) fails Defeat {
    row: 1,
    reason: :gave_up,
    ..,
  }
}

test "the row that's named is the one that couldn't be laid, however far the search backed up" {
  // From row 5 up, each row needs a joint within 5 of its middle.
  job = Job { ..awkward_wall(800), openings: [rect(400, 0, 800, 500)], min_cut: 390 }
  expect lay(job) fails Defeat { row: 6, right: 800, reason: :gave_up, .. }
}

test "a defeat names part of the span, even if pieces got to within a joint of its end" {
  job = Job { ..awkward_wall(405), min_cut: 190, pattern: :mix([Unit { length: 400 }]) }
  expect lay(job) fails Defeat { row: 1, left: 400, right: 405, reason: :gave_up }
}
