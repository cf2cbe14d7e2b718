// Jobs that make no sense. outlines.tests has more on loops and holes.

import courses { BondRow, Invalid, Job, Unit }
import random
import ./helpers/jobs { brick_wall, floor, lay, message_of }
import ../src/shapes { points, rect }

test "a job that makes no sense is refused" {
  job = floor(5000, 3000)
  expect lay(Job { ..job, outline: [] }) fails Invalid.flat_outline
  expect lay(Job {
    ..job,
    outline: points([(0, 0), (0, 0), (2, 2), (5, 5)]),
  }) fails Invalid.flat_outline

  expect lay(Job {
    ..job,
    outline: points([(0, 0), (9, 0), (0, 9), (9, 9)]),
  }) fails Invalid.crossed_outline

  expect lay(Job {
    ..job,
    openings: [rect(0, 0, 9, 9), rect(900, 0, 600, 9)],
  }) fails Invalid.empty_opening(1)

  expect lay(Job { ..job, pattern: :mix([]) }) fails Invalid.no_units
  expect lay(Job { ..job, pattern: :mix([Unit { length: 9, weight: 0 }]) }) fails Invalid.no_units
}

test "a bond needs units in every row" {
  job = brick_wall(665, 140)
  expect lay(Job { ..job, pattern: :bond([]) }) fails Invalid.no_units
  pattern: courses.Pattern = :bond([BondRow { lengths: [215] }, BondRow { lengths: [] }])
  expect lay(Job { ..job, pattern }) fails Invalid.empty_bond_row(1)
}

test "a job with several mistakes is refused for the first, by both calls" {
  var job = Job {
    ..brick_wall(1, 1),
    outline: points([(0, 0), (665, 0), (0, 140), (665, 140)]),
    openings: [rect(300, 0, 300, 65)],
    pattern: :bond([BondRow { lengths: [] }]),
    first_row_rip: 65,
  }

  check_refusal(job, "the outline crosses itself, or goes round more than once")
  job.outline = rect(0, 0, 665, 140).corners()
  check_refusal(job, "opening 0 needs left < right and bottom < top")
  job.openings = []
  check_refusal(job, "row 0 of the bond has no units")
  job.pattern = courses.running_bond(215, joint: 10, rows: 0)
  check_refusal(job, "the pattern has no units to lay")
  job.pattern = courses.running_bond(215, joint: 10)
  check_refusal(job, "first_row_rip has to be less than row_height")
}

fn check_refusal(job: Job, message: Str) {
  var rng = random.new(1)
  expect message_of(() => { _ = lay(job) }) == message
  expect message_of(() => { _ = courses.lay_finding_rip(job, edit rng) }) == message
}
