// Jobs that make no sense. outlines.tests has more on loops and holes.

import courses { BondRow, Invalid, Job, Unit }
import ./jobs { brick_wall, floor, lay }
import ../src/shapes { points, rect }

test "a job that makes no sense is refused" {
  job = floor(5000, 3000)
  expect lay(Job { ..job, outline: [] }) fails Invalid.flat_outline
  expect lay(Job {
    ..job,
    outline: points([(0, 0), (0, 0), (2, 2), (5, 5)]),
  }) fails Invalid.flat_outline

  expect lay(Job {
    ..job,
    outline: points([(0, 0), (9, 0), (0, 9), (9, 9)]),
  }) fails Invalid.crossed_outline

  expect lay(Job {
    ..job,
    openings: [rect(0, 0, 9, 9), rect(900, 0, 600, 9)],
  }) fails Invalid.empty_opening(1)

  expect lay(Job { ..job, pattern: :mix([]) }) fails Invalid.no_units
  expect lay(Job { ..job, pattern: :mix([Unit { length: 9, weight: 0 }]) }) fails Invalid.no_units
}

test "a bond needs units in every row" {
  job = brick_wall(665, 140)
  expect lay(Job { ..job, pattern: :bond([]) }) fails Invalid.no_units
  pattern: courses.Pattern = :bond([BondRow { lengths: [215] }, BondRow { lengths: [] }])
  expect lay(Job { ..job, pattern }) fails Invalid.empty_bond_row(1)
}
