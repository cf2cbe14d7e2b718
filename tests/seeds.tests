// A caller may keep a seed in place of its layout. Other layouts would suit these jobs just as
// well, so the tests are there to catch a change in how the searches use their random numbers.

import courses { Count, Job, Unit }
import ./helpers/jobs { laminate_floor, lay, rooms_below_corridor, stone_wall }
import ./helpers/reading { lengths }

test "a seed keeps its layout for a mix of one length" {
  expect lay(laminate_floor(4000, 384)).rows.map(lengths)
    == [[884, 1285, 1285, 546], [498, 1285, 1285, 932]]
}

test "a seed keeps its layout for a mix of several lengths" {
  pattern: courses.Pattern =
    :mix([Unit { length: 150 }, Unit { length: 260, weight: 2 }, Unit { length: 395 }])
  expect lay(Job { ..stone_wall(1500, 190), pattern }).rows.map(lengths)
    == [[194, 395, 150, 150, 260, 301], [257, 260, 150, 150, 395, 238]]
}

test "a seed keeps its layout where starting with offcuts leads to a dead end" {
  job = Job {
    ..laminate_floor(3270, 384),
    start_with_offcuts: true,
    kerf: 3,
    min_stagger: 600,
    min_cut: 200,
  }

  expect lay(job).rows.map(lengths) == [[387, 1285, 1285, 313], [1071, 1285, 914]]
}

test "a seed keeps its layout where rooms have to be fitted to a corridor" {
  layout = lay(rooms_below_corridor(12))
  expect layout.counts() == [Count { unit: 1200, whole: 435, cut: 342 }]
  expect [0, 14, 15, 24].map(row => lengths(layout.rows[row])[0]) == [723, 819, 353, 1164]
}
