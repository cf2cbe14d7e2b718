import courses { BondRow, Count, Defeat, Job }
import ./helpers/jobs { brick_wall, lay, message_of }
import ./helpers/reading { lengths }
import ../src/shapes { points, rect }

test "a running bond that fits is laid exactly, wherever the wall stands" {
  left = each(0, -1234, 77)
  job = Job { ..brick_wall(1, 1), outline: rect(left, 0, left + 665, 215).corners() }
  expect lay(job).rows.map(lengths) == [[215, 215, 215], [102, 215, 215, 103], [215, 215, 215]]
}

test "a third lap repeats after three rows" {
  job = Job { ..brick_wall(665, 290), pattern: courses.running_bond(215, joint: 10, rows: 3) }
  expect lay(job).rows.map(row => lengths(row)[0]) == [215, 65, 140, 215]
}

test "a Flemish bond starts with a closer, or a three-quarter brick if that's too short" {
  job = Job { ..brick_wall(552, 140), pattern: courses.flemish_bond(215, 102), min_cut: 46 }
  expect lay(job).rows.map(lengths) == [[215, 102, 215], [46, 102, 215, 102, 47]]
  expect lengths(lay(Job { ..job, min_cut: 50 }).rows[1]) == [158, 215, 159]
}

test "a sliver takes what it lacks from the brick beside it" {
  expect lay(brick_wall(695, 140)).rows.map(lengths) == [[215, 215, 185, 50], [102, 215, 215, 133]]
}

test "a wall that ends inside a joint of the bond doesn't get a stretched brick" {
  expect lay(brick_wall(670, 65)).rows.map(lengths) == [[215, 215, 160, 50]]
  expect lay(brick_wall(220, 65)).rows.map(lengths) == [[160, 50]]
}

test "the bond carries on across a door" {
  job = Job { ..brick_wall(1565, 65), openings: [rect(300, 0, 1000, 65)] }
  expect lay(job).rows.map(lengths) == [[215, 75, 115, 215, 215]]
}

test "the usual bonds can be laid to any width, and only change near its ends" {
  pattern = each(
    courses.running_bond(214, 10),
    courses.flemish_bond(214, 102),
    courses.english_bond(214, 102),
  )
  for width in 1500..1850 {
    for row in lay(Job { ..brick_wall(width, 440), pattern, min_stagger: 40 }).rows {
      bricks = lengths(row)
      expect bricks[1..bricks.size - 3].all(length => length is 214 | 102)
    }
  }
}

fn stacked_wall() -> Job {
  Job { ..brick_wall(665, 140), pattern: courses.running_bond(215, joint: 10, rows: 1) }
}

test "a stack bond is only laid if no stagger is asked for" {
  job = stacked_wall()
  expect lay(job) fails Defeat { row: 1, left: 215, right: 225, reason: :bond_too_close }
  expect lay(Job { ..job, min_stagger: 0 }).rows.map(lengths) == [[215, 215, 215], [215, 215, 215]]
}

test "a bond's clash is named before a lower row that nothing fits" {
  job = Job { ..stacked_wall(), openings: [rect(30, 0, 100, 65)] }
  expect message_of(() => { _ = lay(job) })
    == "couldn't lay row 1 between x = 215 and 225: "
      + "the bond's own joints are closer than min_stagger"
  expect message_of(() => { _ = lay(Job { ..job, min_stagger: 0 }) })
    == "couldn't lay row 0 between x = 0 and 30: "
      + "no pieces that the pattern allows fit within the limits"
}

test "joints are kept apart across an opening" {
  job = Job { ..stacked_wall(), openings: [rect(0, 60, 665, 80)] }
  expect lay(job) fails Defeat { row: 1, left: 215, right: 225, reason: :bond_too_close }
}

test "no joint is kept apart from a weep hole that's as high as its row" {
  weep_holes = [rect(215, 75, 225, 140), rect(440, 75, 450, 140)]
  layout = lay(Job { ..stacked_wall(), openings: weep_holes })
  expect layout.counts() == [Count { unit: 215, whole: 6, cut: 0 }]
  expect layout.rows[1].spans.size == 3
}

test "a unit that's shorter than the minimum cut may be ripped at its full length" {
  three = lay(ripped_flemish_row(552))
  expect three.rows.map(lengths) == [[215, 102, 215]]
  expect three.counts()
    == [Count { unit: 102, whole: 0, cut: 1 }, Count { unit: 215, whole: 0, cut: 2 }]
  expect lay(ripped_flemish_row(102)).counts() == [Count { unit: 102, whole: 0, cut: 1 }]
  expect lay(ripped_flemish_row(101)) fails Defeat { row: 0, reason: :nothing_fits, .. }
}

fn ripped_flemish_row(width: Int) -> Job {
  Job { ..brick_wall(width, 55), pattern: courses.flemish_bond(215, 102), min_cut: 150 }
}

test "a bond whose rows drift is laid for as far as it keeps the stagger" {
  pattern = courses.english_bond(215, 102)
  expect lay(Job { ..brick_wall(1565, 140), pattern, min_stagger: 40 }).rows.size == 2
  expect lay(Job { ..brick_wall(8990, 140), pattern, min_stagger: 40 }) fails Defeat {
    reason: :bond_too_close,
    ..,
  }
}

test "a sliver that can't be shared out within the stagger defeats the job" {
  job = Job { ..brick_wall(1145, 140), min_stagger: 110, min_cut: 100 }
  expect lay(job) fails Defeat { row: 1, right: 1145, reason: :gave_up, .. }
}

test "a span that's too long for one brick and too short for two defeats its row" {
  job = Job { ..brick_wall(220, 140), min_cut: 110 }
  expect lay(job) fails Defeat { row: 0, left: 0, right: 220, reason: :nothing_fits }
}

test "a bond cuts no sliver off a fork, even if its joints are wider than two units" {
  // The bond's joint at 450 would leave a scrap of 10 above the slot.
  job = Job {
    ..brick_wall(780, 65),
    openings: [rect(300, 30, 440, 65), rect(300, 30, 600, 40)],
    pattern: :bond([BondRow { lengths: [100] }]),
    joint: 250,
  }

  expect lay(job).rows.map(lengths) == [[100, 90, 90]]
}

test "a gable is laid with nothing shorter than a half brick" {
  for peak in 1200..1700 by 25 {
    outline = points([(0, 0), (4122, 0), (2261, peak), (1861, peak)])
    expect not lay(Job { ..brick_wall(1, 1), outline, min_stagger: 56, min_cut: 100 }).rows
      .is_empty()
  }
}
