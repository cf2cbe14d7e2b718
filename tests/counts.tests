import courses { Count, Job }
import ./helpers/jobs { brick_wall, floor, lay }
import ../src/shapes { rect }

test "a cut piece is counted under the shortest unit that it can come from" {
  job = Job { ..brick_wall(552, 140), pattern: courses.flemish_bond(215, 102), min_cut: 46 }
  expect lay(job).counts()
    == [Count { unit: 102, whole: 3, cut: 2 }, Count { unit: 215, whole: 3, cut: 0 }]
  expect lay(job).counts().map(count => count.total()) == [5, 3]
}

test "a ripped plank counts as cut" {
  expect lay(floor(1200, 300)).counts() == [Count { unit: 1200, whole: 1, cut: 1 }]
}

test "a surface that's all opening needs nothing" {
  expect lay(Job { ..floor(1200, 300), openings: [rect(0, 0, 1200, 300)] }).counts().is_empty()
}

test "README.md's example orders the bricks that it shows" {
  job = Job {
    ..brick_wall(3000, 2090),
    openings: [rect(920, 700, 2100, 1640)],
    pattern: courses.flemish_bond(215, 102),
    min_stagger: 40,
  }

  expect lay(job).counts().map(count => "{count.unit} mm: {count.whole} whole, {count.cut} cut")
    == ["102 mm: 172 whole, 30 cut", "215 mm: 180 whole, 50 cut"]
}
