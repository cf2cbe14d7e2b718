import courses { Defeat, Job, Unit }
import ./helpers/jobs { floor, laminate_floor, lay, stone_wall }
import ./helpers/reading { lengths }
import ../src/shapes { rect }

test "only the planks at the ends of a row are cut" {
  for row in lay(floor(5000, 3000), each(0..5)).rows {
    planks = lengths(row)
    expect planks.sum() == 5000
    expect planks[1..planks.size - 1].all(length => length == 1200)
  }
}

test "a span that one unit covers has no joint" {
  expect lay(floor(900, 400)).rows.map(lengths) == [[900], [900]]
}

test "the same seed gives the same layout, and another seed another" {
  job = stone_wall(3000, 1000)
  expect lay(job, 7) == lay(job, 7) and lay(job, 7) != lay(job, 8)
}

test "units are chosen by their weights" {
  pattern: courses.Pattern =
    :mix([Unit { length: 200, weight: 3 }, Unit { length: 300 }, Unit { length: 250, weight: 0 }])
  layout = lay(Job { ..stone_wall(50_000, 2000), pattern, min_stagger: 0 })
  laid = layout.pieces()
  expect 72 <= 100 * laid.count(piece => piece.unit == 200) / laid.size <= 78
  expect not laid.any(piece => piece.unit == 250)
}

fn short_and_long(short_weight: u32) -> Job {
  Job {
    ..laminate_floor(4000, 3840),
    pattern: :mix([Unit { length: 600, weight: short_weight }, Unit { length: 1800 }]),
    min_stagger: 0,
    min_cut: 150,
  }
}

test "a long plank begins rows as often as its weight says" {
  (short_weight, least, most) = each((99, 5, 40), (1, 900, 1100))
  rows = List.filled_by(100, i => lay(short_and_long(u32(short_weight)), i + 1).rows).join([])
  expect least <= rows.count(row => lengths(row)[0] > 600) <= most
}

test "a scarce plank still covers a span, and starts row 0 if rows start with offcuts" (seed: u32) {
  job = short_and_long(99)
  expect lengths(lay(Job { ..job, start_with_offcuts: true }, seed).rows[0])[0] == 1800
  expect lay(Job { ..job, outline: rect(0, 0, 1000, 192).corners() }, seed).rows.map(lengths)
    == [[1000]]
}

test "a scarce plank begins a row if the row above couldn't be laid otherwise" {
  job = Job {
    ..short_and_long(u32.max_value()),
    outline: rect(0, 0, 3600, 384).corners(),
    openings: [rect(0, 0, 1500, 192)],
    min_stagger: 1200,
    min_cut: 500,
  }

  expect lengths(lay(job, each(0..10)).rows[0])[0] > 600
}

test "a pier that's narrower than the minimum cut defeats its first row" {
  job = Job { ..stone_wall(3000, 1000), openings: [rect(79, 300, 900, 800)] }
  expect lay(job) fails Defeat { row: 3, left: 0, right: 79, reason: :nothing_fits }
  expect lengths(lay(Job { ..job, openings: [rect(80, 300, 900, 800)] }).rows[3])[0] == 80
}

test "a piece may be whole, or cut down as far as the minimum" {
  expect lay(floor(250, 200)).rows.map(lengths) == [[250]]
  expect lay(floor(249, 200)) fails Defeat { reason: :nothing_fits, .. }
  expect lay(Job { ..floor(1200, 200), min_cut: 1300 }).rows.map(lengths) == [[1200]]
  expect lay(Job { ..floor(1201, 200), min_cut: 601 }) fails Defeat { reason: :nothing_fits, .. }
}

test "a joint that has only one place to go defeats the second row" {
  job = Job { ..floor(2400, 600), min_cut: 1200 }
  expect lay(job) fails Defeat { row: 1, left: 0, right: 2400, reason: :gave_up }
}
