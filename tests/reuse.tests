import courses { Count, Defeat, Job, Reuse, Unit }
import random
import ./helpers/jobs { bonded_floor, brick_wall, either_reuse, floor, laminate_floor, lay }
import ./helpers/reading { entries, joints_of, lengths }
import ../src/shapes { rect }

test "without reuse, each cut piece has a unit of its own" {
  layout = lay(brick_wall(890, 140))
  expect layout.counts() == [Count { unit: 215, whole: 7, cut: 2 }]
  expect entries(layout) == ["215: 1.0.0 at 113", "215: 1.0.4 at 0"]
  expect layout.cutting_list.map(unit => layout.piece(unit.cuts[0].piece).length()) == [102, 103]
}

test "a piece of full length is listed only if it's sawn" {
  expect entries(lay(floor(1200, 300))) == ["1200: 1.0.0 at 0"]
}

test "a surface that's all opening has nothing to saw" {
  expect lay(Job { ..floor(1200, 300), openings: [rect(0, 0, 1200, 300)] }).cutting_list.is_empty()
}

test "two halves come from one brick only if there's room for the kerf" {
  job = Job { ..brick_wall(890, 140), reuse: either_reuse(), kerf: 10 }
  expect lay(job).counts() == [Count { unit: 215, whole: 7, cut: 1 }]
  expect entries(lay(job)) == ["215: 1.0.4 at 0, 1.0.0 at 113"]
  expect lay(Job { ..job, kerf: 11 }).counts() == [Count { unit: 215, whole: 7, cut: 2 }]
}

test "a piece from the middle of a unit is marked at both ends" {
  layout = lay(Job { ..bonded_floor(2970, 576), reuse: :any_end })
  expect layout.counts() == [Count { unit: 1285, whole: 6, cut: 1 }]
  expect entries(layout) == ["1285: 0.0.2 at 0, 2.0.2 at 403, 1.0.0 at 885"]
  middle = layout.piece(layout.cutting_list[0].cuts[1].piece)
  expect middle.marks.map(mark => Int(mark.from.x)).sorted() == [2570, 2970]
}

test "with matched ends, two pieces that need the same end can't share a unit" {
  layout = lay(Job { ..bonded_floor(2970, 576), reuse: :matched_ends })
  expect layout.counts() == [Count { unit: 1285, whole: 6, cut: 2 }]
  expect entries(layout) == ["1285: 0.0.2 at 0, 1.0.0 at 885", "1285: 2.0.2 at 0"]
}

test "a piece that's alone in its span makes way for those that need the ends" {
  openings = [rect(450, 0, 2970, 192), rect(0, 384, 1285, 576)]
  layout = lay(Job { ..bonded_floor(2970, 576), openings, reuse: :matched_ends })
  expect entries(layout) == ["1285: 2.0.1 at 0, 0.0.0 at 403, 1.0.0 at 885"]
}

test "with matched ends, a bond gives way with whole units between its joints" {
  job = bonded_floor(2670, 192)
  expect lay(Job { ..job, reuse: :any_end }).rows.map(lengths) == [[1285, 1085, 300]]

  matched = lay(Job { ..job, reuse: :matched_ends })
  expect matched.rows.map(lengths) == [[1085, 1285, 300]]
  expect matched.counts() == [Count { unit: 1285, whole: 1, cut: 2 }]
}

test "with matched ends, a bond is defeated if the joints that it may change aren't enough" {
  job = bonded_floor(12_950, 192)
  expect lay(Job { ..job, reuse: :any_end }).rows.map(lengths) == lay(job).rows.map(lengths)
  expect lay(Job { ..job, reuse: :matched_ends }) fails Defeat { row: 0, reason: :nothing_fits, .. }
}

test "matched ends may defeat a plain floor" {
  job = Job { ..laminate_floor(8400, 3840), pattern: courses.running_bond(1285, joint: 0) }
  expect lengths(lay(Job { ..job, reuse: :any_end }).rows[1])
    == [642, 1285, 1285, 1285, 1285, 1285, 1033, 300]
  expect lay(Job { ..job, reuse: :matched_ends }) fails Defeat {
    row: 1,
    left: 4497,
    right: 8400,
    reason: :nothing_fits,
  }
}

test "a ripped plank of full length has an entry to itself" {
  (reuse, cut) = each((Reuse.no_reuse, 7), (Reuse.any_end, 5), (Reuse.matched_ends, 6))
  var rng = random.new(1)
  job = Job { ..bonded_floor(2970, 400), min_thickness: 50, reuse }
  found = courses.lay_finding_rip(job, edit rng)
  expect found.first_row_rip == 34
  expect found.layout.counts() == [Count { unit: 1285, whole: 2, cut }]
  for id in ["0.0.0", "0.0.1", "2.0.0", "2.0.1"] {
    expect entries(found.layout).has("1285: {id} at 0")
  }
}

fn three_piers() -> Job {
  Job {
    outline: rect(0, 0, 540, 50).corners(),
    openings: [rect(180, 0, 280, 50), rect(380, 0, 480, 50)],
    row_height: 50,
    pattern: :mix([Unit { length: 100 }, Unit { length: 300 }]),
    min_stagger: 0,
    min_cut: 50,
    kerf: 5,
  }
}

test "a short piece may come from the offcut of a longer unit, and reports that unit" {
  reused = lay(Job { ..three_piers(), reuse: either_reuse() })
  expect lengths(reused.rows[0]) == [180, 100, 60]
  expect reused.counts()
    == [Count { unit: 100, whole: 1, cut: 0 }, Count { unit: 300, whole: 0, cut: 1 }]
  expect reused.pieces()[2].unit == 300

  plain = lay(three_piers())
  expect plain.counts()
    == [Count { unit: 100, whole: 1, cut: 1 }, Count { unit: 300, whole: 0, cut: 1 }]
  expect plain.pieces()[2].unit == 100
}

test "a ripped piece that's as long as a unit isn't taken from an offcut" {
  layout = lay(Job { ..three_piers(), reuse: either_reuse(), first_row_rip: 1, bed_joint: 1 })
  expect entries(layout) == ["300: 0.0.0 at 0, 0.2.0 at 185", "100: 0.1.0 at 0"]
}

test "nothing is sawn from a unit of weight 0" {
  pattern: courses.Pattern = :mix([Unit { length: 100, weight: 0 }, Unit { length: 400 }])
  layout = lay(Job { ..three_piers(), pattern, reuse: either_reuse() })
  expect entries(layout) == ["400: 0.0.0 at 0, 0.1.0 at 185, 0.2.0 at 290"]
}

test "reuse saves planks on a hundred floors, and moves no joint" {
  (reuse, most) = each((Reuse.any_end, 6549), (Reuse.matched_ends, 6677))
  job = Job { ..laminate_floor(4000, 3840), kerf: 3 }
  var before = 0, after = 0
  for seed in 1..=100 {
    (plain, reused) = (lay(job, seed), lay(Job { ..job, reuse }, seed))
    expect reused.rows.map(joints_of) == plain.rows.map(joints_of)
    before += plain.counts()[0].total()
    after += reused.counts()[0].total()
  }

  expect before == 8000 and after <= most
}
