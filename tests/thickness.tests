import courses { Defeat, Job }
import ./helpers/jobs { brick_wall, laminate_floor, lay, stone_wall }
import ./helpers/reading { heights, lengths }
import ../src/shapes { points, rect }

fn bricks(openings: [courses.Rect]) -> Job {
  Job { ..brick_wall(1115, 290), openings, min_thickness: 20 }
}

test "the last row may be as thin as the minimum, and no thinner" {
  job = laminate_floor(4000, 3075)
  rows = lay(Job { ..job, min_thickness: 3 }).rows
  expect rows.size == 17 and heights(rows[16]) == [3]
  expect lay(Job { ..job, min_thickness: each(4, 50) }) fails Defeat {
    row: 16,
    left: 0,
    right: 4000,
    reason: :nothing_fits,
  }
}

test "a row of full height is no strip, but a ripped one is" {
  job = Job { ..brick_wall(1115, 290), min_thickness: 100 }
  expect lay(job) == lay(brick_wall(1115, 290))
  expect lay(Job { ..job, first_row_rip: 1 }) fails Defeat {
    row: 0,
    left: 0,
    right: 1115,
    reason: :nothing_fits,
  }
}

test "an opening that leaves a thin L of brick defeats its row" {
  expect lay(bricks([rect(1, 1, 439, 99)])) fails Defeat {
    row: 0,
    left: 0,
    right: 1115,
    reason: :nothing_fits,
  }
}

test "a defeat takes in the whole strip under a sill, over a lintel or between two openings" {
  openings: List<courses.Rect> = each(
    [rect(3000, 169, 4200, 290)],
    [rect(3000, 0, 4200, 196)],
    [rect(3000, 0, 4200, 170), rect(3000, 189, 4200, 290)],
  )

  expect lay(Job { ..brick_wall(8990, 290), openings, min_thickness: 20 }) fails Defeat {
    row: 2,
    left: 2475,
    right: 4715,
    reason: :nothing_fits,
  }
}

test "a strip is measured whole, whatever else slices its row" {
  job = bricks([rect(100, 20, 300, 290), rect(500, 0, 600, 10), rect(730, 0, 830, 15)])
  expect lay(job) == lay(Job { ..job, min_thickness: 0 })
}

test "no strip is measured from a slope, even one that's drawn level" {
  (low, high) = each((3000, 3040), (2881, 2882), (2870, 2890))
  job = Job { ..laminate_floor(1, 1), outline: points([(0, 0), (5000, 0), (5000, high), (0, low)]) }
  expect lay(Job { ..job, min_thickness: 50 }) == lay(job)
}

test "a strip is thin even if a slope just above it is drawn touching it" {
  outline = points([(0, 0), (1115, 0), (1115, 65), (0, 65), (0, 6), (900, 5), (0, 5)])
  job = Job { ..bricks([rect(0, 0, 100, 65)]), outline }
  expect lay(job) fails Defeat { row: 0, left: 100, right: 1115, reason: :nothing_fits }
}

test "a weep hole leaves no strip if it's in one of the bond's own joints" {
  expect lay(bricks([rect(440, 5, 450, 65)])).rows.map(lengths) == lay(bricks([])).rows.map(lengths)
  expect lay(bricks([rect(300, 5, 310, 65)])) fails Defeat { row: 0, reason: :nothing_fits, .. }
}

test "a mix puts a joint at a weep hole, if a joint is wide enough" {
  job = Job { ..stone_wall(2000, 90), openings: [rect(700, 5, 710, 90)], min_thickness: 20 }
  expect lay(job, each(0..5)).pieces().any(piece => piece.right == 700)
  expect lay(Job { ..job, openings: [rect(700, 5, 711, 90)] }) fails Defeat {
    reason: :nothing_fits,
    ..,
  }
}

fn first_ends(job: Job) -> List<Int> {
  lay(job).rows[0].spans[0].pieces.map(piece => Int(piece.right))
}

test "a bond gives way for a thin leg, and is kept in the other rows" {
  job = bricks([rect(455, 30, 800, 215)])
  unlimited = Job { ..job, min_thickness: 0 }
  expect first_ends(unlimited) == [215, 440, 665, 890, 1115]
  expect first_ends(job) == [215, 425, 485, 665, 890, 1115]
  expect lay(job).rows[1..] == lay(unlimited).rows[1..]
}

test "wherever a window is, a bond only changes within two bricks of a thin leg" {
  set_time_limit(120s)
  plain = first_ends(brick_wall(8990, 290))
  for left in 3000..3225 {
    right = left + 1234
    job = Job { ..brick_wall(8990, 290), openings: [rect(left, 30, right, 65)], min_thickness: 20 }
    (ends, at_fault) = (first_ends(job), plain.filter(end => leaves_thin_leg(end, left, right)))
    expect not ends.any(end => leaves_thin_leg(end, left, right))

    changed = (plain + ends).filter(end => plain.has(end) != ends.has(end))
    expect changed.all(end => at_fault.any(fault => (end - fault).abs() < 450))
  }
}

fn leaves_thin_leg(joint: Int, notch_left: Int, notch_right: Int) -> Bool {
  0 < notch_left - (joint + 10) < 20 or 0 < joint - notch_right < 20
}

test "a leg may be exactly as narrow as the minimum, on either side of a notch" {
  expect first_ends(bricks([each(rect(470, 30, 800, 215), rect(700, 30, 870, 65))]))
    == [215, 440, 665, 890, 1115]
  expect first_ends(bricks([rect(469, 30, 600, 65)])) == [215, 439, 499, 665, 890, 1115]
  expect first_ends(bricks([rect(700, 30, 871, 65)])) == [215, 440, 665, 871, 931, 1115]
}

test "a leg at the end of a span defeats its row, unless it can be a piece by itself" {
  job = bricks([rect(10, 30, 100, 65)])
  expect lay(job) fails Defeat { row: 0, left: 0, reason: :nothing_fits, .. }
  expect first_ends(Job { ..job, min_cut: 10 }) == [10, 215, 440, 665, 890, 1115]
}

test "a joint can cure a leg between two notches, if it's as wide" {
  job = bricks([rect(300, 30, 400, 65), rect(410, 30, 500, 65)])
  expect first_ends(job).has(400)
  expect lay(Job { ..job, openings: [job.openings[0], rect(411, 30, 500, 65)] }) fails Defeat {
    row: 0,
    reason: :nothing_fits,
    ..,
  }
}

test "a short piece isn't a leg" {
  job = Job { ..brick_wall(680, 65), min_cut: 5, min_thickness: 20 }
  expect first_ends(job) == [215, 440, 665, 680]
}

test "no leg is measured from a slope, even one that's drawn upright" {
  job = Job {
    ..bricks([rect(10, 30, 100, 65)]),
    outline: points([(0, 0), (1115, 0), (1115, 290), (1, 290)]),
  }

  expect lay(job) == lay(Job { ..job, min_thickness: 0 })

  // Nor is one measured from an upright edge that the outline retraces.
  retraced = Job { ..job, outline: points([(0, 0), (0, 290)]) + job.outline }
  expect lay(retraced) == lay(job)
}

test "two level edges make no strip if a sloping notch comes between them" {
  outline = points([(0, 0), (290, 0), (330, 14), (294, 0), (1115, 0), (1115, 65), (0, 65)])
  job = Job { ..bricks([rect(300, 10, 310, 65)]), outline }
  expect lay(job) == lay(Job { ..job, min_thickness: 0 })
}

test "two upright edges make no leg if slopes keep them at different levels" {
  job = Job {
    ..bricks([rect(0, 33, 205, 65)]),
    outline: points([(170, 0), (175, 0), (240, 65), (235, 65)]),
    pattern: courses.running_bond(45, joint: 10),
    min_cut: 1,
  }

  expect first_ends(job) == [215, 240]
}
