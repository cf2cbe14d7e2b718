import courses { Defeat, Invalid, Job, Point, RippedLayout }
import random
import ./helpers/geometry { measure_layout }
import ./helpers/jobs { brick_wall, defeat_of, laminate_floor, lay }
import ./helpers/random_jobs { random_job }
import ./helpers/reading { heights }
import ./helpers/strips_and_legs { has_thin_part }
import ../src/shapes { points, rect }

fn find(job: Job, seed: Int = 1) -> RippedLayout {
  var rng = random.new(seed)
  courses.lay_finding_rip(job, edit rng)
}

fn gable(peak: Int) -> Job {
  Job { ..brick_wall(1, 1), outline: points([(0, 0), (2000, 0), (1000, peak)]) }
}

test "the first row gives a thin last row what it lacks" {
  found = find(Job { ..laminate_floor(4000, 3075), min_thickness: 50 })
  expect found.first_row_rip == 47 and found.layout.rows.size == 17
  expect heights(found.layout.rows[0]) == [145] and heights(found.layout.rows[16]) == [50]
}

test "a job that can be laid as it is keeps its rip and its layout" {
  job = each(gable(600), Job {
    ..laminate_floor(4000, 3075),
    min_thickness: 50,
    first_row_rip: 100,
  })

  expect find(job) == RippedLayout { layout: lay(job), first_row_rip: job.first_row_rip }
}

test "a rip makes a gable's peak long enough" {
  expect lay(gable(610)) fails Defeat { row: 8, reason: :nothing_fits, .. }
  found = find(gable(610))
  expect found.first_row_rip == 5
  expect found.layout.rows[8].spans.flat_map(
    span => span.pieces.map(piece => (piece.left, piece.right))
  ) == [(975, 1025)]
}

fn arched_wall() -> Job {
  near_side = points([(1000, 0), (1000, 1600), (1038, 1791), (1146, 1954), (1309, 2062)])
  far_side = near_side.reversed().map(corner => Point { ..corner, x: 3000 - corner.x })
  arch = near_side + points([(1500, 2100)]) + far_side
  outline = points([(0, 0)]) + arch + points([(3000, 0), (3000, 2390), (0, 2390)])
  Job { ..brick_wall(1, 1), outline, min_thickness: 20 }
}

test "an arch is laid as part of the outline" {
  found = find(arched_wall())
  expect not has_thin_part(arched_wall(), found.layout)
  expect found.layout.rows[0].spans.map(span => (span.left, span.right))
    == [(0, 1000), (2000, 3000)]
}

test "the steps of an arch that's made of openings are measured, and defeat every rip" {
  openings = List.filled_by(16, i => {
    half = 500 - 31 * i
    rect(1500 - half, 0, 1500 + half, 1600 + (500 * 500 - half * half).isqrt())
  })

  job = Job { ..brick_wall(3000, 2390), openings, min_thickness: 20 }
  expect find(job) fails Defeat { reason: :nothing_fits, .. }
}

test "the rip may be smaller than the job's own, or as deep as a row allows" {
  expect find(Job { ..gable(600), first_row_rip: 10 }).first_row_rip == 0

  // The narrow stem is too short a piece, unless one row has all of it and some of the base.
  openings = [rect(30, 2, 200, 66)]
  expect find(Job { ..brick_wall(200, 66), openings, bed_joint: 0 }).first_row_rip == 64
}

test "in a row that's over 256 high, only 256 rips are tried" {
  (row_height, needed, rip) = each((256, 47, 47), (257, 47, 47), (1000, 47, 50), (1000, 46, 46))
  job = Job { ..laminate_floor(4000, 2 * row_height + 3), row_height, min_thickness: needed + 3 }
  expect find(job).first_row_rip == rip
}

test "if no rip serves, the defeat is that of the job's own" {
  job = Job { ..brick_wall(1115, 290), openings: [rect(30, 0, 500, 290)] }
  expect find(job) fails Defeat { row: 0, left: 0, right: 30, reason: :nothing_fits }

  (first_row_rip, row) = each((0, 1), (1, 2))
  higher = Job { ..job, openings: [rect(30, 75, 500, 290)], first_row_rip }
  expect defeat_of(() => { _ = find(higher) })?.row == row
}

test "an invalid job is refused, even if only its rip is at fault" {
  expect find(Job { ..gable(600), first_row_rip: 65 }) fails Invalid.rip_too_deep
  expect find(gable(0)) fails Invalid.flat_outline
}

test "it agrees with calling lay for each rip in turn, and keeps every rule" {
  set_time_limit(120s)
  var changed = 0, defeated = 0
  for seed in 0..200 {
    var rng = random.new(seed)
    job = Job { ..random_job(edit rng), min_thickness: rng.below(4) }
    rips = [Int(job.first_row_rip)] + List.filled_by(job.row_height, i => i)
    jobs = rips.map(first_row_rip => Job { ..job, first_row_rip })
    ripped = jobs.first_where(each => defeat_of(() => { _ = lay(each, seed) }) is none) else {
      expect defeat_of(() => { _ = find(job, seed) }) == defeat_of(() => { _ = lay(job, seed) })
      defeated += 1
      continue
    }

    var finding = random.new(seed), laying = random.new(seed)
    found = courses.lay_finding_rip(job, edit finding)
    expect found.first_row_rip == ripped.first_row_rip
    expect found.layout == courses.lay(ripped, edit laying) and finding.next() == laying.next()
    measure_layout(ripped, found.layout, edit rng)
    expect not has_thin_part(ripped, found.layout)
    changed += Int(ripped != job)
  }

  expect changed > 20 and defeated > 20
}
