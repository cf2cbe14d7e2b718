import courses {
  BondRow, Defeat, Distance, Invalid, Job, Length, Pattern, Point, Rect, Reuse, Unit,
}
import random
import ./helpers/jobs { floor, lay }
import ./helpers/sawing { check_cutting_list }
import ../src/shapes { rect }

const far = 1_000_000_000

// Units this large keep the number of pieces small, however large the outline is.
type Huge = Int where far / 10 <= it <= far

test "a job with extreme numbers is laid or refused, and never panics" (
  outline: [Point; 4],
  opening: Rect?,
  sizes: (Huge, Huge, Huge),
  gaps: (Distance, Distance, Distance),
  min_cut: Length,
  offset: Int?,
  reuse: Reuse,
  kerf: Distance,
  start_with_offcuts: Bool,
) {
  pattern: Pattern = if offset is some(shift) {
    :bond([BondRow { lengths: [sizes.0] }, BondRow { lengths: [sizes.1], offset: shift }])
  } else {
    :mix([Unit { length: sizes.0, weight: u32.max_value() }, Unit { length: sizes.1 }])
  }

  job = Job {
    outline,
    openings: if opening is some(only) { [only] } else { [] },
    pattern,
    row_height: sizes.2,
    joint: gaps.0,
    min_stagger: gaps.1,
    first_row_rip: gaps.2,
    min_cut,
    reuse,
    kerf,
    start_with_offcuts,
    max_backups: 20,
  }

  _ = lay(job) catch _ {}
}

// Most of the jobs above are refused as Invalid. These all reach the search.
test "a valid job of the largest size is laid or defeated, and never panics" {
  set_time_limit(120s)
  var laid = 0
  for seed in 0..1000 {
    var rng = random.new(seed)
    sizes: List<Length> = List.filled_by(3, _ => [far, rng.between(far / 10, far)][rng.below(2)])
    gaps: List<Distance> = List.filled_by(4, _ => [0, 1, far, rng.below(far / 10)][rng.below(4)])
    pattern: Pattern = if rng.chance(0.5) {
      :bond([BondRow { lengths: [sizes[0]] }, BondRow { lengths: [sizes[1]], offset: far / 3 }])
    } else {
      :mix([Unit { length: sizes[0] }, Unit { length: sizes[1] }])
    }

    var job = Job {
      outline: rect(-far, -far, far, far).corners(),
      openings: [rect(-rng.below(far), -rng.below(far), rng.between(1, far), far)],
      pattern,
      row_height: sizes[2],
      first_row_rip: rng.below(sizes[2]),
      joint: gaps[0],
      bed_joint: gaps[1],
      min_stagger: gaps[2],
      min_cut: max(gaps[3], 1),
      max_backups: 20,
    }

    job.outline[rng.below(4)].x = rng.between(-far, far)
    min_thickness: Distance = [far, rng.below(far / 10)][rng.below(2)]
    _ = lay(Job { ..job, min_thickness }, seed) catch Defeat(_) {}
    if seed < 50 {
      _ = courses.lay_finding_rip(Job { ..job, min_thickness }, edit rng) catch Defeat(_) {}
    }

    for reuse in Reuse.all {
      sawn = Job { ..job, reuse, kerf: [0, 1, far, rng.below(far)][rng.below(4)] }
      for start_with_offcuts in [false, true] {
        layout = lay(Job { ..sawn, start_with_offcuts }, seed) catch Defeat(_) { continue }
        check_cutting_list(sawn, layout)
      }
    }

    _ = lay(job, seed) catch Defeat(_) { continue }
    laid += 1
  }

  expect 200 < laid < 900
}

test "the first row can't be ripped away altogether" {
  job = Job { ..floor(1, 1), outline: rect(0, -far, 900, 100 - far).corners() }
  expect lay(Job { ..job, first_row_rip: each(200, 300) }) fails Invalid.rip_too_deep
  expect lay(Job { ..job, first_row_rip: 199 }).rows.size == 2
}

test "a very patient search with the longest unit still gives up properly" {
  set_time_limit(120s)
  job = Job {
    ..floor(1, 1),
    outline: rect(-far, 0, far, 400).corners(),
    pattern: :mix([Unit { length: far }]),
    min_stagger: far,
    max_backups: 270_000,
  }

  expect lay(job) fails Defeat { row: 1, reason: :gave_up, .. }
}
