// Lays random jobs with start_with_offcuts, and measures how their rows begin.

import courses { Defeat, Job, Reuse, Row }
import random { Rng }
import ./helpers/geometry { measure_layout }
import ./helpers/jobs { awkward_wall, defeat_of, floor, lay, unit_lengths }
import ./helpers/random_jobs { job_with_hole, random_job }
import ./helpers/reading { joints_of, lengths }
import ./helpers/strips_and_legs { has_thin_part }
import ../src/shapes { rect }

// The limits are tight and the search is impatient, so that offcuts often lead to a dead end.
fn tight_job(edit rng: Rng) -> Job {
  shape = if rng.chance(0.5) { random_job(edit rng) } else { job_with_hole(edit rng) }
  Job {
    ..shape,
    min_stagger: rng.below(8),
    min_thickness: rng.below(3),
    max_backups: [0, 2, 50][rng.below(3)],
    reuse: Reuse.all[rng.below(3)],
    kerf: rng.below(3),
    start_with_offcuts: true,
  }
}

test "starting with offcuts keeps every rule, defeats no job and changes no bond" {
  set_time_limit(120s)
  var mixes = 0, bonds = 0, given_up = 0
  for seed in 0..2000 {
    var rng = random.new(seed)
    job = tight_job(edit rng)
    plain = Job { ..job, start_with_offcuts: false }
    layout = lay(job, seed) catch Defeat(defeat) {
      expect defeat_of(() => { _ = lay(plain, seed) }) == defeat
      given_up += Int(defeat.reason == :gave_up)
      continue
    }

    if job.pattern is :bond(_) {
      expect layout == lay(plain, seed)
      bonds += 1
    } else {
      measure_layout(job, layout, edit rng)
      expect not has_thin_part(job, layout)
      expect layout.rows.map(lengths)
        == lay(Job { ..job, reuse: :no_reuse }, seed).rows.map(lengths)
      mixes += 1
    }
  }

  expect mixes > 100 and bonds > 100 and given_up > 100
}

test "if no limit is in the way, every row of an irregular job starts with its offcut" {
  set_time_limit(120s)
  var offcuts = 0, whole_units = 0
  for seed in 0..1000 {
    var rng = random.new(seed)
    job = Job { ..tight_job(edit rng), joint: 0, min_stagger: 0, min_cut: 1, min_thickness: 0 }
    if job.pattern is :bond(_) { continue }

    rows = lay(job, seed).rows
    longest = unit_lengths(job).max() else panic("a mix has a unit")
    for index, row in rows {
      span = row.spans.first() else continue
      if span.right - span.left <= longest {
        expect span.pieces.size == 1
      } else if index > 0 and offcut_of(job, rows[index - 1]) is some(offcut) {
        expect span.pieces[0].length() == offcut
        offcuts += 1
      } else {
        expect span.pieces[0].length() == longest
        whole_units += 1
      }
    }
  }

  expect offcuts > 300 and whole_units > 300
}

// Every fourth row of the far room is often stuck, so the search changes the ends of the rows below
// it, and doesn't take up their starts.
fn two_rooms(width: Int) -> Job {
  recesses = List.filled_by(5, i => rect(11_099, 800 * i + 600, width, 800 * i + 800))
  Job { ..floor(width, 4000), openings: [rect(9000, 0, 9100, 4000)] + recesses, min_cut: 400 }
}

test "a long row starts with the new offcut if the end of the row below is laid again" {
  set_time_limit(120s)
  is_wall = each(true, false)
  wall = Job { ..awkward_wall(10_000, 2000), min_stagger: 110, min_cut: 20 }
  var used = 0
  for seed in 0..200 {
    plain = if is_wall { wall } else { two_rooms(12_500 + 6 * seed) }
    job = Job { ..plain, start_with_offcuts: true }
    rows = lay(job, seed).rows
    for index in 1..rows.size {
      offcut = offcut_of(job, rows[index - 1]) else continue
      is_used = lengths(rows[index])[0] == offcut
      expect is_used == can_start_with(job, offcut, rows[index - 1])
      used += Int(is_used)
    }
  }

  expect used > 100
}

fn offcut_of(job: Job, row: Row) -> Int? {
  last = try lengths(row).last()
  unit = try unit_lengths(job).filter(length => length >= last).min()
  if unit > last + job.kerf { unit - last - job.kerf } else { none }
}

// Whether a row of a plain rectangle can begin with this length, and keep clear of the row below.
fn can_start_with(job: Job, length: Int, below: Row) -> Bool {
  (units, taken, width) = (unit_lengths(job), joints_of(below), below.spans[0].right)
  var lefts: List<Int> = [length + job.joint], seen = Set<Int>()
  while lefts.pop() is some(left) {
    if left >= width or seen.has(left) { continue }
    seen.add(left)
    if taken.any(other => (left - job.joint - other).abs() < job.min_stagger) { continue }
    if units.any(unit => job.min_cut <= width - left <= unit) { return length >= job.min_cut }
    lefts.extend(units.map(unit => left + unit + job.joint))
  }

  false
}
