// Lays irregular jobs with reuse, and compares each with the same job without it.

import courses { Defeat, Job, Layout, Reuse }
import random
import ./helpers/geometry { measure_layout }
import ./helpers/jobs { defeat_of, lay, unit_lengths }
import ./helpers/random_jobs { job_with_hole, random_job }
import ./helpers/sawing { has_joint_on_right, offsets }

test "with reuse, irregular jobs keep every rule, and buy no more than first fit would" {
  set_time_limit(120s)
  reuse = each(Reuse.any_end, Reuse.matched_ends)
  var laid = 0, saved = 0
  for seed in 0..300 {
    var rng = random.new(seed)
    shape = if seed % 2 == 0 { random_job(edit rng) } else { job_with_hole(edit rng) }
    job = Job { ..shape, reuse, kerf: rng.below(4) }
    layout = lay(job, seed) catch Defeat(_) { continue }
    measure_layout(job, layout, edit rng)
    expect length_bought(layout) <= first_fit(job, layout)
    laid += 1
    saved += Int(layout.cutting_list.any(unit => unit.cuts.size > 1))
  }

  expect laid > 100 and saved > 100
}

test "reuse moves no joint and defeats no job, unless matched ends can't be kept otherwise" {
  set_time_limit(120s)
  var kept = 0, changed = 0
  for seed in 0..1500 {
    var rng = random.new(seed)
    job = Job { ..random_job(edit rng), min_stagger: rng.below(5), min_thickness: rng.below(3) }
    (any_end, matched) = (Job { ..job, reuse: :any_end }, Job { ..job, reuse: :matched_ends })
    plain = lay(job, seed) catch Defeat(defeat) {
      expect defeat_of(() => { _ = lay(any_end, seed) }) == defeat
      expect lay(matched, seed) fails Defeat { .. }
      continue
    }

    expect shapes(lay(any_end, seed)) == shapes(plain)
    if has_short_middle(plain) {
      expect job.pattern is :bond(_)
      changed += 1
    } else {
      expect shapes(lay(matched, seed)) == shapes(plain)
      kept += Int(job.pattern is :bond(_))
    }
  }

  expect kept > 50 and changed > 50
}

fn has_short_middle(layout: Layout) -> Bool {
  offsets(layout).any((id, _) => {
    id.place > 0
      and has_joint_on_right(layout, id)
      and layout.piece(id).length() < layout.piece(id).unit
  })
}

fn shapes(layout: Layout) -> List<List<courses.Face>> { layout.pieces().map(piece => piece.faces) }

fn length_bought(layout: Layout) -> Int { layout.counts().sum(count => count.unit * count.total()) }

data Opened { length: Int, pieces: List<Int> = [], ends_taken: List<End> = [] }

type End = left | right

// Returns the length that README.md's plain way of reusing offcuts would buy.
fn first_fit(job: Job, layout: Layout) -> Int {
  units = unit_lengths(job).sorted()
  var opened = List<Opened>(), full_lengths = 0
  for id in offsets(layout).keys().sorted_by(id => -layout.piece(id).length()) {
    length = layout.piece(id).length()
    if units.has(length) {
      full_lengths += length
      continue
    }

    var ends = List<End>()
    if job.reuse == :matched_ends and id.place > 0 { ends.push(:left) }
    if job.reuse == :matched_ends and has_joint_on_right(layout, id) { ends.push(:right) }

    index = opened.find_where(unit => {
      unit.pieces.sum() + unit.pieces.size * job.kerf + length <= unit.length
        and not ends.any(end => unit.ends_taken.has(end))
    }) else {
      opened.push(Opened {
        length: units.first_where(unit => unit >= length) else panic("too long"),
      })

      opened.size - 1
    }

    opened[index].pieces.push(length)
    opened[index].ends_taken.extend(ends)
  }

  full_lengths + opened.sum(unit => unit.length)
}
