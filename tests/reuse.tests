// Lays irregular jobs with reuse, and compares each with the same job without it.

import courses { Defeat, Job, Layout, Reuse }
import random
import ./jobs { lay, unit_lengths }
import ./measuring { job_with_hole, measure_layout, random_job }
import ./sawing { offsets }

test "with reuse, irregular jobs keep every rule, and buy no more than first fit would" {
  set_time_limit(120s)
  reuse = Reuse.any_end
  var laid = 0, saved = 0
  for seed in 0..300 {
    var rng = random.new(seed)
    shape = if seed % 2 == 0 { random_job(edit rng) } else { job_with_hole(edit rng) }
    job = Job { ..shape, reuse, kerf: rng.below(4) }
    plain = lay(Job { ..job, reuse: :no_reuse }, seed) catch Defeat(_) {
      expect lay(job, seed) fails Defeat { .. }
      continue
    }

    layout = lay(job, seed)
    expect shapes(layout) == shapes(plain)
    measure_layout(job, layout, edit rng)
    expect length_bought(layout) <= first_fit(job, layout)
    laid += 1
    saved += Int(length_bought(layout) < length_bought(plain))
  }

  expect laid > 100 and saved > 100
}

fn shapes(layout: Layout) -> List<List<courses.Face>> { layout.pieces().map(piece => piece.faces) }

fn length_bought(layout: Layout) -> Int { layout.counts().sum(count => count.unit * count.total()) }

data Opened { length: Int, pieces: List<Int> = [] }

// Returns the length that README.md's plain way of reusing offcuts would buy.
fn first_fit(job: Job, layout: Layout) -> Int {
  units = unit_lengths(job).sorted()
  var opened = List<Opened>(), full_lengths = 0
  for id in offsets(layout).keys().sorted_by(id => -layout.piece(id).length()) {
    length = layout.piece(id).length()
    if units.has(length) {
      full_lengths += length
      continue
    }

    index = opened.find_where(unit => {
      unit.pieces.sum() + unit.pieces.size * job.kerf + length <= unit.length
    }) else {
      opened.push(Opened {
        length: units.first_where(unit => unit >= length) else panic("too long"),
      })

      opened.size - 1
    }

    opened[index].pieces.push(length)
  }

  full_lengths + opened.sum(unit => unit.length)
}
