// With planks of one length, a corridor's first row has to suit the last row of every room at once.

import courses { Job }
import ./jobs { floor, lay }
import ../src/shapes { rect }

fn rooms_below_corridor(count: Int) -> Job {
  Job {
    ..floor(2500 * count - 100, 4800),
    openings: List.filled_by(count - 1, i => rect(2500 * i + 2400, 0, 2500 * i + 2500, 2880)),
    row_height: 192,
    min_stagger: 400,
    min_cut: 300,
  }
}

test "twelve rooms below a corridor are laid" {
  set_time_limit(100s)
  job = Job { ..rooms_below_corridor(12), min_stagger: each(400, 300) }
  for seed in 1..=100 { expect lay(job, seed).rows.size == 25 }
}

test "rooms on both sides of a corridor are laid" {
  set_time_limit(100s)
  var job = Job { ..rooms_below_corridor(12), outline: rect(0, 0, 29_900, 7680).corners() }
  job.openings.append(job.openings.map(wall => rect(wall.left, 4800, wall.right, 7680)))
  for seed in 1..=100 { expect lay(job, seed).rows.size == 40 }
}

test "forty rooms below a corridor are laid" {
  set_time_limit(100s)
  for seed in 1..=100 { expect lay(rooms_below_corridor(40), seed).rows.size == 25 }
}
