// With planks of one length, a corridor's first row has to suit the last row of every room at once.

import courses { Defeat, Job, Point, Rect, Unit }
import random { Rng }
import ./helpers/jobs { lay, rooms_below_corridor }
import ../src/shapes { rect }

test "twelve rooms below a corridor are laid" {
  set_time_limit(100s)
  job = Job { ..rooms_below_corridor(12), min_stagger: each(400, 300) }
  for seed in 1..=100 { expect lay(job, seed).rows.size == 25 }
}

test "rooms on both sides of a corridor are laid" {
  set_time_limit(100s)
  var job = Job { ..rooms_below_corridor(12), outline: rect(0, 0, 29_900, 7680).corners() }
  job.openings.append(job.openings.map(wall => rect(wall.left, 4800, wall.right, 7680)))
  for seed in 1..=100 { expect lay(job, seed).rows.size == 40 }
}

test "forty rooms below a corridor are laid" {
  set_time_limit(100s)
  for seed in 1..=100 { expect lay(rooms_below_corridor(40), seed).rows.size == 25 }
}

test "rooms are laid even if few of the corridor's rows could suit them all" {
  set_time_limit(100s)
  expect lay(Job { ..rooms_below_corridor(12), min_stagger: 500 }, each(0..10)).rows.size == 25
}

test "rooms between one corridor and the next are laid" {
  var job = Job { ..rooms_below_corridor(12), outline: rect(0, 0, 29_900, 5 * 4800).corners() }
  job.openings = job.openings.flat_map(wall => {
    List.filled_by(5, i => rect(wall.left, 4800 * i, wall.right, 4800 * i + 2880))
  })

  expect lay(job, each(0..10)).rows.size == 125
}

// The rooms differ in width and depth, and hang from y = 0. The corridor's last row is above that.
fn random_rooms(edit rng: Rng) -> Job {
  (bottom, length) = (-192 * rng.between(8, 20), rng.between(900, 1400))
  var walls = List<Rect>(), right = rng.between(1500, 5000)
  for _ in 0..rng.between(5, 20) {
    walls.push(rect(right, bottom, right + 100, -rng.below(400)))
    right += rng.between(1500, 5000)
  }

  Job {
    outline: rect(0, bottom, right, 192).corners(),
    openings: walls,
    row_height: 192,
    pattern: :mix([Unit { length }]),
    min_stagger: rng.between(length / 5, length / 3),
    min_cut: rng.between(100, length / 4),
    start_with_offcuts: rng.chance(0.2),
  }
}

test "a floor that's laid upside down is also laid as it is, and with its rooms on both sides" {
  set_time_limit(120s)
  var laid = 0
  for seed in 0..200 {
    var rng = random.new(seed)
    below = random_rooms(edit rng)
    above = Job {
      ..below,
      outline: below.outline.map(corner => Point { ..corner, y: 192 - corner.y }),
      openings: below.openings.map(wall => Rect {
        ..wall,
        bottom: 192 - wall.top,
        top: 192 - wall.bottom,
      }),
    }

    both = Job {
      ..below,
      outline: below.outline[..2] + above.outline[..2].reversed(),
      openings: below.openings + above.openings,
    }

    rows = (lay(above, seed) catch Defeat(_) { continue }).rows.size
    expect lay(below, seed).rows.size == rows and lay(both, seed).rows.size == 2 * rows - 1
    laid += 1
  }

  expect laid > 180
}
