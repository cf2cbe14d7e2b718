// Jobs that several tests start from, and ways to lay them.

import courses { BondRow, Defeat, Invalid, Job, Layout, Reuse, Unit }
import random
import ../../src/shapes { rect }

pub fn floor(width: Int, height: Int) -> Job {
  Job {
    outline: rect(0, 0, width, height).corners(),
    row_height: 200,
    pattern: :mix([Unit { length: 1200 }]),
    min_stagger: 300,
    min_cut: 250,
  }
}

pub fn laminate_floor(width: Int, height: Int) -> Job {
  Job {
    ..floor(width, height),
    row_height: 192,
    pattern: :mix([Unit { length: 1285 }]),
    min_cut: 300,
  }
}

pub fn bonded_floor(width: Int, height: Int) -> Job {
  Job {
    ..laminate_floor(width, height),
    pattern: :bond([BondRow { lengths: [1285] }, BondRow { lengths: [1285], offset: 400 }]),
    kerf: 3,
  }
}

pub fn rooms_below_corridor(count: Int) -> Job {
  Job {
    ..floor(2500 * count - 100, 4800),
    openings: List.filled_by(count - 1, i => rect(2500 * i + 2400, 0, 2500 * i + 2500, 2880)),
    row_height: 192,
    min_stagger: 400,
    min_cut: 300,
  }
}

pub fn stone_wall(width: Int, height: Int) -> Job {
  Job {
    outline: rect(0, 0, width, height).corners(),
    row_height: 90,
    pattern: :mix([Unit { length: 150 }, Unit { length: 260 }, Unit { length: 395 }]),
    min_stagger: 60,
    min_cut: 80,
    joint: 10,
  }
}

// Two short stones side by side leave nowhere for a joint above them, and a long row is almost sure
// to have such a pair.
pub fn awkward_wall(width: Int, height: Int = 1000) -> Job {
  Job {
    ..stone_wall(width, height),
    pattern: :mix([Unit { length: 150 }, Unit { length: 250 }, Unit { length: 400 }]),
    min_stagger: 100,
  }
}

pub fn brick_wall(width: Int, height: Int) -> Job {
  Job {
    outline: rect(0, 0, width, height).corners(),
    row_height: 65,
    pattern: courses.running_bond(215, joint: 10),
    min_stagger: 50,
    min_cut: 50,
    joint: 10,
  }
}

pub fn either_reuse() -> Reuse { each(:any_end, :matched_ends) }

pub fn unit_lengths(job: Job) -> List<courses.Length> {
  match job.pattern {
    :bond(rows) => rows.flat_map(row => row.lengths)
    :mix(units) => units.filter(unit => unit.weight > 0).map(unit => unit.length)
  }
}

pub fn lay(job: Job, seed: Int = 1) -> Layout {
  var rng = random.new(seed)
  courses.lay(job, edit rng)
}

pub fn defeat_of(call: fn() fails Invalid | Defeat) -> Defeat? {
  call() catch Defeat(defeat) { return defeat }
  none
}

pub fn message_of(call: fn() fails Invalid | Defeat) -> Text {
  call() catch failure { return "{failure}" }
  panic("the call didn't fail")
}
