// Short ways to write shapes and jobs in tests.

import ./job { Job, Unit }
import ./measures { Point, Rect }

pub fn points(pairs: [(Int, Int)]) -> List<Point> { pairs.map(((x, y)) => Point { x, y }) }

pub fn rect(left: Int, bottom: Int, right: Int, top: Int) -> Rect {
  Rect { left, bottom, right, top }
}

pub fn plain_job() -> Job {
  Job {
    outline: rect(0, 0, 50, 20).corners(),
    row_height: 10,
    pattern: :mix([Unit { length: 20 }]),
    min_stagger: 5,
    min_cut: 4,
  }
}
