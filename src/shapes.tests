// Short ways to write and measure shapes, and to write jobs, in tests.

import ./job { Job, Unit }
import ./measures { Point, Rect }

pub fn points(pairs: [(Int, Int)]) -> List<Point> { pairs.map(((x, y)) => Point { x, y }) }

pub fn rect(left: Int, bottom: Int, right: Int, top: Int) -> Rect {
  Rect { left, bottom, right, top }
}

pub fn sides(polygon: [Point]) -> List<(Point, Point)> {
  List.filled_by(polygon.size, i => (polygon[i], polygon[(i + 1) % polygon.size]))
}

pub fn twice_area(polygon: [Point]) -> Int { sides(polygon).sum(((a, b)) => a.x * b.y - b.x * a.y) }

pub fn plain_job() -> Job {
  Job {
    outline: rect(0, 0, 50, 20).corners(),
    row_height: 10,
    pattern: :mix([Unit { length: 20 }]),
    min_stagger: 5,
    min_cut: 4,
  }
}
