// Short ways to write shapes in tests.

import ./measures { Point, Rect }

pub fn points(pairs: [(Int, Int)]) -> List<Point> { pairs.map(((x, y)) => Point { x, y }) }

pub fn rect(left: Int, bottom: Int, right: Int, top: Int) -> Rect {
  Rect { left, bottom, right, top }
}
