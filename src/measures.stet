// Everything is measured in whole numbers of one unit that the caller chooses, such as millimetres
// or pixels. Rows run along x, and are stacked toward greater y.

// With this limit, the product of two distances fits in an Int, and so does the sum of two
// products.
pub const limit = 1_000_000_000

pub type Coordinate = Int where -limit <= it <= limit
pub type Length = Int where 1 <= it <= limit
pub type Distance = Int where 0 <= it <= limit

pub data Point { x: Coordinate, y: Coordinate }
pub data Line { from: Point, to: Point }
pub data Rect { left: Coordinate, bottom: Coordinate, right: Coordinate, top: Coordinate }

// The corners go counterclockwise from the bottom left, and can be used as an outline.
pub fn Rect.corners(self) -> List<Point> {
  [
    Point { x: @left, y: @bottom },
    Point { x: @right, y: @bottom },
    Point { x: @right, y: @top },
    Point { x: @left, y: @top },
  ]
}
