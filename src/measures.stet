// Everything is measured in whole numbers of one unit that the caller chooses, such as millimetres
// or pixels. Rows run along x, and are stacked toward greater y.

// With this limit, the product of two distances fits in an Int, and so does the sum of two
// products.
const limit = 1_000_000_000

pub type Coordinate = Int where -limit <= it <= limit
pub type Length = Int where 1 <= it <= limit
pub type Distance = Int where 0 <= it <= limit
