// Points on a fine grid of triangles, whose two axes are 60 degrees apart. On that grid a sixth of
// a turn and a reflection take whole numbers to whole numbers, so symmetry is exact.

// The side of the first hexagon, in steps of the grid. It divides by three many times.
pub const side = 1_062_882

// This is far enough for any flake, as `has_room` shows, and keeps products small.
const limit = 16_000_000

type Coordinate = Int where -limit <= it <= limit

pub data Point { x: Coordinate, y: Coordinate } where -limit <= x + y <= limit

pub const center = Point { x: 0, y: 0 }

// How many steps it is to the nearest side of the grid.
pub spec fn Point.room(self) -> Int { limit - max(max(@x.abs(), @y.abs()), (@x + @y).abs()) }

// A sixth of a turn counterclockwise about the center.
pub fn Point.turned(self) -> Point { Point { x: -@y, y: @x + @y } }

// The reflection in the horizontal line through the center.
pub fn Point.mirrored(self) -> Point { Point { x: @x + @y, y: -@y } }

pub fn Point.squared_distance(self, other: Point) -> Int {
  (x, y) = (other.x - @x, other.y - @y)
  x * x + x * y + y * y
}

// The point at a sixth of (x, y), rounded toward the center. Rounding each coordinate by itself
// would favor two of the grid's three directions, and the six arms would drift apart.
pub fn sixth_of(x: Int, y: Int) -> Point {
  claim (6 * result.x - x).abs() <= 10 and (6 * result.y - y).abs() <= 10

  if (x >= 0) == (y >= 0) { return Point { x: x / 6, y: y / 6 } }
  if x.abs() >= y.abs() { return Point { x: (x + y) / 6 - y / 6, y: y / 6 } }
  Point { x: x / 6, y: (x + y) / 6 - x / 6 }
}

// These pin down `turned` and `mirrored`, which all the claims about symmetry rest on.
pub proof fn turns_and_mirrors_are_true(a: Point, b: Point) {
  claim a.turned().squared_distance(b.turned()) == a.squared_distance(b)
  claim a.mirrored().squared_distance(b.mirrored()) == a.squared_distance(b)

  // The center, a point and its turn make an equilateral triangle, so the angle is 60 degrees.
  claim a.squared_distance(a.turned()) == a.squared_distance(center)
  claim a.turned().turned().turned().turned().turned().turned() == a
  claim (a.mirrored() == a) == (a.y == 0)
}
