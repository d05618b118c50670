// The six holes to hang a flake by, and where a pattern has room for them.
import ./choices { Choices }
import ./edge { Edge, Gap, come_within }
import ./flake { Flake }
import ./point { Point, side }
import ./speck { is_inside }

// In millimeters. A hole is a square with sides of 5.
const half_diagonal = 5.0 / 2.0.sqrt()

// `inner` and `outer` are on a line from the center through the middle of a side of the hexagon.
pub data Hole { inner: Point, right: Point, outer: Point, left: Point }

pub fn Hole.corners(self) -> List<Point> { [@inner, @right, @outer, @left] }

fn Hole.edges(self) -> List<Edge> {
  [
    Edge { from: @inner, to: @right },
    Edge { from: @right, to: @outer },
    Edge { from: @outer, to: @left },
    Edge { from: @left, to: @inner },
  ]
}

fn Hole.turned(self) -> Hole {
  Hole {
    inner: @inner.turned(),
    right: @right.turned(),
    outer: @outer.turned(),
    left: @left.turned(),
  }
}

// The holes for a flake whose furthest tips are scaled to the size, beginning with the one that's
// straight up. It's empty if there's nowhere for them. Floats propose each place, and exact
// arithmetic decides.
pub fn place_holes(flake: Flake, choices: Choices) -> List<Hole> {
  gap = choices.gap(flake.squared_reach())
  steps_per_millimeter = F64(flake.squared_reach()).sqrt() / (5.0 * F64(choices.size))
  half = half_diagonal * steps_per_millimeter
  var height = 0.75 * height_of_outline(flake)
  while height > half {
    holes = all_around(top_hole(height, half))
    if have_room(holes, flake.outline.edges, gap) { return holes }
    height -= steps_per_millimeter
  }

  []
}

// How many steps straight up the outline is. That's the first point's tip, or else the middle of a
// plain hexagon's side.
fn height_of_outline(flake: Flake) -> F64 {
  tip = flake.outline.edges.first_where(edge => edge.to.y > 0 and edge.to.y == -2 * edge.to.x)
  F64(tip?.to.y else side) * 3.0.sqrt() / 2.0
}

fn top_hole(height: F64, half: F64) -> Hole {
  (middle, width) = (straight_up(height), whole_steps(half))
  Hole {
    inner: straight_up(height - half),
    right: Point { x: middle.x + width, y: middle.y },
    outer: straight_up(height + half),
    left: Point { x: middle.x - width, y: middle.y },
  }
}

// Only every other row of the grid has a point on that line, so they're √3 steps apart.
fn straight_up(height: F64) -> Point {
  count = whole_steps(height / 3.0.sqrt())
  Point { x: -count, y: 2 * count }
}

fn whole_steps(length: F64) -> Int { length.round().to_int() else panic("that's off the grid") }

fn all_around(first: Hole) -> List<Hole> {
  var holes: List<Hole> = [first]
  for i in 0..5 { holes.push(holes[i].turned()) }
  holes
}

fn have_room(holes: [Hole], outline: [Edge], gap: Gap) -> Bool {
  for i, hole in holes {
    if not hole.is_clear_of(outline, gap) { return false }
    if not holes[..i].all(other => hole.is_clear_of(other.edges(), gap)) { return false }
    if not hole.corners().all(corner => is_inside(corner, outline)) { return false }
  }

  true
}

fn Hole.is_clear_of(self, edges: [Edge], gap: Gap) -> Bool {
  @edges().all(own => edges.all(other => not come_within(own, other, gap)))
}
