// The six holes to hang a flake by, and where a pattern has room for them.
import ./choices { Choices, half_the_size }
import ./edge { Edge, Gap, a_gap_keeps_them_apart, are_apart, come_within, keep_their_distance }
import ./flake { Flake }
import ./point { Point, side }
import ./speck { encloses, is_inside }

part proofs/hole

// In millimeters. A hole is a square with sides of 5.
const half_diagonal = 5.0 / 2.0.sqrt()

// In millimeters. Whatever the tool, a hole has this much paper around it for thread to pull on.
const least_paper = 1

// Holes are first tried this share of the way in from the outline to the center.
const first_share_inward = 0.25

// `inner` and `outer` are on a line from the center through the middle of a side of the hexagon.
pub data Hole { inner: Point, right: Point, outer: Point, left: Point }

pub fn Hole.corners(self) -> List<Point> { [@inner, @right, @outer, @left] }

fn Hole.edges(self) -> List<Edge> {
  [
    Edge { from: @inner, to: @right },
    Edge { from: @right, to: @outer },
    Edge { from: @outer, to: @left },
    Edge { from: @left, to: @inner },
  ]
}

fn Hole.turned(self) -> Hole {
  Hole {
    inner: @inner.turned(),
    right: @right.turned(),
    outer: @outer.turned(),
    left: @left.turned(),
  }
}

// Whether they're the six turns of a hole that's halved by the line straight up, so that one notch
// in that fold makes them all.
pub spec fn unfold_from_one_notch(holes: [Hole]) -> Bool {
  [Hole { inner, right, outer, left }, ..] = holes else return false
  holes.size == 6
    and (every i in 1..6 { holes[i] == holes[i - 1].turned() })
    and inner.y == -2 * inner.x
    and outer.y == -2 * outer.x
    and left == right.mirrored().turned().turned().turned()
}

// The paper that's promised around a hole, in millimeters.
spec fn narrowest_strip(choices: Choices) -> Int { max(1, Int(choices.tool.limit)) }

// Whether each hole is in the paper, and leaves such a strip between it and the outline, and
// between it and each other hole.
pub spec fn leave_enough_paper(holes: [Hole], flake: Flake, choices: Choices) -> Bool {
  (outline, squared_reach) = (flake.outline.edges, flake.squared_reach())
  every i, hole in holes {
    (every corner in hole.corners() { encloses(outline, corner) })
      and leaves_a_strip(hole, outline, choices, squared_reach)
      and every other in holes[..i] { leaves_a_strip(hole, other.edges(), choices, squared_reach) }
  }
}

spec fn leaves_a_strip(hole: Hole, edges: [Edge], choices: Choices, squared_reach: Int) -> Bool {
  (strip, radius) = (narrowest_strip(choices), half_the_size(choices))
  every a in hole.edges() {
    every b in edges {
      are_apart(a, b) and keep_their_distance(a, b, strip * strip * squared_reach, radius * radius)
    }
  }
}

// The holes for a flake whose furthest tips are scaled to the size, beginning with the one that's
// straight up. It's empty if there's nowhere for them. Floats propose each place, and exact
// arithmetic decides.
pub fn place_holes(flake: Flake, choices: Choices) -> List<Hole> {
  claim result.is_empty() or unfold_from_one_notch(result)
  claim leave_enough_paper(result, flake, choices)

  gap = choices.gap(flake.squared_reach(), at_least: least_paper)
  steps_per_millimeter = F64(flake.squared_reach()).sqrt() / F64(choices.radius())
  half = half_diagonal * steps_per_millimeter
  var height = (1.0 - first_share_inward) * height_of_outline(flake)
  while height > half {
    holes = all_around(top_hole(height, half))
    if have_room(holes, flake.outline.edges, gap) {
      proof room_is_enough(holes, flake, choices, gap)
      return holes
    }

    height -= steps_per_millimeter
  }

  []
}

// How many steps straight up the outline is. That's the first point's tip, or else the middle of a
// plain hexagon's side.
fn height_of_outline(flake: Flake) -> F64 {
  tip = flake.outline.edges.first_where(edge => edge.to.y > 0 and edge.to.y == -2 * edge.to.x)
  F64(tip?.to.y else side) * 3.0.sqrt() / 2.0
}

fn top_hole(height: F64, half: F64) -> Hole {
  (middle, width) = (straight_up(height), whole_steps(half))
  Hole {
    inner: straight_up(height - half),
    right: Point { x: middle.x + width, y: middle.y },
    outer: straight_up(height + half),
    left: Point { x: middle.x - width, y: middle.y },
  }
}

// Only every other row of the grid has a point on that line, so they're √3 steps apart.
fn straight_up(height: F64) -> Point {
  count = whole_steps(height / 3.0.sqrt())
  Point { x: -count, y: 2 * count }
}

fn whole_steps(length: F64) -> Int { length.round().to_int() else panic("that's off the grid") }

fn all_around(first: Hole) -> List<Hole> {
  var holes: List<Hole> = [first]
  for i in 0..5 { holes.push(holes[i].turned()) }
  holes
}

fn have_room(holes: [Hole], outline: [Edge], gap: Gap) -> Bool {
  every i, hole in holes {
    hole.is_clear_of(outline, gap)
      and holes[..i].all(other => hole.is_clear_of(other.edges(), gap))
      and hole.corners().all(corner => is_inside(corner, outline))
  }
}

fn Hole.is_clear_of(self, edges: [Edge], gap: Gap) -> Bool {
  @edges().all(own => edges.all(other => not come_within(own, other, gap)))
}
