// Flies one shot. Floats work out where the speck should bounce, and then speck.stet decides, with
// exact arithmetic, whether it may go there. Saves and links hold only shots, so even reordering a
// sum here can change people's flakes. old_saves.tests watches for that.
import ./bud { Bud, Frost }
import ./edge { Edge, are_apart }
import ./flake { Flake, are_in_reach, budded, images, only_a_bud_adds_to_the_reach }
import ./outline { Refusal }
import ./point { Point, center }
import ./shot { Shot }
import ./speck { Speck, encloses, is_fair_refusal }
import ./vector { Vector, position, toward }

// The speck turns this far from a wall, and each wall counts as this much longer at both ends.
// That's about twenty steps of the grid, and far too little to see.
const radius = 0.002

// The speck flew from `from` to `to`, and there it struck the bud's edge.
pub data Bounce { from: Point, to: Point, bud: Bud, refusal: Refusal? }

// `flake` is what the shot left behind.
pub data Flight { shot: Shot, bounces: List<Bounce>, flake: Flake }

pub fn Bounce.grown(self) -> Bud? {
  if @refusal is none { @bud } else { none }
}

pub fn Flight.buds(self) -> List<Bud> { @bounces.filter_map(bounce => bounce.grown()) }

// The edges after each of these buds has grown in turn, on every side.
pub spec fn grown_by(edges: [Edge], buds: [Bud]) -> [Edge] {
  last = buds.last() else return edges
  budded(grown_by(edges, buds[..buds.size - 1]), images(last.edge), last.frost)
}

// The edges after these bounces.
spec fn edges_after(edges: [Edge], bounces: [Bounce]) -> [Edge] {
  grown_by(edges, bounces.filter_map(bounce => bounce.grown()))
}

// Whether the speck could have made this bounce among these edges.
spec fn is_true_bounce(edges: [Edge], bounce: Bounce) -> Bool {
  leg = Edge { from: bounce.from, to: bounce.to }
  (every edge in edges { are_apart(leg, edge) })
    and encloses(edges, bounce.from)
    and encloses(edges, bounce.to)
    and edges.has(bounce.bud.edge)
    and match bounce.refusal {
      some(reason) => is_fair_refusal(reason, edges, bounce.bud, bounce.to)
      none => encloses(budded(edges, images(bounce.bud.edge), bounce.bud.frost), bounce.to)
    }
}

// Where the speck is after these bounces.
spec fn last_stop(bounces: [Bounce]) -> Point { bounces.last()?.to else center }

spec fn is_true_route(edges: [Edge], bounces: [Bounce], frost: Frost) -> Bool {
  every i, bounce in bounces {
    bounce.from == last_stop(bounces[..i])
      and bounce.bud.frost == frost
      and is_true_bounce(edges_after(edges, bounces[..i]), bounce)
  }
}

pub fn fly(flake: Flake, shot: Shot) -> Flight {
  claim never panics except [Vector.nearest_point]
  claim result.shot == shot and result.bounces.size <= shot.bounces

  // The buds that it reports are just those that grew.
  claim result.flake.outline.edges == grown_by(flake.outline.edges, result.buds())

  // The flake reaches as far as it did, and as far as each of those buds.
  claim result.flake.squared_reach() >= flake.squared_reach()
  claim are_in_reach(result.buds(), result.flake.squared_reach())

  // The legs join up from the center, and each is inside the flake as it was at the time.
  claim is_true_route(flake.outline.edges, result.bounces, shot.frost)

  var speck = Speck(flake), heading = toward(shot.degrees()), bounces = List<Bounce>()
  for _ in 0..shot.bounces {
    invariant speck.flake.outline.edges == edges_after(flake.outline.edges, bounces)
    invariant speck.at == last_stop(bounces)
    invariant is_true_route(flake.outline.edges, bounces, shot.frost)
    invariant speck.flake.squared_reach() >= flake.squared_reach()
    invariant are_in_reach(
      bounces.filter_map(bounce => bounce.grown()),
      speck.flake.squared_reach(),
    )

    spec before = speck.flake
    from = speck.at
    wall = first_wall(speck, heading) else break

    // If the exact check ever disagrees with the floats, the speck melts where it is.
    if not approach(edit speck, heading, wall) { break }

    bud = Bud { edge: wall.edge, frost: shot.frost }
    var refusal: Refusal? = none
    speck.grow(bud) catch why { refusal = why }
    proof if refusal is none {
      only_a_bud_adds_to_the_reach(before, bud, speck.flake, speck.flake.squared_reach())
    }

    bounces.push(Bounce { from, to: speck.at, bud, refusal })
    heading -= wall.outward * (2.0 * heading.dot(wall.outward))
  }

  Flight { shot, bounces, flake: speck.flake }
}

// An edge that the speck is heading for. `distance` is how far it has to fly to get there.
data Wall { edge: Edge, outward: Vector, distance: F64 }

fn first_wall(speck: Speck, heading: Vector) -> Wall? {
  claim if result is some(wall) { speck.flake.outline.edges.has(wall.edge) }

  start = position(speck.at)
  speck.flake.outline.edges
    .filter_map(edge => wall_ahead(start, heading, edge))
    .min_by(wall => wall.distance)
}

fn wall_ahead(start: Vector, heading: Vector, edge: Edge) -> Wall? {
  corner = position(edge.from)
  span = position(edge.to) - corner
  length = span.length()
  along = span / length
  outward = Vector { x: -along.y, y: along.x }

  closing_speed = heading.dot(outward)
  gap = (corner - start).dot(outward)
  if closing_speed <= 0.0 or gap < 0.0 { return none }

  distance = gap / closing_speed
  offset = (start + heading * distance - corner).dot(along)
  if -radius <= offset <= length + radius { Wall { edge, outward, distance } } else { none }
}

// Stops just short of the wall. In a tight corner that spot may touch the other wall, so this
// backs off until there's room, and at worst stays where it is.
fn approach(edit speck: Speck, heading: Vector, wall: Wall) -> Bool {
  claim speck.flake == old speck.flake
  claim if result {
    every edge in speck.flake.outline.edges {
      are_apart(Edge { from: old speck.at, to: speck.at }, edge)
    }
  }

  start = position(speck.at)
  for margin in [1.0, 4.0, 16.0, 64.0] {
    distance = max(wall.distance - margin * radius / heading.dot(wall.outward), 0.0)
    if speck.move_to((start + heading * distance).nearest_point()) { return true }
  }

  false
}
