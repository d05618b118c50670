// Flies one shot. Floats work out where the speck should bounce, and then speck.stet decides, with
// exact arithmetic, whether it may go there. Saves and links hold only shots, so even reordering a
// sum here can change people's flakes. old_saves.tests watches for that.
import ./bud { Bud }
import ./edge { Edge }
import ./flake { Flake }
import ./outline { Refusal }
import ./point { Point }
import ./shot { Shot }
import ./speck { Speck }
import ./vector { Vector, position, toward }

// The speck turns this far from a wall, and each wall counts as this much longer at both ends.
// That's about twenty steps of the grid, and far too little to see.
const radius = 0.002

// The speck flew from `from` to `to`, and there it struck the bud's edge.
pub data Bounce { from: Point, to: Point, bud: Bud, refusal: Refusal? }

// `flake` is what the shot left behind.
pub data Flight { shot: Shot, bounces: List<Bounce>, flake: Flake }

pub fn Bounce.grown(self) -> Bud? {
  if @refusal is none { @bud } else { none }
}

pub fn Flight.buds(self) -> List<Bud> { @bounces.filter_map(bounce => bounce.grown()) }

pub fn fly(flake: Flake, shot: Shot) -> Flight {
  claim result.shot == shot and result.bounces.size <= shot.bounces

  var speck = Speck(flake), heading = toward(shot.degrees()), bounces = List<Bounce>()
  for _ in 0..shot.bounces {
    from = speck.at
    wall = first_wall(speck, heading) else break

    // If the exact check ever disagrees with the floats, the speck melts where it is.
    if not approach(edit speck, heading, wall) { break }

    bud = Bud { edge: wall.edge, frost: shot.frost }
    var refusal: Refusal? = none
    speck.grow(bud) catch why { refusal = why }
    bounces.push(Bounce { from, to: speck.at, bud, refusal })
    heading -= wall.outward * (2.0 * heading.dot(wall.outward))
  }

  Flight { shot, bounces, flake: speck.flake }
}

// An edge that the speck is heading for. `distance` is how far it has to fly to get there.
data Wall { edge: Edge, outward: Vector, distance: F64 }

fn first_wall(speck: Speck, heading: Vector) -> Wall? {
  start = position(speck.at)
  speck.flake.outline.edges
    .filter_map(edge => wall_ahead(start, heading, edge))
    .min_by(wall => wall.distance)
}

fn wall_ahead(start: Vector, heading: Vector, edge: Edge) -> Wall? {
  corner = position(edge.from)
  span = position(edge.to) - corner
  length = span.length()
  along = span / length
  outward = Vector { x: -along.y, y: along.x }

  closing_speed = heading.dot(outward)
  gap = (corner - start).dot(outward)
  if closing_speed <= 0.0 or gap < 0.0 { return none }

  distance = gap / closing_speed
  offset = (start + heading * distance - corner).dot(along)
  if -radius <= offset <= length + radius { Wall { edge, outward, distance } } else { none }
}

// Stops just short of the wall. In a tight corner that spot may touch the other wall, so this
// backs off until there's room, and at worst stays where it is.
fn approach(edit speck: Speck, heading: Vector, wall: Wall) -> Bool {
  start = position(speck.at)
  for margin in [1.0, 4.0, 16.0, 64.0] {
    distance = max(wall.distance - margin * radius / heading.dot(wall.outward), 0.0)
    if speck.move_to((start + heading * distance).nearest_point()) { return true }
  }

  false
}
