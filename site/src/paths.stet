// Turns the rules' shapes into the text of SVG paths.
import ./rules/bud { Bud }
import ./rules/edge { Edge }
import ./rules/flake { Flake, images }
import ./rules/flight { Flight }
import ./rules/vector { Vector, position }

pub fn line(points: [Vector], decimals: Int = 2) -> Text {
  "M" + points.map(point => "{point.x.round_to(decimals)} {point.y.round_to(decimals)}").join("L")
}

pub fn polygon(corners: [Vector], decimals: Int = 2) -> Text { line(corners, decimals) + "Z" }

pub fn outline(flake: Flake) -> Text { polygon(corners(flake)) }

pub fn corners(flake: Flake) -> List<Vector> {
  flake.outline.edges.map(edge => position(edge.from))
}

// The outline while `bud` is only a `share` of the way out.
pub fn popping_outline(flake: Flake, bud: Bud, share: F64) -> Text {
  tips = Map.of(all_around(bud), image => (image.tip(), foot(image)))
  polygon(flake.outline.edges.map(edge => {
    corner = position(edge.from)
    tips.get(edge.from).map(base => base.partway_to(corner, share)) else corner
  }))
}

// The middle of a bud's base.
fn foot(bud: Bud) -> Vector { position(bud.start()).partway_to(position(bud.end()), 0.5) }

// How far the flake's furthest point is from the center.
pub fn reach(flake: Flake) -> F64 { corners(flake).map(corner => corner.length()).max() else 0.0 }

// The bud as it appears on every side.
pub fn all_around(bud: Bud) -> List<Bud> {
  var buds = List<Bud>()
  for edge in images(bud.edge) {
    if not buds.any(other => other.edge == edge) { buds.push(Bud { ..bud, edge }) }
  }

  buds
}

pub fn triangles(buds: [Bud], scale: F64 = 1.0) -> Text {
  buds.flat_map(all_around)
    .map(bud => polygon([bud.start(), bud.tip(), bud.end()].map(point => position(point) * scale)))
    .join("")
}

// Each bud is cut like a gem, with a ridge down its middle. These are the faces on one side of it.
pub fn facets(buds: [Bud]) -> Text {
  buds.flat_map(all_around)
    .map(bud => polygon([position(bud.start()), position(bud.tip()), foot(bud)]))
    .join("")
}

pub fn route(flight: Flight) -> Text {
  line([Vector {}] + flight.bounces.map(bounce => position(bounce.to)))
}

// The legs as they'd look in a kaleidoscope.
pub fn tracery(legs: [Edge]) -> Text {
  legs.flat_map(images).map(leg => line([position(leg.from), position(leg.to)])).join("")
}
