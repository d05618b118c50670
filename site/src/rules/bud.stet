// A bud is the triangle that pops out of the middle third of an edge.
import ./edge { Edge }
import ./point { Point, side, sixth_of }
import ./proofs/algebra { squared, squares_keep_order }

part proofs/bud

// How tall a bud is. A rise of 1 makes it equilateral, and a rise of 3 is three times as tall.
pub table Frost | label: Str | rise: u8 {
  plate         | "Plate"    | 1
  star          | "Star"     | 2
  needle        | "Needle"   | 3
}

// No edge may be shorter than a fortieth of the hexagon's side.
const shortest_edge = side / 40

pub data Bud { edge: Edge, frost: Frost }

// Where the middle third begins.
pub fn Bud.start(self) -> Point {
  Edge { from, to } = @edge
  sixth_of(4 * from.x + 2 * to.x, 4 * from.y + 2 * to.y)
}

// Where the middle third ends.
pub fn Bud.end(self) -> Point {
  Edge { from, to } = @edge
  sixth_of(2 * from.x + 4 * to.x, 2 * from.y + 4 * to.y)
}

pub fn Bud.tip(self) -> Point {
  // It points away from the ice.
  claim if is_long_enough(@edge) { @edge.leftness(result) < 0 }

  Edge { from, to } = @edge
  (x, y, rise) = (to.x - from.x, to.y - from.y, Int(@frost.rise))

  // On this grid, (x + 2y, -2x - y) is square to (x, y), on its right, and √3 times as long.
  tip = sixth_of(3 * (from.x + to.x) + rise * (x + 2 * y), 3 * (from.y + to.y) - rise * (2 * x + y))

  // The true tip is well to the right of the edge, and rounding slips it by only a step or two.
  spec slip_x = 6 * (tip.x - from.x) - 3 * x - rise * (x + 2 * y)
  spec slip_y = 6 * (tip.y - from.y) - 3 * y + rise * (2 * x + y)
  prove 6 * @edge.leftness(tip) == x * slip_y - y * slip_x - 2 * rise * @edge.squared_length()
  proof rounding_is_outweighed(x, y, slip_x, slip_y, rise)
  tip
}

// The four edges that take the place of the old one.
pub fn Bud.edges(self) -> List<Edge> {
  (start, tip, end) = (@start(), @tip(), @end())
  [
    Edge { from: @edge.from, to: start },
    Edge { from: start, to: tip },
    Edge { from: tip, to: end },
    Edge { from: end, to: @edge.to },
  ]
}

pub fn is_long_enough(edge: Edge) -> Bool { edge.squared_length() >= shortest_edge * shortest_edge }

// Whether both ends are ten times the edge's length from the side of the grid. A bud's tip uses up
// one of those ten, and its edges are under nine tenths as long, so the room never runs out.
pub spec fn has_room(edge: Edge) -> Bool {
  100 * edge.squared_length() <= room_around(edge) * room_around(edge)
}

spec fn room_around(edge: Edge) -> Int { min(edge.from.room(), edge.to.room()) }

pub proof fn a_bud_stays_on_the_grid(bud: Bud) {
  require has_room(bud.edge), is_long_enough(bud.edge)
  claim bud.tip() returns _
  claim every piece in bud.edges() { has_room(piece) }

  corners_keep_their_distance(bud)
  pieces_are_shorter(bud)
  prove every piece in bud.edges() { has_room(piece) } by { room_is_inherited(bud.edge, piece) }
}

// A bud stands on the middle third of its edge, to within two steps of the grid.
pub proof fn a_bud_takes_the_middle_third(bud: Bud) {
  spec from = bud.edge.from
  spec to = bud.edge.to
  claim (3 * bud.start().x - 2 * from.x - to.x).abs() <= 6
  claim (3 * bud.start().y - 2 * from.y - to.y).abs() <= 6
  claim (3 * bud.end().x - from.x - 2 * to.x).abs() <= 6
  claim (3 * bud.end().y - from.y - 2 * to.y).abs() <= 6
}
