// Why a bud points outward and stays on the grid, in spite of rounding.
part of bud

proof fn rounding_is_outweighed(x: Int, y: Int, slip_x: Int, slip_y: Int, rise: Int) {
  require slip_x.abs() <= 10, slip_y.abs() <= 10, 1 <= rise <= 3

  spec squared_length = x * x + x * y + y * y
  claim if squared_length > 1000 { x * slip_y - y * slip_x < 2 * rise * squared_length }

  // Each product is small beside the squares that make up the edge's length.
  prove 2 * x * slip_y <= x * x + 100
  prove -2 * y * slip_x <= y * y + 100
  prove x * x + y * y <= 2 * (x * x + x * y + y * y)
}

// These three are what a bud's rise multiplies, along each of the grid's directions.
proof fn heights_are_bounded(x: Int, y: Int, room: Int) {
  require room >= 0, 100 * squared(x, y) <= room * room
  claim 5 * (x + 2 * y).abs() <= room
    and 5 * (2 * x + y).abs() <= room
    and 5 * (x - y).abs() <= room
  claim if squared(x, y) >= 10_000 { room >= 1000 }
}

spec fn keeps_its_distance(corner: Point, edge: Edge) -> Bool {
  100 * corner.room() >= 89 * room_around(edge)
}

proof fn corners_keep_their_distance(bud: Bud) {
  require has_room(bud.edge), is_long_enough(bud.edge)
  claim bud.tip() returns _
  claim keeps_its_distance(bud.tip(), bud.edge)
  claim keeps_its_distance(bud.start(), bud.edge) and keeps_its_distance(bud.end(), bud.edge)

  Edge { from, to } = bud.edge
  heights_are_bounded(to.x - from.x, to.y - from.y, room_around(bud.edge))
}

// Rounding turns (x, y) into (near_x, near_y), which isn't much longer.
proof fn rounding_adds_little(x: Int, y: Int, near_x: Int, near_y: Int) {
  require (near_x - x).abs() <= 20, (near_y - y).abs() <= 20
  claim 100 * squared(near_x, near_y) <= 101 * squared(x, y) + 12_120_000

  (slip_x, slip_y) = (near_x - x, near_y - y)
  prove squared(slip_x, slip_y) <= 1200
  prove squared(x - 100 * slip_x, y - 100 * slip_y) >= 0
}

// Six times a piece is close to (x, y), which is at most √28 times as long as the edge.
proof fn piece_is_shorter(edge: Edge, piece: Edge, x: Int, y: Int) {
  (near_x, near_y) = (6 * (piece.to.x - piece.from.x), 6 * (piece.to.y - piece.from.y))

  require is_long_enough(edge), squared(x, y) <= 28 * edge.squared_length()
  require (near_x - x).abs() <= 20, (near_y - y).abs() <= 20

  claim 100 * piece.squared_length() <= 79 * edge.squared_length()

  rounding_adds_little(x, y, near_x, near_y)
}

proof fn pieces_are_shorter(bud: Bud) {
  require is_long_enough(bud.edge), bud.tip() returns _
  claim every piece in bud.edges() {
    100 * piece.squared_length() <= 79 * bud.edge.squared_length()
  }

  Edge { from, to } = bud.edge
  (x, y, rise) = (to.x - from.x, to.y - from.y, Int(bud.frost.rise))
  piece_is_shorter(bud.edge, bud.edges()[0], 2 * x, 2 * y)
  piece_is_shorter(bud.edge, bud.edges()[1], x + rise * (x + 2 * y), y - rise * (2 * x + y))
  piece_is_shorter(bud.edge, bud.edges()[2], x - rise * (x + 2 * y), y + rise * (2 * x + y))
  piece_is_shorter(bud.edge, bud.edges()[3], 2 * x, 2 * y)
}

proof fn room_is_inherited(edge: Edge, piece: Edge) {
  require has_room(edge), 100 * piece.squared_length() <= 79 * edge.squared_length()
  require keeps_its_distance(piece.from, edge), keeps_its_distance(piece.to, edge)
  claim has_room(piece)

  squares_keep_order(89 * room_around(edge), 100 * room_around(piece))
}
