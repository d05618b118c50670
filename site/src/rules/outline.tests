import ./point { center }

// Lengths are given in thousandths of the hexagon's side.
fn thousandths(squared_length: Int) -> F64 {
  (F64(squared_length).sqrt() * 1000.0 / F64(side)).round()
}

fn lengths(edges: [Edge]) -> List<F64> { edges.map(edge => thousandths(edge.squared_length())) }

test "the table begins as a plain hexagon" {
  expect lengths(Outline.hexagon().edges) == List.filled(6, 1000.0)
}

test "each frost has its own height of triangle, on the outside" {
  (frost, flank, reach) =
    each((Frost.plate, 333.0, 1155.0), (Frost.star, 601.0, 1443.0), (Frost.needle, 882.0, 1732.0))
  var outline = Outline.hexagon()
  outline.grow(0, frost)
  expect lengths(outline.edges) == [333.0, flank, flank, 333.0] + List.filled(5, 1000.0)
  expect thousandths(outline.edges[1].to.squared_distance(center)) == reach
}

test "an edge can be cut in thirds three times, but not a fourth" {
  var outline = Outline.hexagon()
  for _ in 0..3 { outline.grow(0, :plate) }
  before = outline
  expect outline.grow(0, :plate) fails Refusal.too_small
  expect outline == before
}

test "the shortest edge is a fortieth of the hexagon's side" {
  expect is_long_enough(Edge { from: center, to: Point { x: 26_572, y: 0 } })
  expect not is_long_enough(Edge { from: center, to: Point { x: 26_571, y: 0 } })
}

test "a needle is refused where it would run into an arm, though a plate fits there" {
  var outline = Outline.hexagon()
  outline.grow(0, :needle)
  outline.grow(1, :needle)
  outline.grow(1, :needle)
  before = outline
  expect outline.grow(0, :needle) fails Refusal.would_cross
  expect outline == before
  outline.grow(0, :plate)
}
