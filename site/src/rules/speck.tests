import ./point { side }
import ./vector { Vector }

fn at(x: F64, y: F64) -> Point { Vector { x, y }.nearest_point() }

// Its arms point up, down and at every 60 degrees between, and reach out to 173.
fn six_armed() -> Flake {
  var flake = Flake.hexagon()
  flake.grow(Bud { edge: flake.outline.edges[0], frost: :needle })
  flake
}

test "an arm is inside, and neither the gap between two arms nor the outline itself is" {
  edges = six_armed().outline.edges
  expect is_inside(center, edges) and is_inside(at(0.0, -170.0), edges)
  expect not is_inside(at(0.0, -175.0), edges) and not is_inside(at(-110.0, 0.0), edges)
  expect not is_inside(Point { x: side, y: 0 }, edges)
  expect not is_inside(Point { x: side - 5, y: 5 }, edges)
}

test "the speck can go up an arm, but can't leave it or jump across to the next" {
  var speck = Speck(six_armed())
  expect speck.move_to(at(0.0, -160.0))
  expect not speck.move_to(at(0.0, -180.0))
  expect is_inside(at(138.6, -80.0), speck.flake.outline.edges)
  expect not speck.move_to(at(138.6, -80.0))
  expect speck.at == at(0.0, -160.0)
}
