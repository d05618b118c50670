import ./point { Point }

fn between(x1: Int, y1: Int, x2: Int, y2: Int) -> Edge {
  Edge { from: Point { x: x1, y: y1 }, to: Point { x: x2, y: y2 } }
}

test "edges that cross, touch or overlap aren't apart" {
  floor = between(0, 0, 6, 0)
  expect not are_apart(floor, between(3, -1, 3, 1))
  expect not are_apart(floor, between(3, 0, 3, 1))
  expect not are_apart(floor, between(6, 0, 9, 4))
  expect not are_apart(floor, between(5, 0, 9, 0))
}

test "an edge may lead into the next, unless that runs back along it" {
  floor = between(0, 0, 6, 0)
  expect are_clear(floor, between(6, 0, 0, 1))
  expect are_clear(floor, between(6, 0, 9, 0))
  expect not are_clear(floor, between(6, 0, 2, 0))
  expect not are_clear(floor, between(0, 0, 0, 5))
}

type Small = Int where 0 <= it <= 3

// On so small a grid, two edges can only cross at a fraction whose denominator is 18 or less.
fn meet_by_search(a: Edge, b: Edge) -> Bool {
  for whole in 1..=18 {
    for s in 0..=whole {
      for t in 0..=whole {
        x = (whole - s) * a.from.x + s * a.to.x - (whole - t) * b.from.x - t * b.to.x
        y = (whole - s) * a.from.y + s * a.to.y - (whole - t) * b.from.y - t * b.to.y
        if x == 0 and y == 0 { return true }
      }
    }
  }

  false
}

test "edges are apart just when a search finds no point on both" (
  a: (Small, Small, Small, Small),
  b: (Small, Small, Small, Small),
) {
  first = between(a.0, a.1, a.2, a.3)
  second = between(b.0, b.1, b.2, b.3)
  expect are_apart(first, second) == not meet_by_search(first, second)
}
