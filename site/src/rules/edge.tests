import ./point { Point }

fn between(x1: Int, y1: Int, x2: Int, y2: Int) -> Edge {
  Edge { from: Point { x: x1, y: y1 }, to: Point { x: x2, y: y2 } }
}

test "edges that cross, touch or overlap aren't apart" {
  floor = between(0, 0, 6, 0)
  expect not are_apart(floor, between(3, -1, 3, 1))
  expect not are_apart(floor, between(3, 0, 3, 1))
  expect not are_apart(floor, between(6, 0, 9, 4))
  expect not are_apart(floor, between(5, 0, 9, 0))
}

test "an edge may lead into the next, unless that runs back along it" {
  floor = between(0, 0, 6, 0)
  expect are_clear(floor, between(6, 0, 0, 1))
  expect are_clear(floor, between(6, 0, 9, 0))
  expect not are_clear(floor, between(6, 0, 2, 0))
  expect not are_clear(floor, between(0, 0, 0, 5))
}

// A hundred-thousandth of the side is 10.63 steps, and the square of that is 112.97.
test "edges that aren't neighbors touch within a hundred-thousandth of the side, and no further" {
  // The rows of the grid are 0.866 apart, so these tips are 10.39 and 11.26 above the floor.
  floor = between(-900, 0, 900, 0)
  expect not are_clear(floor, between(0, 12, 0, 900))
  expect are_clear(floor, between(0, 13, 0, 900))

  // From end to end, these gaps have squares of 112 and 117, the nearest that the grid allows.
  expect not are_clear(floor, between(908, 4, 2000, 4))
  expect are_clear(floor, between(909, 3, 2000, 3))

  // Beside a slanting edge, these have squares of 112.96 and 112.98.
  slope = between(0, 0, 1001, 37)
  expect not are_clear(slope, between(825, 43, 500, 900))
  expect are_clear(slope, between(338, 25, 500, 900))
}

// A hundredth of the side is 10,628.82 steps, or 12,273.1 rows.
test "a wider gap is measured just as exactly" {
  floor = between(-90_000, 0, 90_000, 0)
  expect come_within(floor, between(0, 12_273, 0, 90_000), 1000)
  expect not come_within(floor, between(0, 12_274, 0, 90_000), 1000)
  expect come_within(floor, between(100_628, 0, 200_000, 0), 1000)
  expect not come_within(floor, between(100_629, 0, 200_000, 0), 1000)

  // Edges that cross have no gap at all, however far off their ends are.
  expect come_within(floor, between(0, -90_000, 0, 90_000), 1000)
}

test "the longest edges on the grid are measured without overflow" {
  across = between(-16_000_000, 16_000_000, 16_000_000, -16_000_000)
  expect are_clear(across, between(13, 0, 16_000_000, 0))
  expect not are_clear(across, between(12, 0, 16_000_000, 0))
  expect come_within(across, between(1_227_000, 0, 16_000_000, 0), 99_999)
  expect not come_within(across, between(1_228_000, 0, 16_000_000, 0), 99_999)
}

type Small = Int where 0 <= it <= 3

// On so small a grid, two edges can only cross at a fraction whose denominator is 18 or less.
fn meet_by_search(a: Edge, b: Edge) -> Bool {
  for whole in 1..=18 {
    for s in 0..=whole {
      for t in 0..=whole {
        x = (whole - s) * a.from.x + s * a.to.x - (whole - t) * b.from.x - t * b.to.x
        y = (whole - s) * a.from.y + s * a.to.y - (whole - t) * b.from.y - t * b.to.y
        if x == 0 and y == 0 { return true }
      }
    }
  }

  false
}

test "edges are apart just when a search finds no point on both" (
  a: (Small, Small, Small, Small),
  b: (Small, Small, Small, Small),
) {
  first = between(a.0, a.1, a.2, a.3)
  second = between(b.0, b.1, b.2, b.3)
  expect are_apart(first, second) == not meet_by_search(first, second)
}
