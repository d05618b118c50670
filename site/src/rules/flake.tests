import ./bud { is_long_enough }
import ./edge { are_clear }
import ./outline { Refusal }

fn bud_on(flake: Flake, index: Int, frost: Frost) -> Bud {
  Bud { edge: flake.outline.edges[index % flake.outline.edges.size], frost }
}

test "the first growth is on six sides, and each later one is on both halves of all six" {
  var flake = Flake.hexagon()
  flake.grow(bud_on(flake, 2, :star))
  expect flake.outline.edges.size == 6 * 4
  flake.grow(bud_on(flake, 1, :plate))
  expect flake.outline.edges.size == 12 + 12 * 4
}

test "a bud that has room by itself is refused if it would run into its own reflection" {
  var flake = Flake.hexagon()
  flake.grow(bud_on(flake, 0, :needle))
  var lopsided = copy flake.outline
  lopsided.grow(1, :needle)
  expect flake.grow(bud_on(flake, 1, :needle)) fails Refusal.would_cross
  expect flake.outline.edges.size == 24
}

// Grows every image at once, and then compares every pair of edges.
fn plainly_grown(edges: [Edge], bud: Bud) -> List<Edge>? {
  var struck = List<Edge>(), image = bud.edge
  for _ in 0..6 {
    struck.extend([image, image.mirrored()])
    image = image.turned()
  }

  var grown = List<Edge>()
  for edge in edges {
    if struck.has(edge) { grown.extend(Bud { ..bud, edge }.edges()) } else { grown.push(edge) }
  }

  for i, a in grown {
    if not is_long_enough(a) or not grown[..i].all(b => are_clear(a, b)) { return none }
  }

  grown
}

type Strikes = List<(u8, Frost)> where it.size <= 10

test "growth agrees with a plain model, on what's refused too" (strikes: Strikes) {
  var flake = Flake.hexagon()
  for (index, frost) in strikes {
    bud = bud_on(flake, index, frost)
    expected = plainly_grown(flake.outline.edges, bud)
    flake.grow(bud) catch _ {
      expect expected is none
      continue
    }

    expect expected == flake.outline.edges
  }
}
