import random
import ../helpers/games { game_of, played, random_shots }
import ./bud { is_long_enough }
import ./edge { are_clear }
import ./outline { Refusal }
import ./vector { position }

fn bud_on(flake: Flake, index: Int, frost: Frost) -> Bud {
  Bud { edge: flake.outline.edges[index % flake.outline.edges.size], frost }
}

test "the first growth is on six sides, and each later one is on both halves of all six" {
  var flake = Flake.hexagon()
  flake.grow(bud_on(flake, 2, :star))
  expect flake.outline.edges.size == 6 * 4
  flake.grow(bud_on(flake, 1, :plate))
  expect flake.outline.edges.size == 12 + 12 * 4
}

test "a bud that has room by itself is refused if it would run into its own reflection" {
  var flake = Flake.hexagon()
  flake.grow(bud_on(flake, 0, :needle))
  var lopsided = copy flake.outline
  lopsided.grow(1, :needle)
  expect flake.grow(bud_on(flake, 1, :needle)) fails Refusal.would_cross
  expect flake.outline.edges.size == 24
}

fn distance(point: Point, edge: Edge) -> F64 {
  (spot, from, to) = (position(point), position(edge.from), position(edge.to))
  share = (spot - from).dot(to - from) / (to - from).dot(to - from)
  (spot - from.partway_to(to, share.clamp(0.0, 1.0))).length()
}

// Whether a corner is within a hundred-thousandth of the side, which is 100 long, of an edge that
// doesn't end there. The outline is symmetric, so a sixth of the corners will do.
fn touches_itself(edges: [Edge]) -> Bool {
  edges[..edges.size / 6].any(own => {
    edges.any(edge => edge != own and edge.to != own.from and distance(own.from, edge) <= 0.001)
  })
}

// Grows every image at once, and then compares every pair of edges.
fn plainly_grown(edges: [Edge], bud: Bud) -> List<Edge>? {
  var struck = List<Edge>(), image = bud.edge
  for _ in 0..6 {
    struck.extend([image, image.mirrored()])
    image = image.turned()
  }

  var grown = List<Edge>()
  for edge in edges {
    if struck.has(edge) { grown.extend(Bud { ..bud, edge }.edges()) } else { grown.push(edge) }
  }

  for i, a in grown {
    if not is_long_enough(a) or not grown[..i].all(b => are_clear(a, b)) { return none }
  }

  if touches_itself(grown) { none } else { grown }
}

type Strikes = List<(u8, Frost)> where it.size <= 10

test "growth agrees with a plain model, on what's refused too" (strikes: Strikes) {
  var flake = Flake.hexagon()
  for (index, frost) in strikes {
    bud = bud_on(flake, index, frost)
    expected = plainly_grown(flake.outline.edges, bud)
    flake.grow(bud) catch _ {
      expect expected is none
      continue
    }

    expect expected == flake.outline.edges
  }
}

test "growth agrees with the plain model where a tip just touches, and where it just doesn't" {
  text = each(
    Text("star-9-2503_needle-9-1127"),
    "plate-1-466_star-5-1970_plate-3-2933",
    "needle-6-67_star-5-1627_needle-12-2151_plate-6-1089",
    "needle-8-1171_star-8-134_needle-8-1734_star-8-374",
  )

  var edges = Flake.hexagon().outline.edges
  for flight in played(text).flights {
    for bounce in flight.bounces {
      grown = plainly_grown(edges, bounce.bud)
      expect (grown is none) == (bounce.refusal is not none)
      edges = grown else edges
    }
  }
}

// About one of these games in fifty tries to grow a tip that would touch.
test "no flake ever touches itself" {
  set_time_limit(120s)
  var dice = random.new(each(1, 2, 3))
  for _ in 0..200 {
    game = game_of(random_shots(edit dice, 8, bounces: 12))
    expect not touches_itself(game.flake().outline.edges)
  }
}
