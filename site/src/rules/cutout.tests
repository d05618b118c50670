import ../helpers/games { FewShots, game_of, played, random_game }
import ../helpers/measures { least_gap, limit_of }
import ./choices { Centimeters, Tool }
import ./levels { Level }
import ./vector { position }

// How many points are kept, how many are left out, and how many edges that leaves.
fn counts(text: Str, size: Centimeters, tool: Tool) -> (Int, Int, Int) {
  cutout = Cutout(played(text), Choices { size, tool })
  (cutout.kept.size, cutout.left_out.size, cutout.flake.outline.edges.size)
}

test "later points are still kept after one has been left out" {
  game = played("star-4-280_star-4-70")
  expect Cutout(game, Choices { size: 16, tool: :scissors }).left_out == game.buds()[2..4]
  expect counts("star-4-280_star-4-70", 16, :scissors) == (5, 2, 168)
  expect counts("star-4-280_star-4-70", 17, :scissors) == (7, 0, 240)
}

test "a finer tool or a larger size keeps more of Blizzard" {
  text = Level.blizzard.recipe
  expect counts(text, 16, :every_point) == (17, 0, 600)
  expect counts(text, 16, :knife) == (12, 5, 420)
  expect counts(text, 16, :scissors) == (5, 12, 168)
  expect counts(text, 16, :childs_scissors) == (3, 14, 96)
  expect counts(text, 40, :scissors) == (12, 5, 420)
}

expect counts("star-1-3559_needle-11-961", 16, :scissors) == (2, 7, 60)
expect counts("star-2-30", 6, :childs_scissors) == (1, 1, 24)
expect counts("plate-4-240", 16, :childs_scissors) == (3, 1, 96)
expect counts("", 6, :childs_scissors) == (0, 0, 6)

test "Every point keeps even the tips that all but touch" {
  game = played(
    each(Text("star-10-777_needle-12-2425"), "needle-6-67_star-5-1627_needle-12-2151_plate-6-1089")
  )
  expect Cutout(game, Choices { size: 6, tool: :every_point }).flake == game.flake()
}

fn with_point(edges: [Edge], bud: Bud) -> List<Edge> {
  var struck = List<Edge>(), image = bud.edge, grown = List<Edge>()
  for _ in 0..6 {
    struck.extend([image, image.mirrored()])
    image = image.turned()
  }

  for edge in edges {
    if struck.has(edge) { grown.extend(Bud { ..bud, edge }.edges()) } else { grown.push(edge) }
  }

  grown
}

// Follows the rule as README.md words it, in millimeters.
fn check_against_model(game: Game, choices: Choices) {
  cutout = Cutout(game, choices)
  reach = game.flake().outline.edges.map(edge => position(edge.from).length()).max() else 0.0
  scale = 10.0 * F64(choices.size) / (2.0 * reach)
  var edges = Flake.hexagon().outline.edges, kept = List<Bud>(), left_out = List<Bud>()
  for bud in game.buds() {
    grown = with_point(edges, bud)
    spare = least_gap(grown.map(edge => position(edge.from) * scale)) - limit_of(choices.tool)
    is_too_near =
      spare < 0.0 or (spare < 0.01 and choices.tool != :every_point and cutout.left_out.has(bud))
    if edges.has(bud.edge) and not is_too_near {
      kept.push(bud)
      edges = grown
    } else {
      left_out.push(bud)
    }
  }

  expect cutout.kept == kept and cutout.left_out == left_out
  expect cutout.flake.outline.edges == edges
}

test "the points that are kept agree with a plain model" (shots: FewShots, choices: Choices) {
  set_time_limit(120s)
  check_against_model(game_of(shots), choices)
}

test "they agree for every level, size and tool" {
  set_time_limit(120s)
  game = played(each(Level.all).recipe)
  for tool in Tool.all {
    for size in 6..=40 { check_against_model(game, Choices { size, tool }) }
  }
}

test "they agree for games of 99 shots" {
  set_time_limit(120s)
  game = random_game(each(1, 2, 3), 99)
  for tool in Tool.all {
    for size in [6, 16, 40] { check_against_model(game, Choices { size, tool }) }
  }
}

expect size_for_all(played("star-4-280_star-4-70"), :scissors) == 17
expect size_for_all(played("star-2-30"), :childs_scissors) == 11
expect size_for_all(played("plate-4-240"), :childs_scissors) == 29
expect size_for_all(played(Level.blizzard.recipe), each(Tool.all[1..])) is none

test "the size that keeps every point is the first that's found by trying them all" {
  set_time_limit(120s)
  tool = each(Tool.all)
  for seed in 0..150 {
    game = random_game(seed, seed % 4)
    var first: Centimeters? = none
    for size in reverse 6..=40 {
      if Cutout(game, Choices { size, tool }).left_out.is_empty() { first = size }
    }

    expect size_for_all(game, tool) == first
  }
}
