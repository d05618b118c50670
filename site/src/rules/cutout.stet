// The part of a flake that can really be cut, at some size and with some tool.
import ./bud { Bud }
import ./choices { Centimeters, Choices, Tool, smallest_size }
import ./edge { Edge, Gap, are_neighbors, come_within }
import ./flake { Flake }
import ./game { Game }

// `flake` has just the points that are kept.
pub type Cutout {
  pub readonly choices: Choices,
  pub readonly flake: Flake,
  pub readonly kept: List<Bud>,
  pub readonly left_out: List<Bud>,
}

pub fn Cutout.new(game: Game, choices: Choices) -> Cutout {
  gap = choices.gap(game.flake().squared_reach())
  var flake = Flake.hexagon(), kept = List<Bud>(), left_out = List<Bud>()
  for bud in game.buds() {
    if add_if_it_fits(edit flake, bud, gap) { kept.push(bud) } else { left_out.push(bud) }
  }

  Cutout { choices, flake, kept, left_out }
}

// The smallest size that keeps every point, or none if no size does.
pub fn size_for_all(game: Game, tool: Tool) -> Centimeters? {
  squared_reach = game.flake().squared_reach()
  var flake = Flake.hexagon(), choices = Choices { size: smallest_size, tool }

  // A point that fits at one size fits at every larger one, so there's no need to start again.
  for bud in game.buds() {
    while not add_if_it_fits(edit flake, bud, choices.gap(squared_reach)) {
      choices.size = try Centimeters.of(choices.size + 1)
    }
  }

  choices.size
}

fn add_if_it_fits(edit flake: Flake, bud: Bud, gap: Gap) -> Bool {
  if not flake.outline.edges.has(bud.edge) { return false }
  var grown = flake
  grown.grow(bud) catch _ { return false }

  // The flake is symmetric, so each image has just as much room as the bud itself.
  if not bud.edges().all(piece => stands_clear(piece, grown.outline.edges, gap)) { return false }
  flake = grown
  true
}

fn stands_clear(piece: Edge, edges: [Edge], gap: Gap) -> Bool {
  edges.all(
    other => other == piece or are_neighbors(piece, other) or not come_within(piece, other, gap)
  )
}
