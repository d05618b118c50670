// The part of a flake that can really be cut, at some size and with some tool.
import ./bud { Bud }
import ./choices { Centimeters, Choices, Tool, half_the_size, smallest_size }
import ./edge {
  Edge, Gap, a_gap_keeps_them_apart, are_neighbors, come_within, gaps_are_the_same_on_every_side,
  keep_their_distance,
}
import ./flake {
  Flake, a_bud_is_on_the_grown_flake, are_in_reach, budded, each_new_edge_is_an_image, images,
  images_come_in_order, is_symmetric, only_a_bud_adds_to_the_reach, stands_in_the_way,
}
import ./flight { grown_by }
import ./game { Game, no_part_reaches_beyond_the_flake }
import ./hole { Hole, leave_enough_paper, place_holes, unfold_from_one_notch }
import ./point { side }

part proofs/cutout

// `flake` has just the points that are kept. `holes` is empty if they're off, or have no room.
pub type Cutout {
  pub readonly choices: Choices,
  pub readonly flake: Flake,
  pub readonly kept: List<Bud>,
  pub readonly left_out: List<Bud>,
  pub readonly holes: List<Hole>,
}
  claim @flake.outline.edges == grown_by(Flake.hexagon().outline.edges, @kept)
  // Once its own furthest tips are scaled to the size, nothing is narrower than the tool's limit.
  claim is_cuttable(@flake.outline.edges, @choices, @flake.squared_reach())
  // Nor is the paper around a hole, and that's at least 1 mm with any tool.
  claim leave_enough_paper(@holes, @flake, @choices)
  claim @holes.is_empty() or (@choices.wants_holes and unfold_from_one_notch(@holes))

// Whether any two edges that aren't neighbors are at least the tool's limit apart, at the scale
// that makes this reach half of the size.
spec fn is_cuttable(edges: [Edge], choices: Choices, squared_reach: Int) -> Bool {
  (limit, radius) = (choices.tool.limit, half_the_size(choices))
  every a in edges {
    every b in edges {
      a == b
        or are_neighbors(a, b)
        or keep_their_distance(a, b, limit * limit * squared_reach, radius * radius)
    }
  }
}

pub fn Cutout.new(game: Game, choices: Choices) -> Cutout {
  claim result.choices == choices and is_permutation(result.kept + result.left_out, game.buds())
  claim is_cuttable(result.flake.outline.edges, choices, game.flake().squared_reach())

  gap = choices.gap(game.flake().squared_reach())
  spec full_reach = game.flake().squared_reach()
  proof the_hexagon_is_spaced(gap)
  proof no_part_reaches_beyond_the_flake(game)
  var flake = Flake.hexagon(), kept = List<Bud>(), left_out = List<Bud>()
  for i, bud in game.buds() {
    // The pattern so far is just the kept points, with room between them and within the flake.
    invariant is_permutation(kept + left_out, game.buds()[..i])
    invariant flake.outline.edges == grown_by(Flake.hexagon().outline.edges, kept)
    invariant is_spaced(flake.outline.edges, gap)
    invariant flake.squared_reach() <= full_reach

    spec before = flake
    if add_if_it_fits(edit flake, bud, gap) { kept.push(bud) } else { left_out.push(bud) }
    proof if flake != before { only_a_bud_adds_to_the_reach(before, bud, flake, full_reach) }
  }

  // The limit holds at the whole flake's scale, and enlarging what's kept only widens the gaps.
  proof spaced_edges_are_cuttable(flake.outline.edges, choices, full_reach, gap)
  proof spaced_edges_are_cuttable(flake.outline.edges, choices, flake.squared_reach(), gap)
  holes = if choices.wants_holes { place_holes(flake, choices) } else { [] }
  Cutout { choices, flake, kept, left_out, holes }
}

// The smallest size that keeps every point, or none if no size does.
pub fn size_for_all(game: Game, tool: Tool) -> Centimeters? {
  squared_reach = game.flake().squared_reach()
  var flake = Flake.hexagon(), choices = Choices { size: smallest_size, tool }

  // A point that fits at one size fits at every larger one, so there's no need to start again.
  for bud in game.buds() {
    while not add_if_it_fits(edit flake, bud, choices.gap(squared_reach)) {
      choices.size = try Centimeters.of(choices.size + 1)
    }
  }

  choices.size
}

spec fn is_spaced(edges: [Edge], gap: Gap) -> Bool {
  every a in edges {
    every b in edges { are_spaced(a, b, gap) }
  }
}

fn add_if_it_fits(edit flake: Flake, bud: Bud, gap: Gap) -> Bool {
  spec before = old flake.outline.edges
  spec wanted = budded(before, images(bud.edge), bud.frost)
  claim if result {
    before.has(bud.edge) and flake.outline.edges == wanted
  } else {
    flake == old flake
  }

  claim if result and is_spaced(before, gap) { is_spaced(flake.outline.edges, gap) }

  // No point is left out without a reason.
  claim result
    or not before.has(bud.edge)
    or not is_spaced(wanted, gap)
    or stands_in_the_way(:too_small, before, bud)
    or stands_in_the_way(:would_cross, before, bud)

  if not flake.outline.edges.has(bud.edge) { return false }
  var grown = flake
  grown.grow(bud) catch _ { return false }

  proof a_bud_is_on_the_grown_flake(flake, bud)

  // The flake is symmetric, so each image has just as much room as the bud itself.
  if not bud.edges().all(piece => stands_clear(piece, grown.outline.edges, gap)) { return false }
  proof one_bud_speaks_for_its_images(flake, grown, bud, gap)
  flake = grown
  true
}

fn stands_clear(piece: Edge, edges: [Edge], gap: Gap) -> Bool {
  edges.all(other => are_spaced(piece, other, gap))
}

fn are_spaced(a: Edge, b: Edge, gap: Gap) -> Bool {
  a == b or are_neighbors(a, b) or not come_within(a, b, gap)
}
