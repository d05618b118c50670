// Why it's enough to measure around one image of each point, as it's added.
part of cutout

proof fn the_hexagon_is_spaced(gap: Gap) { claim is_spaced(Flake.hexagon().outline.edges, gap) }

proof fn crowding_is_on_every_side(edges: [Edge], a: Edge, b: Edge, gap: Gap, i: Int) {
  require is_symmetric(edges), edges.has(b), not are_spaced(a, b, gap), 0 <= i < 12
  decreases i
  claim edges.has(images(b)[i]) and not are_spaced(images(a)[i], images(b)[i], gap)

  images_come_in_order(a, i)
  images_come_in_order(b, i)
  if i > 0 {
    earlier = if i < 6 { i - 1 } else { i - 6 }
    crowding_is_on_every_side(edges, a, b, gap, earlier)
    gaps_are_the_same_on_every_side(images(a)[earlier], images(b)[earlier], gap)
  }
}

proof fn a_crowded_edge_is_old(flake: Flake, grown: Flake, bud: Bud, gap: Gap, a: Edge, b: Edge) {
  spec (before, after) = (flake.outline.edges, grown.outline.edges)

  require before.has(bud.edge), after == budded(before, images(bud.edge), bud.frost)
  require every piece in bud.edges() { stands_clear(piece, after, gap) }
  require after.has(a), after.has(b)

  claim are_spaced(a, b, gap) or before.has(a)

  each_new_edge_is_an_image(flake, bud, a)
  if not are_spaced(a, b, gap) {
    prove every i in 0..12 { not bud.edges().has(images(a)[i]) } by {
      crowding_is_on_every_side(after, a, b, gap, i)
    }
  }
}

proof fn one_bud_speaks_for_its_images(flake: Flake, grown: Flake, bud: Bud, gap: Gap) {
  spec (before, after) = (flake.outline.edges, grown.outline.edges)

  require before.has(bud.edge), after == budded(before, images(bud.edge), bud.frost)
  require every piece in bud.edges() { stands_clear(piece, after, gap) }

  claim if is_spaced(before, gap) { is_spaced(after, gap) }

  if is_spaced(before, gap) {
    prove every a in after {
      every b in after { are_spaced(a, b, gap) }
    } by {
      a_crowded_edge_is_old(flake, grown, bud, gap, a, b)
      a_crowded_edge_is_old(flake, grown, bud, gap, b, a)
    }
  }
}

proof fn spaced_edges_are_cuttable(edges: [Edge], choices: Choices, squared_reach: Int, gap: Gap) {
  spec (limit, radius) = (choices.tool.limit, half_the_size(choices))
  spec (numerator, denominator) = (limit * limit * squared_reach, radius * radius)

  require is_spaced(edges, gap),
    100_000 * 100_000 * numerator <= side * side * gap * gap * denominator

  claim is_cuttable(edges, choices, squared_reach)

  prove every a in edges {
    every b in edges {
      a == b or are_neighbors(a, b) or keep_their_distance(a, b, numerator, denominator)
    }
  } by {
    if not come_within(a, b, gap) { a_gap_keeps_them_apart(a, b, gap, numerator, denominator) }
  }
}
