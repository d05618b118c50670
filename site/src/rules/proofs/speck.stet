// Why the center is inside every flake. No edge passes through it, since that edge would overlap
// its own half turn. And a loop that's its own reflection meets the mirror's line in just two
// places, which here are the hexagon's left and right corners. So a line to the right crosses one
// edge.
part of speck

spec fn half_turned(edge: Edge) -> Edge { edge.turned().turned().turned() }

proof fn an_edge_through_the_center_overlaps_its_half_turn(edge: Edge) {
  require edge.from != edge.to, not are_apart(Edge { from: center, to: center }, edge)
  claim half_turned(edge) != edge and not are_clear(edge, half_turned(edge))
}

proof fn an_edge_across_the_mirror_meets_its_reflection(edge: Edge) {
  require (edge.from.y < 0 < edge.to.y) or (edge.to.y < 0 < edge.from.y)
  claim not are_clear(edge, edge.mirrored())
}

proof fn edges_have_two_ends(flake: Flake) {
  claim every edge in flake.outline.edges { edge.from != edge.to }
}

proof fn clear_edges_end_apart(a: Edge, b: Edge) {
  require are_clear(a, b), a.from != a.to, b.from != b.to
  claim a.to != b.to
}

proof fn no_two_edges_end_together(flake: Flake) {
  spec edges = flake.outline.edges
  claim every i, a in edges {
    every j, b in edges { i == j or a.to != b.to }
  }

  prove every i, a in edges {
    every j, b in edges { i == j or a.to != b.to }
  } by {
    if i != j { clear_edges_end_apart(a, b) }
  }
}

// Going backward from the right-hand corner, the edges are the reflections of those going forward.
proof fn the_loop_mirrors_itself(flake: Flake, index: Int) {
  spec edges = flake.outline.edges

  require 0 <= index < edges.size
  decreases index

  claim edges[edges.size - 1 - index] == edges[index].mirrored()

  if index > 0 { the_loop_mirrors_itself(flake, index - 1) }
  no_two_edges_end_together(flake)
}

proof fn a_corner_on_the_mirror_is_first_or_halfway(flake: Flake, index: Int) {
  spec edges = flake.outline.edges

  require 0 <= index < edges.size, edges[index].from.y == 0

  claim index == 0 or 2 * index == edges.size

  the_loop_mirrors_itself(flake, index)
  no_two_edges_end_together(flake)
}

proof fn the_left_corner_is_halfway(flake: Flake) {
  spec edges = flake.outline.edges
  claim edges.size % 2 == 0 and edges[edges.size / 2].from == Point { x: -side, y: 0 }

  // Three turns take the right-hand corner to the left-hand one.
  prove edges.has(edges[0].turned())
  prove edges.has(edges[0].turned().turned())
  prove edges.has(half_turned(edges[0]))
  if edges.find(half_turned(edges[0])) is some(index) {
    a_corner_on_the_mirror_is_first_or_halfway(flake, index)
  }
}

proof fn only_the_right_corner_is_crossed(flake: Flake, index: Int) {
  spec edges = flake.outline.edges

  require 0 <= index < edges.size

  claim passes_right_of(edges[index], center)
    == (index == (if edges[0].to.y > 0 { 0 } else { edges.size - 1 }))

  (edge, next) = (edges[index], if index + 1 == edges.size { 0 } else { index + 1 })
  the_left_corner_is_halfway(flake)
  the_loop_mirrors_itself(flake, index)
  if edge.from.y == 0 { a_corner_on_the_mirror_is_first_or_halfway(flake, index) }
  if edge.to.y == 0 { a_corner_on_the_mirror_is_first_or_halfway(flake, next) }

  // Its reflection is another edge of the loop, so the two don't cross.
  prove are_clear(edges[index], edges[edges.size - 1 - index])
  if (edge.from.y < 0 < edge.to.y) or (edge.to.y < 0 < edge.from.y) {
    an_edge_across_the_mirror_meets_its_reflection(edge)
  }
}

proof fn no_edge_touches_the_center(flake: Flake, edge: Edge) {
  spec edges = flake.outline.edges

  require edges.has(edge)

  claim are_apart(Edge { from: center, to: center }, edge)

  edges_have_two_ends(flake)

  // Its half turn is an edge too.
  prove edges.has(edge.turned())
  prove edges.has(edge.turned().turned())
  prove edges.has(half_turned(edge))
  if not are_apart(Edge { from: center, to: center }, edge) {
    an_edge_through_the_center_overlaps_its_half_turn(edge)
  }
}

proof fn the_center_is_inside(flake: Flake) {
  spec edges = flake.outline.edges
  claim is_inside(center, edges)

  prove every edge in edges { are_apart(Edge { from: center, to: center }, edge) } by {
    no_edge_touches_the_center(flake, edge)
  }

  crossed = if edges[0].to.y > 0 { 0 } else { edges.size - 1 }
  prove every index, edge in edges { passes_right_of(edge, center) == (index == crossed) } by {
    only_the_right_corner_is_crossed(flake, index)
  }

  count_differs_at(edges, crossed, edge => passes_right_of(edge, center), _ => false)
}
