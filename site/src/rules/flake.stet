// A flake is an outline that keeps its sixfold symmetry. What happens to one edge happens to all
// of its images: the six turns of it, and the reflection of each.
import ./bud { Bud, Frost, a_bud_stays_on_the_grid, is_long_enough }
import ./edge { Edge, are_clear }
import ./outline { Outline, Refusal, never_crosses, sprouted }
import ./point { Point, center, side }

part proofs/flake

pub type Flake { pub readonly outline: Outline }
  claim is_symmetric(@outline.edges)
  // The outline always begins at the hexagon's right-hand corner.
  claim @outline.edges[0].from == Point { x: side, y: 0 }

pub spec fn is_symmetric(edges: [Edge]) -> Bool {
  every edge in edges { edges.has(edge.turned()) and edges.has(edge.mirrored()) }
}

pub fn Flake.hexagon() -> Flake {
  claim never panics
  claim result.outline.edges.size == 6

  Flake { outline: Outline.hexagon() }
}

// The square of the distance from the center to a furthest tip.
pub fn Flake.squared_reach(self) -> Int {
  claim every edge in @outline.edges { center.squared_distance(edge.from) <= result }
  claim any edge in @outline.edges { center.squared_distance(edge.from) == result }

  @outline.edges.map(edge => center.squared_distance(edge.from)).max() else panic("it has no edges")
}

// A side of the first hexagon is its own reflection, so it's listed twice.
pub fn images(edge: Edge) -> List<Edge> {
  // The edge's own turns and reflections take up all twelve places.
  claim result.size == 12 and result.has(edge) and is_symmetric(result)

  second = edge.turned()
  third = second.turned()
  fourth = third.turned()
  fifth = fourth.turned()
  sixth = fifth.turned()
  [
    edge, second, third, fourth, fifth, sixth,
    edge.mirrored(), second.mirrored(), third.mirrored(),
    fourth.mirrored(), fifth.mirrored(), sixth.mirrored(),
  ]
}

// The edges, with each one that was struck replaced by four.
pub spec fn budded(edges: [Edge], struck: [Edge], frost: Frost) -> [Edge] {
  edges.flat_map(edge => if struck.has(edge) { Bud { edge, frost }.edges() } else { [edge] })
}

// Whether this really is a reason not to grow the bud and its images. They mustn't cross the
// outline as it would be, and nor may any one of them cross it as it is now.
pub spec fn stands_in_the_way(reason: Refusal, edges: [Edge], bud: Bud) -> Bool {
  struck = images(bud.edge)
  wanted = budded(edges, struck, bud.frost)
  match reason {
    :too_small => any edge in wanted { not is_long_enough(edge) }
    :would_cross => not never_crosses(wanted) or any index, edge in edges {
      struck.has(edge) and not never_crosses(sprouted(edges, index, bud.frost))
    }
  }
}

// Grows the bud on its edge and on each image of that. If any one is refused, they all are.
pub fn Flake.grow(edit self, bud: Bud) {
  claim never panics
  claim if fails reason { stands_in_the_way(reason, old @outline.edges, bud) }
  claim if fails {
    identical(self, old self)
  } else {
    @outline.edges == budded(old @outline.edges, images(bud.edge), bud.frost)
  }

  struck = images(bud.edge)
  var grown = @outline

  // Going backward, a growth doesn't move the edges that are still to come.
  for index, edge in reverse @outline.edges {
    invariant grown.edges
      == @outline.edges[..index] + budded(@outline.edges[index..], struck, bud.frost)

    if struck.has(edge) {
      proof what_stops_one_stops_them_all(@outline, grown, index, bud)
      grown.grow(index, bud.frost)
    }
  }

  proof growth_keeps_symmetry(@outline.edges, bud)
  @outline = grown
}

pub proof fn each_new_edge_is_an_image(flake: Flake, bud: Bud, piece: Edge) {
  spec edges = flake.outline.edges

  require edges.has(bud.edge), budded(edges, images(bud.edge), bud.frost).has(piece)

  claim edges.has(piece) or any image in images(piece) { bud.edges().has(image) }

  all_tips_fit(flake.outline, images(bud.edge), bud.frost)
  each_piece_has_a_source(edges, images(bud.edge), bud.frost, piece)
  prove every edge in edges {
    if images(bud.edge).has(edge) and Bud { edge, frost: bud.frost }.edges().has(piece) {
      any image in images(piece) { bud.edges().has(image) }
    }
  } by {
    if images(bud.edge).has(edge) and Bud { edge, frost: bud.frost }.edges().has(piece) {
      pieces_lead_back_to_the_bud(bud, edge, piece)
    }
  }
}

pub proof fn a_bud_is_on_the_grown_flake(flake: Flake, bud: Bud) {
  spec (edges, struck) = (flake.outline.edges, images(bud.edge))

  require edges.has(bud.edge)

  claim every piece in bud.edges() { budded(edges, struck, bud.frost).has(piece) }

  all_tips_fit(flake.outline, struck, bud.frost)
  prove every piece in bud.edges() { budded(edges, struck, bud.frost).has(piece) } by {
    each_piece_has_a_source(edges, struck, bud.frost, piece)
  }
}

pub spec fn is_in_reach(edge: Edge, squared_reach: Int) -> Bool {
  max(center.squared_distance(edge.from), center.squared_distance(edge.to)) <= squared_reach
}

pub spec fn are_in_reach(buds: [Bud], squared_reach: Int) -> Bool {
  every bud in buds {
    every piece in bud.edges() { is_in_reach(piece, squared_reach) }
  }
}

// A growth loses no corner, so the flake then reaches as far as it did or as the bud does.
pub proof fn only_a_bud_adds_to_the_reach(flake: Flake, bud: Bud, grown: Flake, bound: Int) {
  require flake.outline.edges.has(bud.edge)
  require grown.outline.edges == budded(flake.outline.edges, images(bud.edge), bud.frost)
  claim (grown.squared_reach() <= bound)
    == (flake.squared_reach() <= bound and are_in_reach([bud], bound))

  the_reach_covers_both_ends(grown, bound)
  if grown.squared_reach() <= bound {
    a_bud_is_on_the_grown_flake(flake, bud)
    prove every edge in flake.outline.edges { center.squared_distance(edge.from) <= bound } by {
      no_corner_is_lost(flake, bud, edge)
    }
  } else if flake.squared_reach() <= bound and are_in_reach([bud], bound) {
    prove every piece in grown.outline.edges { is_in_reach(piece, bound) } by {
      each_new_edge_is_an_image(flake, bud, piece)
      images_reach_as_far(piece, bound)
    }
  }
}
