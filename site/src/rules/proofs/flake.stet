// Why a flake stays symmetric: a bud on a turned or mirrored edge is the turned or mirrored bud.
part of flake

proof fn images_are_symmetric(edge: Edge, other: Edge) {
  claim images(edge).has(other) == images(edge).has(other.turned())
  claim images(edge).has(other) == images(edge).has(other.mirrored())
}

proof fn tips_follow_their_edges(edge: Edge, frost: Frost) {
  claim if Bud { edge, frost }.tip() returns tip {
    Bud { edge: edge.turned(), frost }.tip() == tip.turned()
  }

  claim if Bud { edge, frost }.tip() returns tip {
    Bud { edge: edge.mirrored(), frost }.tip() == tip.mirrored()
  }
}

proof fn thirds_follow_their_edges(edge: Edge, frost: Frost) {
  spec bud = Bud { edge, frost }
  claim Bud { edge: edge.turned(), frost }.start() == bud.start().turned()
  claim Bud { edge: edge.turned(), frost }.end() == bud.end().turned()
  claim Bud { edge: edge.mirrored(), frost }.start() == bud.end().mirrored()
  claim Bud { edge: edge.mirrored(), frost }.end() == bud.start().mirrored()
}

proof fn buds_follow_their_edges(edge: Edge, frost: Frost, piece: Edge) {
  require Bud { edge, frost }.tip() returns _, Bud { edge, frost }.edges().has(piece)
  claim Bud { edge: edge.turned(), frost }.edges().has(piece.turned())
  claim Bud { edge: edge.mirrored(), frost }.edges().has(piece.mirrored())

  tips_follow_their_edges(edge, frost)
  thirds_follow_their_edges(edge, frost)
}

spec fn becomes(edge: Edge, piece: Edge, struck: [Edge], frost: Frost) -> Bool {
  if struck.has(edge) { Bud { edge, frost }.edges().has(piece) } else { edge == piece }
}

// None of these buds has its tip off the grid.
spec fn tips_fit(edges: [Edge], struck: [Edge], frost: Frost) -> Bool {
  every edge in edges {
    if struck.has(edge) { Bud { edge, frost }.tip() returns _ }
  }
}

proof fn each_piece_has_a_source(edges: [Edge], struck: [Edge], frost: Frost, piece: Edge) {
  require tips_fit(edges, struck, frost)
  claim budded(edges, struck, frost).has(piece)
    == any edge in edges { becomes(edge, piece, struck, frost) }
}

proof fn sources_are_symmetric(edge: Edge, piece: Edge, bud: Bud) {
  spec struck = images(bud.edge)

  require if struck.has(edge) { Bud { edge, frost: bud.frost }.tip() returns _ }
  require becomes(edge, piece, struck, bud.frost)

  claim becomes(edge.turned(), piece.turned(), struck, bud.frost)
  claim becomes(edge.mirrored(), piece.mirrored(), struck, bud.frost)

  images_are_symmetric(bud.edge, edge)
  if struck.has(edge) { buds_follow_their_edges(edge, bud.frost, piece) }
}

proof fn growth_keeps_symmetry(edges: [Edge], bud: Bud) {
  spec struck = images(bud.edge)

  require is_symmetric(edges), tips_fit(edges, struck, bud.frost)

  spec grown = budded(edges, struck, bud.frost)
  claim is_symmetric(grown)

  prove every piece in grown { grown.has(piece.turned()) and grown.has(piece.mirrored()) } by {
    each_piece_has_a_source(edges, struck, bud.frost, piece)
    each_piece_has_a_source(edges, struck, bud.frost, piece.turned())
    each_piece_has_a_source(edges, struck, bud.frost, piece.mirrored())
    prove every edge in edges {
      if becomes(edge, piece, struck, bud.frost) {
        becomes(edge.turned(), piece.turned(), struck, bud.frost)
          and becomes(edge.mirrored(), piece.mirrored(), struck, bud.frost)
      }
    } by {
      if becomes(edge, piece, struck, bud.frost) { sources_are_symmetric(edge, piece, bud) }
    }
  }
}

// Some pieces go between `early` and `late`, whose struck edges may or may not have grown yet.
proof fn pieces_fit_halfway(
  early: [Edge],
  grown_early: [Edge],
  edge: Edge,
  pieces: [Edge],
  late: [Edge],
  grown_late: [Edge],
) {
  require never_crosses(early + [edge] + grown_late), never_crosses(early + pieces + late)
  require never_crosses(grown_early + pieces + grown_late)
  claim never_crosses(early + pieces + grown_late)

  // Any two of these edges are also together in one of the three lists above.
  all = early + pieces + grown_late
  prove every i, a in all {
    every j, b in all { i == j or are_clear(a, b) }
  }
}

proof fn budding_splits(edges: [Edge], index: Int, struck: [Edge], frost: Frost) {
  require 0 <= index < edges.size, struck.has(edges[index]), tips_fit(edges, struck, frost)
  claim budded(edges, struck, frost)
    == budded(edges[..index], struck, frost)
      + Bud { edge: edges[index], frost }.edges()
      + budded(edges[index + 1..], struck, frost)
}

proof fn all_tips_fit(outline: Outline, struck: [Edge], frost: Frost) {
  claim tips_fit(outline.edges, struck, frost)

  prove every edge in outline.edges { Bud { edge, frost }.tip() returns _ } by {
    a_bud_stays_on_the_grid(Bud { edge, frost })
  }
}

// The images grow one at a time, but one is never refused just because the rest are half done.
proof fn what_stops_one_stops_them_all(outline: Outline, partial: Outline, index: Int, bud: Bud) {
  spec (edges, struck) = (outline.edges, images(bud.edge))

  require 0 <= index < edges.size, struck.has(edges[index])
  require partial.edges == edges[..index + 1] + budded(edges[index + 1..], struck, bud.frost)

  spec next = sprouted(partial.edges, index, bud.frost)
  claim stands_in_the_way(:too_small, edges, bud) or every edge in next { is_long_enough(edge) }
  claim stands_in_the_way(:would_cross, edges, bud) or never_crosses(next)

  all_tips_fit(outline, struck, bud.frost)
  budding_splits(edges, index, struck, bud.frost)
  (early, late) = (edges[..index], edges[index + 1..])
  pieces = Bud { edge: edges[index], frost: bud.frost }.edges()
  (grown_early, grown_late) = (budded(early, struck, bud.frost), budded(late, struck, bud.frost))
  prove next == early + pieces + grown_late
  prove partial.edges == early + [edges[index]] + grown_late
  if not stands_in_the_way(:would_cross, edges, bud) {
    prove never_crosses(sprouted(edges, index, bud.frost))
    prove sprouted(edges, index, bud.frost) == early + pieces + late
    pieces_fit_halfway(early, grown_early, edges[index], pieces, late, grown_late)
  }
}

spec fn is_piece_of(edge: Edge, frost: Frost, piece: Edge) -> Bool {
  Bud { edge, frost }.tip() returns _ and Bud { edge, frost }.edges().has(piece)
}

proof fn pieces_follow_their_edges(edge: Edge, frost: Frost, piece: Edge) {
  require is_piece_of(edge, frost, piece)
  claim is_piece_of(edge.turned(), frost, piece.turned())
  claim is_piece_of(edge.mirrored(), frost, piece.mirrored())

  buds_follow_their_edges(edge, frost, piece)
}

// Each image after the first is a turn or a reflection of an earlier one.
pub proof fn images_come_in_order(edge: Edge, i: Int) {
  require 0 <= i < 12

  spec all = images(edge)
  claim all[i]
    == if i == 0 { edge } else if i < 6 { all[i - 1].turned() } else { all[i - 6].mirrored() }
}

proof fn pieces_follow_each_image(edge: Edge, frost: Frost, piece: Edge, i: Int) {
  require is_piece_of(edge, frost, piece), 0 <= i < 12
  decreases i
  claim is_piece_of(images(edge)[i], frost, images(piece)[i])

  images_come_in_order(edge, i)
  images_come_in_order(piece, i)
  if i > 0 {
    earlier = if i < 6 { i - 1 } else { i - 6 }
    pieces_follow_each_image(edge, frost, piece, earlier)
    pieces_follow_their_edges(images(edge)[earlier], frost, images(piece)[earlier])
  }
}

proof fn images_are_mutual(a: Edge, b: Edge) {
  require images(a).has(b)
  claim images(b).has(a)
}

proof fn pieces_lead_back_to_the_bud(bud: Bud, edge: Edge, piece: Edge) {
  require images(bud.edge).has(edge), is_piece_of(edge, bud.frost, piece)
  claim any image in images(piece) { bud.edges().has(image) }

  images_are_mutual(bud.edge, edge)
  i = images(edge).find(bud.edge) else 0
  pieces_follow_each_image(edge, bud.frost, piece, i)
}

proof fn images_reach_as_far(edge: Edge, bound: Int) {
  claim every image in images(edge) { is_in_reach(image, bound) == is_in_reach(edge, bound) }

  prove every other: Edge {
    is_in_reach(other.turned(), bound) == is_in_reach(other, bound)
      and is_in_reach(other.mirrored(), bound) == is_in_reach(other, bound)
  }
}

proof fn the_reach_covers_both_ends(flake: Flake, bound: Int) {
  claim (flake.squared_reach() <= bound)
    == every edge in flake.outline.edges { is_in_reach(edge, bound) }

  // An edge's end is as far out as the start of its reflection.
  prove every edge in flake.outline.edges {
    center.squared_distance(edge.to) == center.squared_distance(edge.mirrored().from)
  }
}

proof fn no_corner_is_lost(flake: Flake, bud: Bud, edge: Edge) {
  spec (edges, struck) = (flake.outline.edges, images(bud.edge))

  require edges.has(edge)

  claim any piece in budded(edges, struck, bud.frost) { piece.from == edge.from }

  all_tips_fit(flake.outline, struck, bud.frost)
  first = if struck.has(edge) { Bud { edge, frost: bud.frost }.edges()[0] } else { edge }
  each_piece_has_a_source(edges, struck, bud.frost, first)
}
