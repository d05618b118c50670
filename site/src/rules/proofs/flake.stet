// Why a flake stays symmetric: a bud on a turned or mirrored edge is the turned or mirrored bud.
part of flake

proof fn images_are_symmetric(edge: Edge, other: Edge) {
  claim images(edge).has(other) == images(edge).has(other.turned())
  claim images(edge).has(other) == images(edge).has(other.mirrored())
}

proof fn tips_follow_their_edges(edge: Edge, frost: Frost) {
  claim if Bud { edge, frost }.tip() returns tip {
    Bud { edge: edge.turned(), frost }.tip() == tip.turned()
  }

  claim if Bud { edge, frost }.tip() returns tip {
    Bud { edge: edge.mirrored(), frost }.tip() == tip.mirrored()
  }
}

proof fn thirds_follow_their_edges(edge: Edge, frost: Frost) {
  spec bud = Bud { edge, frost }
  claim Bud { edge: edge.turned(), frost }.start() == bud.start().turned()
  claim Bud { edge: edge.turned(), frost }.end() == bud.end().turned()
  claim Bud { edge: edge.mirrored(), frost }.start() == bud.end().mirrored()
  claim Bud { edge: edge.mirrored(), frost }.end() == bud.start().mirrored()
}

proof fn buds_follow_their_edges(edge: Edge, frost: Frost, piece: Edge) {
  require Bud { edge, frost }.tip() returns _, Bud { edge, frost }.edges().has(piece)
  claim Bud { edge: edge.turned(), frost }.edges().has(piece.turned())
  claim Bud { edge: edge.mirrored(), frost }.edges().has(piece.mirrored())

  tips_follow_their_edges(edge, frost)
  thirds_follow_their_edges(edge, frost)
}

spec fn becomes(edge: Edge, piece: Edge, struck: [Edge], frost: Frost) -> Bool {
  if struck.has(edge) { Bud { edge, frost }.edges().has(piece) } else { edge == piece }
}

// The code has just grown all of these buds, so none of their tips is off the grid.
spec fn tips_fit(edges: [Edge], struck: [Edge], frost: Frost) -> Bool {
  every edge in edges {
    if struck.has(edge) { Bud { edge, frost }.tip() returns _ }
  }
}

proof fn each_piece_has_a_source(edges: [Edge], struck: [Edge], frost: Frost, piece: Edge) {
  require tips_fit(edges, struck, frost)
  claim budded(edges, struck, frost).has(piece)
    == any edge in edges { becomes(edge, piece, struck, frost) }
}

proof fn sources_are_symmetric(edge: Edge, piece: Edge, bud: Bud) {
  spec struck = images(bud.edge)

  require if struck.has(edge) { Bud { edge, frost: bud.frost }.tip() returns _ }
  require becomes(edge, piece, struck, bud.frost)

  claim becomes(edge.turned(), piece.turned(), struck, bud.frost)
  claim becomes(edge.mirrored(), piece.mirrored(), struck, bud.frost)

  images_are_symmetric(bud.edge, edge)
  if struck.has(edge) { buds_follow_their_edges(edge, bud.frost, piece) }
}

proof fn growth_keeps_symmetry(edges: [Edge], bud: Bud) {
  spec struck = images(bud.edge)

  require is_symmetric(edges), tips_fit(edges, struck, bud.frost)

  spec grown = budded(edges, struck, bud.frost)
  claim is_symmetric(grown)

  prove every piece in grown { grown.has(piece.turned()) and grown.has(piece.mirrored()) } by {
    each_piece_has_a_source(edges, struck, bud.frost, piece)
    each_piece_has_a_source(edges, struck, bud.frost, piece.turned())
    each_piece_has_a_source(edges, struck, bud.frost, piece.mirrored())
    prove every edge in edges {
      if becomes(edge, piece, struck, bud.frost) {
        becomes(edge.turned(), piece.turned(), struck, bud.frost)
          and becomes(edge.mirrored(), piece.mirrored(), struck, bud.frost)
      }
    } by {
      if becomes(edge, piece, struck, bud.frost) { sources_are_symmetric(edge, piece, bud) }
    }
  }
}
