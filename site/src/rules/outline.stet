// A closed outline that never touches itself, and the one way in which it can grow.
import ./bud { Bud, Frost, a_bud_stays_on_the_grid, has_room, is_long_enough }
import ./edge { Edge, are_clear }
import ./point { Point, side }

pub type Refusal = too_small | would_cross

pub type Outline { pub readonly edges: List<Edge> }
  // It's one closed loop.
  claim @edges.size >= 6 and @edges[@edges.size - 1].to == @edges[0].from
  claim every i in 1..@edges.size { @edges[i - 1].to == @edges[i].from }
  claim every edge in @edges { is_long_enough(edge) }
  claim never_crosses(@edges)
  // However much more it grows, no corner will leave the grid.
  claim every edge in @edges { has_room(edge) }

pub spec fn never_crosses(edges: [Edge]) -> Bool {
  every i, a in edges {
    every j, b in edges { i == j or are_clear(a, b) }
  }
}

// The edges with the one at `index` replaced by the four of its bud.
pub spec fn sprouted(edges: [Edge], index: Int, frost: Frost) -> [Edge] {
  require 0 <= index < edges.size

  edges[..index] + Bud { edge: edges[index], frost }.edges() + edges[index + 1..]
}

pub fn Outline.hexagon() -> Outline {
  claim never panics
  claim result.edges.size == 6 and result.edges[0].from == Point { x: side, y: 0 }
  claim every edge in result.edges {
    result.edges.has(edge.turned()) and result.edges.has(edge.mirrored())
  }

  corners = [(1, 0), (0, 1), (-1, 1), (-1, 0), (0, -1), (1, -1)]
  Outline {
    edges: corners.map(((x, y)) => {
      from = Point { x: x * side, y: y * side }
      Edge { from, to: from.turned() }
    }),
  }
}

// Replaces one edge with four, or else changes nothing and says why.
pub fn Outline.grow(edit self, index: Int, frost: Frost) {
  require 0 <= index < @edges.size

  spec wanted = sprouted(old @edges, index, frost)
  claim never panics
  claim succeeds == (never_crosses(wanted) and every edge in wanted { is_long_enough(edge) })
  claim (fails :too_small) == any edge in wanted { not is_long_enough(edge) }
  claim if fails { identical(self, old self) } else { @edges == wanted }
  claim if succeeds { @edges.size == (old @edges).size - 1 + 4 }

  proof a_bud_stays_on_the_grid(Bud { edge: @edges[index], frost })
  pieces = Bud { edge: @edges[index], frost }.edges()
  if not pieces.all(is_long_enough) { fail Refusal.too_small }

  grown = @edges[..index] + pieces + @edges[index + 1..]
  for place in index..index + 4 {
    if not is_clear_of_the_rest(grown, place) { fail Refusal.would_cross }
  }

  proof replacing_one_keeps_the_rest_clear(@edges, grown, index)
  @edges = grown
}

proof fn replacing_one_keeps_the_rest_clear(before: [Edge], after: [Edge], index: Int) {
  require 0 <= index < before.size, after.size == before.size + 3, never_crosses(before)
  require after[..index] == before[..index], after[index + 4..] == before[index + 1..]
  require every place in index..index + 4 {
    every i, other in after { i == place or are_clear(after[place], other) }
  }

  claim never_crosses(after)
}

fn is_clear_of_the_rest(edges: [Edge], place: Int) -> Bool {
  require 0 <= place < edges.size
  claim result == every i, other in edges { i == place or are_clear(edges[place], other) }

  piece = edges[place]
  for i, other in edges {
    if i != place and not are_clear(piece, other) { return false }
  }

  true
}
