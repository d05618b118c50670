// The speck of frost, together with the flake that it's in. Whatever moves the speck or grows the
// flake has to go through these functions, which keep the one inside the other.
import ./bud { Bud }
import ./edge { Edge, are_apart, are_clear }
import ./flake { Flake, budded, images, stands_in_the_way }
import ./outline { Refusal }
import ./point { Point, center, side }

part proofs/speck

pub type Speck { pub readonly flake: Flake, pub readonly at: Point }
  claim is_inside(@at, @flake.outline.edges)

// A point is inside if it's on no edge, and a line from it to the right crosses an odd number.
pub spec fn encloses(edges: [Edge], point: Point) -> Bool {
  (every edge in edges { are_apart(Edge { from: point, to: point }, edge) })
    and edges.count(edge => passes_right_of(edge, point)) % 2 == 1
}

pub fn is_inside(point: Point, edges: [Edge]) -> Bool {
  claim result == encloses(edges, point)

  spot = Edge { from: point, to: point }
  edges.all(edge => are_apart(spot, edge))
    and edges.count(edge => passes_right_of(edge, point)) % 2 == 1
}

fn passes_right_of(edge: Edge, point: Point) -> Bool {
  if edge.from.y <= point.y < edge.to.y { return edge.leftness(point) > 0 }
  edge.to.y <= point.y < edge.from.y and edge.leftness(point) < 0
}

// Every shot starts at the center.
pub fn Speck.new(take flake: Flake) -> Speck {
  claim never panics
  claim result.at == center and result.flake == flake

  proof the_center_is_inside(flake)
  Speck { flake, at: center }
}

// Moves in a straight line, unless that would so much as touch the outline.
pub fn Speck.move_to(edit self, to: Point) -> Bool {
  spec leg = Edge { from: old @at, to }
  claim never panics
  claim result
    == (is_inside(to, @flake.outline.edges)
      and every edge in @flake.outline.edges { are_apart(leg, edge) })
  claim @at == (if result { to } else { old @at }) and @flake == old @flake

  path = Edge { from: @at, to }
  edges = @flake.outline.edges
  if not (edges.all(edge => are_apart(path, edge)) and is_inside(to, edges)) { return false }
  @at = to
  true
}

// The speck only adds one reason to the flake's, which is that it would be left outside.
pub spec fn is_fair_refusal(reason: Refusal, edges: [Edge], bud: Bud, at: Point) -> Bool {
  stands_in_the_way(reason, edges, bud)
    or (reason == :would_cross and not encloses(budded(edges, images(bud.edge), bud.frost), at))
}

pub fn Speck.grow(edit self, bud: Bud) {
  claim never panics
  claim @at == old @at
  claim if fails reason { is_fair_refusal(reason, old @flake.outline.edges, bud, @at) }
  claim if fails {
    @flake == old @flake
  } else {
    @flake.outline.edges == budded(old @flake.outline.edges, images(bud.edge), bud.frost)
  }

  var grown = @flake
  grown.grow(bud)

  // Rounding can shift a wall by a step of the grid. The speck keeps further off than that, but
  // if a wall ever did sweep over it, the growth would be refused.
  if not is_inside(@at, grown.outline.edges) { fail Refusal.would_cross }
  @flake = grown
}
