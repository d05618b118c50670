// Why edge.stet's tests tell exactly whether two edges meet. The theorems come first, with the
// terms that they use, and the lemmas follow.
part of edge

// Two spots: one that's `s / whole` of the way along an edge `a`, and one `t / whole` along `b`.
spec data Shares { s: Int, t: Int, whole: Int }

// Otherwise a spot is further along its edge's line, beyond an end.
spec fn is_on_both_edges(at: Shares) -> Bool {
  at.whole > 0 and 0 <= at.s <= at.whole and 0 <= at.t <= at.whole
}

// Whether one spot is at the end of its edge and the other is at the start.
spec fn is_end_to_start(at: Shares) -> Bool {
  (at.s == at.whole and at.t == 0) or (at.s == 0 and at.t == at.whole)
}

// The way from the spot on `b` to the one on `a`, times `whole`.
spec fn way(a: Edge, b: Edge, at: Shares) -> (Int, Int) {
  Shares { s, t, whole } = at
  (
    (whole - s) * a.from.x + s * a.to.x - (whole - t) * b.from.x - t * b.to.x,
    (whole - s) * a.from.y + s * a.to.y - (whole - t) * b.from.y - t * b.to.y,
  )
}

// Whether the two spots are the same point, which may be between the points of the grid.
spec fn meet_at(a: Edge, b: Edge, at: Shares) -> Bool {
  is_on_both_edges(at) and way(a, b, at) == (0, 0)
}

spec fn cross_at(a: Edge, b: Edge, at: Shares) -> Bool {
  meet_at(a, b, at) and not is_end_to_start(at)
}

// Edges that are called apart really do share no point.
pub proof fn apart_edges_never_meet(a: Edge, b: Edge, at: Shares) {
  claim if are_apart(a, b) { not meet_at(a, b, at) }

  // A meeting rules out each kind of gap, whichever edge it's seen from.
  if meet_at(a, b, at) {
    meeting_rules_out_a_gap(a, b, at)
    meeting_rules_out_a_gap(b, a, swapped(at))
  }
}

// Edges that are called clear meet nowhere but at a corner that joins them.
pub proof fn clear_edges_meet_only_at_a_corner(a: Edge, b: Edge, at: Shares) {
  claim if are_clear(a, b) and meet_at(a, b, at) { is_end_to_start(at) }

  apart_edges_never_meet(a, b, at)
  if are_clear(a, b) and meet_at(a, b, at) {
    if a.to == b.from {
      joined_edges_meet_once(a, b, at)
    } else if b.to == a.from {
      joined_edges_meet_once(b, a, swapped(at))
    }
  }
}

// Nor are the two tests too strict, which would refuse a growth or a move for no reason.
pub proof fn only_edges_that_meet_or_touch_are_refused(a: Edge, b: Edge) {
  claim are_apart(a, b) or any at: Shares { meet_at(a, b, at) }
  claim are_clear(a, b) or any at: Shares {
    cross_at(a, b, at) or (touch_at(a, b, at, 1) and not are_neighbors(a, b))
  }

  if not are_apart(a, b) {
    prove meet_at(a, b, meeting(a, b)) by { the_meeting_is_real(a, b) }
  }

  // Neighbors are refused for doubling back, and other edges for meeting or for touching at an end.
  if not are_clear(a, b) {
    if a.to == b.from {
      prove cross_at(a, b, overlap(a, b)) by { the_overlap_is_real(a, b) }
    } else if b.to == a.from {
      // It's the same with the two exchanged.
      prove cross_at(a, b, swapped(overlap(b, a))) by { the_overlap_is_real(b, a) }
    } else if not are_apart(a, b) {
      prove cross_at(a, b, meeting(a, b))
    } else if an_end_is_within(a, b, 1) {
      prove touch_at(a, b, touching_end(a, b, 1), 1) by { the_touching_end_is_real(a, b, 1) }
    } else {
      prove touch_at(a, b, swapped(touching_end(b, a, 1)), 1) by {
        the_touching_end_is_real(b, a, 1)
      }
    }
  }
}

proof fn blends_keep_order(a: Int, b: Int, c: Int, d: Int, s: Int, t: Int, whole: Int) {
  require whole > 0, 0 <= s <= whole, 0 <= t <= whole
  claim if max(a, b) < min(c, d) { (whole - s) * a + s * b < (whole - t) * c + t * d }
}

proof fn blend_keeps_sign(a: Int, b: Int, share: Int, whole: Int) {
  require whole > 0, 0 <= share <= whole
  claim if a > 0 and b > 0 { (whole - share) * a + share * b > 0 }
  claim if a < 0 and b < 0 { (whole - share) * a + share * b < 0 }
}

proof fn meeting_rules_out_a_gap(a: Edge, b: Edge, at: Shares) {
  require meet_at(a, b, at)
  claim not comes_before(a, b, 0) and not a.passes_by(b)

  Shares { s, t, whole } = at

  // A point of an edge lies between its ends, along each axis and across the other edge's line.
  blends_keep_order(a.from.x, a.to.x, b.from.x, b.to.x, s, t, whole)
  blends_keep_order(a.from.y, a.to.y, b.from.y, b.to.y, s, t, whole)
  blend_keeps_sign(a.leftness(b.from), a.leftness(b.to), t, whole)
}

// Going back along u and on along v reach the same place only if u and v are opposed.
proof fn only_opposites_cancel(ux: Int, uy: Int, vx: Int, vy: Int, back: Int, on: Int) {
  require back >= 0, on >= 0, back * ux + on * vx == 0, back * uy + on * vy == 0
  require ux * vy - uy * vx != 0 or ux * vx + uy * vy > 0
  claim back == 0 and on == 0

  prove back * (ux * vy - uy * vx) == 0 and on * (ux * vy - uy * vx) == 0
}

proof fn joined_edges_meet_once(a: Edge, b: Edge, at: Shares) {
  require meet_at(a, b, at), a.to == b.from, not doubles_back(a, b)
  claim at.s == at.whole and at.t == 0

  (ux, uy) = (a.to.x - a.from.x, a.to.y - a.from.y)
  (vx, vy) = (b.to.x - b.from.x, b.to.y - b.from.y)
  only_opposites_cancel(ux, uy, vx, vy, at.whole - at.s, at.t)
}

spec fn swapped(at: Shares) -> Shares { Shares { s: at.t, t: at.s, whole: at.whole } }

// Whether a point on the edge's line is between its ends.
spec fn spans(edge: Edge, point: Point) -> Bool {
  Edge { from, to } = edge
  if from.x != to.x { return min(from.x, to.x) <= point.x <= max(from.x, to.x) }
  point.x == from.x and min(from.y, to.y) <= point.y <= max(from.y, to.y)
}

// Where `b` begins or ends on `a`.
spec fn landing(a: Edge, b: Edge) -> Shares {
  point = if spans(a, b.from) { b.from } else { b.to }
  (s, whole) = if a.from.x != a.to.x {
    ((point.x - a.from.x).abs(), (a.to.x - a.from.x).abs())
  } else {
    ((point.y - a.from.y).abs(), max((a.to.y - a.from.y).abs(), 1))
  }

  Shares { s, t: if point == b.from { 0 } else { whole }, whole }
}

// If (x, y) lies along (ux, uy), it's the same share of that on both axes.
proof fn shares_match(ux: Int, uy: Int, x: Int, y: Int, s: Int, whole: Int) {
  require ux * y == uy * x
  require if ux != 0 {
    min(0, ux) <= x <= max(0, ux) and s == x.abs() and whole == ux.abs()
  } else {
    x == 0 and min(0, uy) <= y <= max(0, uy) and s == y.abs() and whole == max(uy.abs(), 1)
  }

  claim s * ux == whole * x and s * uy == whole * y
}

proof fn the_landing_is_real(a: Edge, b: Edge) {
  require a.leftness(b.from) == 0, a.leftness(b.to) == 0, spans(a, b.from) or spans(a, b.to)
  claim meet_at(a, b, landing(a, b))

  point = if spans(a, b.from) { b.from } else { b.to }
  Shares { s, t, whole } = landing(a, b)
  (x, y) = (point.x - a.from.x, point.y - a.from.y)
  shares_match(a.to.x - a.from.x, a.to.y - a.from.y, x, y, s, whole)
}

// Where two edges that aren't apart meet. Unless they're parallel, that's where their lines do.
spec fn meeting(a: Edge, b: Edge) -> Shares {
  whole = (a.leftness(b.to) - a.leftness(b.from)).abs()
  if whole > 0 {
    return Shares { s: b.leftness(a.from).abs(), t: a.leftness(b.from).abs(), whole }
  }

  if spans(a, b.from) or spans(a, b.to) { landing(a, b) } else { swapped(landing(b, a)) }
}

proof fn lines_meet(a: Edge, b: Edge) {
  spec turn = a.leftness(b.to) - a.leftness(b.from)
  claim b.leftness(a.from) - b.leftness(a.to) == turn
  claim way(a, b, Shares { s: b.leftness(a.from), t: -a.leftness(b.from), whole: turn }) == (0, 0)
  claim way(a, b, Shares { s: -b.leftness(a.from), t: a.leftness(b.from), whole: -turn }) == (0, 0)
}

proof fn the_meeting_is_real(a: Edge, b: Edge) {
  require not are_apart(a, b)
  claim meet_at(a, b, meeting(a, b))

  lines_meet(a, b)
  if a.leftness(b.to) == a.leftness(b.from) {
    // They're on one line, so an end of one lies on the other.
    if spans(a, b.from) or spans(a, b.to) {
      the_landing_is_real(a, b)
    } else {
      the_landing_is_real(b, a)
    }
  }
}

// A spot on both `edge` and `next`, which runs back along it, other than their corner.
spec fn overlap(edge: Edge, next: Edge) -> Shares {
  back = (next.to.x - next.from.x).abs() + (next.to.y - next.from.y).abs()
  on = (edge.to.x - edge.from.x).abs() + (edge.to.y - edge.from.y).abs()
  if back + on == 0 { return Shares { s: 0, t: 0, whole: 1 } }
  Shares { s: on + 1, t: on, whole: back + on + 1 }
}

proof fn opposites_cancel(ux: Int, uy: Int, vx: Int, vy: Int) {
  require ux * vy == uy * vx, ux * vx + uy * vy <= 0

  (back, on) = (vx.abs() + vy.abs(), ux.abs() + uy.abs())
  claim back * ux + on * vx == 0 and back * uy + on * vy == 0
}

proof fn the_overlap_is_real(edge: Edge, next: Edge) {
  require edge.to == next.from, doubles_back(edge, next)
  claim cross_at(edge, next, overlap(edge, next))

  (ux, uy) = (edge.to.x - edge.from.x, edge.to.y - edge.from.y)
  opposites_cancel(ux, uy, next.to.x - next.from.x, next.to.y - next.from.y)
}
