// The algebra behind edge.stet's two theorems.
part of edge

proof fn blends_keep_order(a: Int, b: Int, c: Int, d: Int, s: Int, t: Int, whole: Int) {
  require whole > 0, 0 <= s <= whole, 0 <= t <= whole
  claim if max(a, b) < min(c, d) { (whole - s) * a + s * b < (whole - t) * c + t * d }
}

proof fn blend_keeps_sign(a: Int, b: Int, share: Int, whole: Int) {
  require whole > 0, 0 <= share <= whole
  claim if a > 0 and b > 0 { (whole - share) * a + share * b > 0 }
  claim if a < 0 and b < 0 { (whole - share) * a + share * b < 0 }
}

proof fn meeting_rules_out_a_gap(a: Edge, b: Edge, s: Int, t: Int, whole: Int) {
  require whole > 0, 0 <= s <= whole, 0 <= t <= whole, meet_at(a, b, s, t, whole)
  claim not comes_before(a, b) and not a.passes_by(b)

  // A point of an edge lies between its ends, along each axis and across the other edge's line.
  blends_keep_order(a.from.x, a.to.x, b.from.x, b.to.x, s, t, whole)
  blends_keep_order(a.from.y, a.to.y, b.from.y, b.to.y, s, t, whole)
  blend_keeps_sign(a.leftness(b.from), a.leftness(b.to), t, whole)
}

// Going back along u and on along v reach the same place only if u and v are opposed.
proof fn only_opposites_cancel(ux: Int, uy: Int, vx: Int, vy: Int, back: Int, on: Int) {
  require back >= 0, on >= 0, back * ux + on * vx == 0, back * uy + on * vy == 0
  require ux * vy - uy * vx != 0 or ux * vx + uy * vy > 0
  claim back == 0 and on == 0

  prove back * (ux * vy - uy * vx) == 0 and on * (ux * vy - uy * vx) == 0
}

proof fn joined_edges_meet_once(a: Edge, b: Edge, s: Int, t: Int, whole: Int) {
  require 0 <= s <= whole, 0 <= t <= whole, meet_at(a, b, s, t, whole)
  require a.to == b.from, not doubles_back(a, b)
  claim s == whole and t == 0

  (ux, uy) = (a.to.x - a.from.x, a.to.y - a.from.y)
  (vx, vy) = (b.to.x - b.from.x, b.to.y - b.from.y)
  only_opposites_cancel(ux, uy, vx, vy, whole - s, t)
}
