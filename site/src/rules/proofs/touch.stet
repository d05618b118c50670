// Why it's enough to measure from the ends of two edges, and why that measure is exact. The
// theorems come first, with the terms that they use, and the lemmas follow.
part of edge

// Whether the two spots are within `gap` hundred-thousandths of the hexagon's side.
spec fn touch_at(a: Edge, b: Edge, at: Shares, gap: Int) -> Bool {
  (x, y) = way(a, b, at)
  is_on_both_edges(at) and is_tiny(x, y, at.whole * gap)
}

spec fn is_tiny(x: Int, y: Int, parts: Int) -> Bool {
  100_000 * 100_000 * (x * x + x * y + y * y) <= side * side * parts * parts
}

// Edges that are called clear, and aren't neighbors, are nowhere close enough to look joined.
pub proof fn clear_edges_never_touch(a: Edge, b: Edge, at: Shares) {
  claim if are_clear(a, b) and not are_neighbors(a, b) { not touch_at(a, b, at, 1) }

  if touch_at(a, b, at, 1) { every_touch_is_found(a, b, at, 1) }
}

// Two edges are said to come within a gap just when some two spots on them do.
pub proof fn gaps_are_measured_exactly(a: Edge, b: Edge, gap: Gap) {
  claim come_within(a, b, gap) == any at: Shares { touch_at(a, b, at, gap) }

  if come_within(a, b, gap) { the_touch_is_real(a, b, gap) }
  prove every at: Shares { come_within(a, b, gap) or not touch_at(a, b, at, gap) } by {
    if touch_at(a, b, at, gap) { every_touch_is_found(a, b, at, gap) }
  }
}

pub proof fn gaps_are_the_same_on_every_side(a: Edge, b: Edge, gap: Gap) {
  require come_within(a, b, gap)
  claim come_within(a.turned(), b.turned(), gap) and come_within(a.mirrored(), b.mirrored(), gap)

  // The two spots that touch are turned or reflected along with their edges.
  at = touch(a, b, gap)
  the_touch_is_real(a, b, gap)
  touches_follow_their_edges(a, b, at, gap)
  every_touch_is_found(a.turned(), b.turned(), at, gap)
  every_touch_is_found(a.mirrored(), b.mirrored(), reversed(at), gap)
}

// Whether the square of the distance between any two spots on them is at least this fraction.
pub spec fn keep_their_distance(a: Edge, b: Edge, numerator: Int, denominator: Int) -> Bool {
  every at: Shares { is_far_enough(a, b, at, numerator, denominator) }
}

spec fn is_far_enough(a: Edge, b: Edge, at: Shares, numerator: Int, denominator: Int) -> Bool {
  (x, y) = way(a, b, at)
  if is_on_both_edges(at) {
    squared(x, y) * denominator >= numerator * at.whole * at.whole
  }
}

pub proof fn a_gap_keeps_them_apart(a: Edge, b: Edge, gap: Gap, numerator: Int, denominator: Int) {
  require not come_within(a, b, gap), denominator > 0
  require 100_000 * 100_000 * numerator <= side * side * gap * gap * denominator
  claim keep_their_distance(a, b, numerator, denominator)

  prove every at: Shares { is_far_enough(a, b, at, numerator, denominator) } by {
    if touch_at(a, b, at, gap) { every_touch_is_found(a, b, at, gap) }
    (x, y) = way(a, b, at)
    a_wider_gap_is_enough(x, y, at.whole, gap, numerator, denominator)
  }
}

// Twice the dot product, on this grid.
spec fn dot(ux: Int, uy: Int, x: Int, y: Int) -> Int { 2 * ux * x + ux * y + uy * x + 2 * uy * y }

proof fn lengths_multiply(ux: Int, uy: Int, x: Int, y: Int) {
  spec cross = ux * y - uy * x
  claim 4 * squared(ux, uy) * squared(x, y)
    == 3 * cross * cross + dot(ux, uy, x, y) * dot(ux, uy, x, y)
}

proof fn tiny_gaps_span_few_steps(x: Int, y: Int, whole: Int) {
  require whole > 0, is_tiny(x, y, whole)
  claim x.abs() < 13 * whole and y.abs() < 13 * whole

  lengths_multiply(1, 0, x, y)
  lengths_multiply(0, 1, x, y)
}

proof fn a_touch_spans_few_steps(a: Edge, b: Edge, at: Shares, gap: Gap) {
  require touch_at(a, b, at, gap)
  claim not comes_before(a, b, 13 * gap - 1) and not comes_before(b, a, 13 * gap - 1)

  Shares { s, t, whole } = at
  (x, y) = way(a, b, at)
  tiny_gaps_span_few_steps(x, y, whole * gap)

  // That holds along each axis, whichever edge comes first.
  blends_keep_their_gap(a.from.x, a.to.x, b.from.x, b.to.x, s, t, whole, gap)
  blends_keep_their_gap(a.from.y, a.to.y, b.from.y, b.to.y, s, t, whole, gap)
  blends_keep_their_gap(b.from.x, b.to.x, a.from.x, a.to.x, t, s, whole, gap)
  blends_keep_their_gap(b.from.y, b.to.y, a.from.y, a.to.y, t, s, whole, gap)
}

proof fn blends_keep_their_gap(
  a: Int,
  b: Int,
  c: Int,
  d: Int,
  s: Int,
  t: Int,
  whole: Int,
  gap: Gap,
) {
  require whole > 0, 0 <= s <= whole, 0 <= t <= whole
  claim if max(a, b) + 13 * gap <= min(c, d) {
    (whole - s) * a + s * b + 13 * whole * gap <= (whole - t) * c + t * d
  }
}

// Whether the point touches the spot that's `t / whole` of the way along the edge.
spec fn point_touches(edge: Edge, point: Point, t: Int, whole: Int, gap: Gap) -> Bool {
  Edge { from, to } = edge
  is_tiny(
    whole * (point.x - from.x) - t * (to.x - from.x),
    whole * (point.y - from.y) - t * (to.y - from.y),
    whole * gap,
  )
}

// If (x, y) is behind the start of (ux, uy), no spot along that is nearer than the start.
proof fn the_start_is_nearest(ux: Int, uy: Int, x: Int, y: Int, t: Int, whole: Int, gap: Gap) {
  require whole > 0, t >= 0, dot(ux, uy, x, y) <= 0
  require is_tiny(whole * x - t * ux, whole * y - t * uy, whole * gap)
  claim is_tiny(x, y, gap)

  prove squared(whole * x - t * ux, whole * y - t * uy)
    == whole * whole * squared(x, y) - whole * t * dot(ux, uy, x, y) + squared(t * ux, t * uy)
  prove squared(t * ux, t * uy) >= 0
}

proof fn products_keep_order(a: Int, b: Int, factor: Int) {
  require a <= b, factor >= 0
  claim factor * a <= factor * b
}

// No spot on a line is nearer to (x, y) than the one that's level with it.
proof fn the_foot_is_nearest(ux: Int, uy: Int, x: Int, y: Int, t: Int, whole: Int, gap: Gap) {
  require whole > 0, is_tiny(whole * x - t * ux, whole * y - t * uy, whole * gap)

  spec cross = ux * y - uy * x
  claim 100_000 * 100_000 * 3 * cross * cross <= side * side * gap * gap * 4 * squared(ux, uy)

  (gap_x, gap_y) = (whole * x - t * ux, whole * y - t * uy)
  lengths_multiply(ux, uy, gap_x, gap_y)
  products_keep_order(
    100_000 * 100_000 * squared(gap_x, gap_y),
    side * side * whole * gap * whole * gap,
    4 * squared(ux, uy),
  )
}

proof fn every_touch_of_a_point_is_found(edge: Edge, point: Point, t: Int, whole: Int, gap: Gap) {
  require whole > 0, 0 <= t <= whole, point_touches(edge, point, t, whole, gap)
  claim edge.is_within(point, gap)

  (ux, uy) = (edge.to.x - edge.from.x, edge.to.y - edge.from.y)
  (x, y) = (point.x - edge.from.x, point.y - edge.from.y)
  if edge.progress(point) <= 0 {
    the_start_is_nearest(ux, uy, x, y, t, whole, gap)
  } else if edge.progress(point) >= 2 * edge.squared_length() {
    the_start_is_nearest(-ux, -uy, x - ux, y - uy, whole - t, whole, gap)
  } else {
    the_foot_is_nearest(ux, uy, x, y, t, whole, gap)
  }
}

// How far along the edge its nearest spot to the point is, as `t` and `whole`.
spec fn nearest(edge: Edge, point: Point) -> (Int, Int) {
  (progress, whole) = (edge.progress(point), 2 * edge.squared_length())
  if progress <= 0 { (0, 1) } else if progress >= whole { (1, 1) } else { (progress, whole) }
}

proof fn the_foot_is_that_near(ux: Int, uy: Int, x: Int, y: Int, gap: Gap) {
  spec (cross, t, whole) = (ux * y - uy * x, dot(ux, uy, x, y), 2 * squared(ux, uy))

  require 100_000 * 100_000 * 3 * cross * cross <= side * side * gap * gap * 4 * squared(ux, uy)

  claim is_tiny(whole * x - t * ux, whole * y - t * uy, whole * gap)

  prove squared(whole * x - t * ux, whole * y - t * uy) == squared(ux, uy) * 3 * cross * cross
  products_keep_order(
    100_000 * 100_000 * 3 * cross * cross,
    side * side * gap * gap * 4 * squared(ux, uy),
    squared(ux, uy),
  )
}

proof fn the_nearest_spot_touches(edge: Edge, point: Point, gap: Gap) {
  require edge.is_within(point, gap)

  spec (t, whole) = (nearest(edge, point).0, nearest(edge, point).1)
  claim whole > 0 and 0 <= t <= whole and point_touches(edge, point, t, whole, gap)

  (ux, uy) = (edge.to.x - edge.from.x, edge.to.y - edge.from.y)
  (x, y) = (point.x - edge.from.x, point.y - edge.from.y)
  prove edge.progress(point) == dot(ux, uy, x, y)
  if 0 < edge.progress(point) < 2 * edge.squared_length() {
    the_foot_is_that_near(ux, uy, x, y, gap)
  }
}

// Whether the edges' lines touch there, which may be beyond the ends of the edges.
spec fn lines_touch(a: Edge, b: Edge, at: Shares, gap: Gap) -> Bool {
  (x, y) = way(a, b, at)
  at.whole >= 0 and is_tiny(x, y, at.whole * gap)
}

// Where an end of `a` touches `b`.
spec fn touching_end(a: Edge, b: Edge, gap: Gap) -> Shares {
  (t, whole) = nearest(b, if b.is_within(a.from, gap) { a.from } else { a.to })
  Shares { s: if b.is_within(a.from, gap) { 0 } else { whole }, t, whole }
}

proof fn a_touch_at_an_end_is_of_a_point(a: Edge, b: Edge, at: Shares, gap: Gap) {
  require at.whole >= 0
  claim if at.s == 0 {
    lines_touch(a, b, at, gap) == point_touches(b, a.from, at.t, at.whole, gap)
  }

  claim if at.s == at.whole {
    lines_touch(a, b, at, gap) == point_touches(b, a.to, at.t, at.whole, gap)
  }
}

proof fn touching_is_mutual(a: Edge, b: Edge, at: Shares, gap: Gap) {
  claim lines_touch(a, b, at, gap) == lines_touch(b, a, swapped(at), gap)
}

proof fn the_touching_end_is_real(a: Edge, b: Edge, gap: Gap) {
  require an_end_is_within(a, b, gap)

  spec at = touching_end(a, b, gap)
  claim touch_at(a, b, at, gap) and touch_at(b, a, swapped(at), gap)

  the_nearest_spot_touches(b, if b.is_within(a.from, gap) { a.from } else { a.to }, gap)
  a_touch_at_an_end_is_of_a_point(a, b, at, gap)
  touching_is_mutual(a, b, at, gap)
}

proof fn tiny_gaps_add_up(ux: Int, uy: Int, first: Int, x: Int, y: Int, second: Int) {
  require first >= 0, second >= 0, is_tiny(ux, uy, first), is_tiny(x, y, second)
  claim is_tiny(ux + x, uy + y, first + second)

  parts = 100_000 * 100_000
  (u, v) = (parts * squared(ux, uy), parts * squared(x, y))
  (along, most) = (parts * dot(ux, uy, x, y), 2 * side * side * first * second)
  lengths_multiply(ux, uy, x, y)
  products_keep_order(v, side * side * second * second, u)
  products_keep_order(u, side * side * first * first, side * side * second * second)
  squares_keep_order(along, most)
}

proof fn tiny_gaps_scale(x: Int, y: Int, whole: Int, factor: Int) {
  require is_tiny(x, y, whole)
  claim is_tiny(factor * x, factor * y, factor * whole)
}

spec fn blend(at: Shares, stay: Int, goal: Shares, go: Int) -> Shares {
  Shares {
    s: stay * at.s + go * goal.s,
    t: stay * at.t + go * goal.t,
    whole: stay * at.whole + go * goal.whole,
  }
}

proof fn lines_touch_all_the_way(
  a: Edge,
  b: Edge,
  at: Shares,
  stay: Int,
  goal: Shares,
  go: Int,
  gap: Gap,
) {
  require stay >= 0, go >= 0, lines_touch(a, b, at, gap), lines_touch(a, b, goal, gap)
  claim lines_touch(a, b, blend(at, stay, goal, go), gap)

  ((ux, uy), (x, y)) = (way(a, b, at), way(a, b, goal))
  prove way(a, b, blend(at, stay, goal, go)) == (stay * ux + go * x, stay * uy + go * y)
  tiny_gaps_scale(ux, uy, at.whole * gap, stay)
  tiny_gaps_scale(x, y, goal.whole * gap, go)
  tiny_gaps_add_up(
    stay * ux,
    stay * uy,
    stay * at.whole * gap,
    go * x,
    go * y,
    go * goal.whole * gap,
  )
}

// Where the way from `at` to `goal` passes an end of the first edge.
spec fn slid(at: Shares, goal: Shares) -> Shares {
  if goal.s < 0 { return blend(at, -goal.s, goal, at.s) }
  blend(at, goal.s - goal.whole, goal, at.whole - at.s)
}

proof fn sliding_reaches_an_end(at: Shares, goal: Shares) {
  require at.whole > 0, 0 <= at.s <= at.whole, 0 <= at.t <= at.whole
  require goal.whole >= 0, not (0 <= goal.s <= goal.whole)

  spec end = slid(at, goal)
  claim end.whole > 0 and (end.s == 0 or end.s == end.whole)
  claim if 0 <= goal.t <= goal.whole { 0 <= end.t <= end.whole }
}

proof fn sliding_keeps_the_touch(a: Edge, b: Edge, at: Shares, goal: Shares, gap: Gap) {
  require touch_at(a, b, at, gap), lines_touch(a, b, goal, gap), not (0 <= goal.s <= goal.whole)

  spec end = slid(at, goal)
  claim lines_touch(a, b, end, gap) and 0 <= end.s <= end.whole
  claim if 0 <= goal.t <= goal.whole or 0 <= end.t <= end.whole { an_end_is_within(a, b, gap) }

  sliding_reaches_an_end(at, goal)
  if goal.s < 0 {
    lines_touch_all_the_way(a, b, at, -goal.s, goal, at.s, gap)
  } else {
    lines_touch_all_the_way(a, b, at, goal.s - goal.whole, goal, at.whole - at.s, gap)
  }

  a_touch_at_an_end_is_of_a_point(a, b, end, gap)
  if 0 <= end.t <= end.whole {
    every_touch_of_a_point_is_found(
      b,
      if end.s == 0 { a.from } else { a.to },
      end.t,
      end.whole,
      gap,
    )
  }
}

// Where the edges' lines meet. For parallel ones, it's just a direction, with a `whole` of zero.
spec fn vanishing_point(a: Edge, b: Edge) -> Shares {
  (s, t) = (b.leftness(a.from), -a.leftness(b.from))
  whole = a.leftness(b.to) - a.leftness(b.from)
  if whole > 0 { return Shares { s, t, whole } }
  if whole < 0 { return Shares { s: -s, t: -t, whole: -whole } }
  if a.from.x != a.to.x {
    return Shares { s: b.to.x - b.from.x, t: a.to.x - a.from.x, whole }
  }

  if a.from.y != a.to.y {
    return Shares { s: b.to.y - b.from.y, t: a.to.y - a.from.y, whole }
  }

  Shares { s: 1, t: 0, whole }
}

proof fn the_gap_vanishes(a: Edge, b: Edge) {
  spec at = vanishing_point(a, b)
  claim way(a, b, at) == (0, 0)
  claim at.whole > 0 or (at.whole == 0 and (at.s != 0 or at.t != 0))
}

// The lines of two edges that are apart meet beyond an end, and the gap never widens on the way.
proof fn a_touch_slides_to_an_end(a: Edge, b: Edge, at: Shares, gap: Gap) {
  require are_apart(a, b), touch_at(a, b, at, gap)
  claim an_end_is_within(a, b, gap) or an_end_is_within(b, a, gap)

  goal = vanishing_point(a, b)
  the_gap_vanishes(a, b)
  apart_edges_never_meet(a, b, goal)

  // It slides to an end of `a`, unless it would pass an end of `b` first.
  if not (0 <= goal.s <= goal.whole) { sliding_keeps_the_touch(a, b, at, goal, gap) }
  next = if 0 <= goal.s <= goal.whole { goal } else { slid(at, goal) }
  if not (0 <= next.t <= next.whole) {
    // It's the same with the two exchanged.
    touching_is_mutual(a, b, at, gap)
    sliding_keeps_the_touch(b, a, swapped(at), swapped(next), gap)
  }
}

// A touch anywhere gets past the quick test, and shows at one of the four ends.
proof fn every_touch_is_found(a: Edge, b: Edge, at: Shares, gap: Gap) {
  require touch_at(a, b, at, gap)
  claim come_within(a, b, gap)

  a_touch_spans_few_steps(a, b, at, gap)
  if are_apart(a, b) { a_touch_slides_to_an_end(a, b, at, gap) }
}

// Where two edges come within the gap.
spec fn touch(a: Edge, b: Edge, gap: Gap) -> Shares {
  if not are_apart(a, b) { return meeting(a, b) }
  if an_end_is_within(a, b, gap) {
    touching_end(a, b, gap)
  } else {
    swapped(touching_end(b, a, gap))
  }
}

proof fn the_touch_is_real(a: Edge, b: Edge, gap: Gap) {
  require come_within(a, b, gap)
  claim touch_at(a, b, touch(a, b, gap), gap)

  if not are_apart(a, b) {
    the_meeting_is_real(a, b)
  } else if an_end_is_within(a, b, gap) {
    the_touching_end_is_real(a, b, gap)
  } else {
    // It's the same with the two exchanged.
    the_touching_end_is_real(b, a, gap)
  }
}

// The same two spots, counted from the other ends.
spec fn reversed(at: Shares) -> Shares {
  Shares { s: at.whole - at.s, t: at.whole - at.t, whole: at.whole }
}

proof fn touches_follow_their_edges(a: Edge, b: Edge, at: Shares, gap: Gap) {
  require touch_at(a, b, at, gap)
  claim touch_at(a.turned(), b.turned(), at, gap)
  claim touch_at(a.mirrored(), b.mirrored(), reversed(at), gap)

  // The way between the two spots is turned or reflected too, which keeps its length.
  (x, y) = way(a, b, at)
  prove way(a.turned(), b.turned(), at) == (-y, x + y)
  prove way(a.mirrored(), b.mirrored(), reversed(at)) == (x + y, -y)
}

proof fn a_wider_gap_is_enough(
  x: Int,
  y: Int,
  whole: Int,
  gap: Gap,
  numerator: Int,
  denominator: Int,
) {
  require denominator > 0, 100_000 * 100_000 * numerator <= side * side * gap * gap * denominator
  claim is_tiny(x, y, whole * gap) or squared(x, y) * denominator >= numerator * whole * whole
}
