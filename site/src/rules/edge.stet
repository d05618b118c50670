// Straight pieces of an outline, and exact tests of whether two of them meet or touch.
import ./point { Point, side }
import ./proofs/algebra { squared, squares_keep_order }

part proofs/edge
part proofs/touch

// A distance between two edges, in hundred-thousandths of the hexagon's side.
pub type Gap = Int where 1 <= it < side_parts
pub const side_parts = 100_000

// Each of those parts is 10.6 steps, which spans under this many along one of the slanted axes.
const part_span = 13

// Rounding to the grid can leave a gap of a step or two where true thirds would touch. So edges
// that aren't neighbors count as touching if they come this close.
const touching = 1

// An outline runs counterclockwise, so the ice is on the left of each edge.
pub data Edge { from: Point, to: Point }

pub fn Edge.turned(self) -> Edge { Edge { from: @from.turned(), to: @to.turned() } }

// The ends are swapped, so that the ice stays on the left.
pub fn Edge.mirrored(self) -> Edge { Edge { from: @to.mirrored(), to: @from.mirrored() } }

pub fn Edge.squared_length(self) -> Int { @from.squared_distance(@to) }

// This is positive for a point on the left of the edge's line, and zero for one on the line.
pub fn Edge.leftness(self, point: Point) -> Int {
  (@to.x - @from.x) * (point.y - @from.y) - (@to.y - @from.y) * (point.x - @from.x)
}

// Whether the two have no point in common, not even an end.
pub fn are_apart(a: Edge, b: Edge) -> Bool {
  comes_before(a, b, 0) or comes_before(b, a, 0) or a.passes_by(b) or b.passes_by(a)
}

// Whether both can be in one outline. They may only meet where one ends and the other begins, and
// if they aren't neighbors like that, they mustn't come close enough to count as touching.
pub fn are_clear(a: Edge, b: Edge) -> Bool {
  if a.to == b.from { return not doubles_back(a, b) }
  if b.to == a.from { return not doubles_back(b, a) }
  not come_within(a, b, touching)
}

pub fn are_neighbors(a: Edge, b: Edge) -> Bool { a.to == b.from or b.to == a.from }

// Whether some spot on one is at most `gap` from some spot on the other.
pub fn come_within(a: Edge, b: Edge, gap: Gap) -> Bool {
  span = part_span * gap - 1
  if comes_before(a, b, span) or comes_before(b, a, span) { return false }

  // Two edges that are apart come closest at an end of one of them.
  not are_apart(a, b) or an_end_is_within(a, b, gap) or an_end_is_within(b, a, gap)
}

type Span = Int where 0 <= it < part_span * side_parts

// Whether, along one of the axes, all of `a` comes more than `steps` before all of `b`.
fn comes_before(a: Edge, b: Edge, steps: Span) -> Bool {
  max(a.from.x, a.to.x) + steps < min(b.from.x, b.to.x)
    or max(a.from.y, a.to.y) + steps < min(b.from.y, b.to.y)
}

// Whether an end of `a` is within `gap` of `b`.
fn an_end_is_within(a: Edge, b: Edge, gap: Gap) -> Bool {
  b.is_within(a.from, gap) or b.is_within(a.to, gap)
}

fn Edge.is_within(self, point: Point, gap: Gap) -> Bool {
  progress = @progress(point)
  if progress <= 0 { return is_at_most(@from.squared_distance(point), 1, gap) }
  if progress >= 2 * @squared_length() { return is_at_most(@to.squared_distance(point), 1, gap) }

  // On this grid, the distance to the edge's line is √3 / 2 of the leftness over the length.
  leftness = i128(@leftness(point))
  is_at_most(3 * leftness * leftness, 4 * @squared_length(), gap)
}

// This is zero for a point that's level with the edge's start, and twice the squared length for one
// that's level with its end.
fn Edge.progress(self, point: Point) -> Int {
  @squared_length() + @from.squared_distance(point) - @to.squared_distance(point)
}

// Whether a distance is at most `gap`, given its square as a fraction.
fn is_at_most(numerator: i128, denominator: Int, gap: Gap) -> Bool {
  numerator <= i128(denominator) * (gap * gap) * (side * side) / (side_parts * side_parts)
}

// Whether all of `other` is on one side of this edge's line.
fn Edge.passes_by(self, other: Edge) -> Bool {
  (first, second) = (@leftness(other.from), @leftness(other.to))
  (first > 0 and second > 0) or (first < 0 and second < 0)
}

// Whether `next`, which begins where `edge` ends, runs back along it.
fn doubles_back(edge: Edge, next: Edge) -> Bool {
  onward = (edge.to.x - edge.from.x) * (next.to.x - next.from.x)
    + (edge.to.y - edge.from.y) * (next.to.y - next.from.y)
  edge.leftness(next.to) == 0 and onward <= 0
}

// Two spots: one that's `s / whole` of the way along an edge `a`, and one `t / whole` along `b`.
spec data Shares { s: Int, t: Int, whole: Int }

// Otherwise a spot is further along its edge's line, beyond an end.
spec fn is_on_both_edges(at: Shares) -> Bool {
  at.whole > 0 and 0 <= at.s <= at.whole and 0 <= at.t <= at.whole
}

// Whether one spot is at the end of its edge and the other is at the start.
spec fn is_end_to_start(at: Shares) -> Bool {
  (at.s == at.whole and at.t == 0) or (at.s == 0 and at.t == at.whole)
}

// The way from the spot on `b` to the one on `a`, times `whole`.
spec fn way(a: Edge, b: Edge, at: Shares) -> (Int, Int) {
  Shares { s, t, whole } = at
  (
    (whole - s) * a.from.x + s * a.to.x - (whole - t) * b.from.x - t * b.to.x,
    (whole - s) * a.from.y + s * a.to.y - (whole - t) * b.from.y - t * b.to.y,
  )
}

// Whether the two spots are the same point, which may be between the points of the grid.
spec fn meet_at(a: Edge, b: Edge, at: Shares) -> Bool {
  is_on_both_edges(at) and way(a, b, at) == (0, 0)
}

spec fn cross_at(a: Edge, b: Edge, at: Shares) -> Bool {
  meet_at(a, b, at) and not is_end_to_start(at)
}

// Edges that are called apart really do share no point.
pub proof fn apart_edges_never_meet(a: Edge, b: Edge, at: Shares) {
  claim if are_apart(a, b) { not meet_at(a, b, at) }

  // A meeting rules out each kind of gap, whichever edge it's seen from.
  if meet_at(a, b, at) {
    meeting_rules_out_a_gap(a, b, at)
    meeting_rules_out_a_gap(b, a, swapped(at))
  }
}

// Edges that are called clear meet nowhere but at a corner that joins them.
pub proof fn clear_edges_meet_only_at_a_corner(a: Edge, b: Edge, at: Shares) {
  claim if are_clear(a, b) and meet_at(a, b, at) { is_end_to_start(at) }

  apart_edges_never_meet(a, b, at)
  if are_clear(a, b) and meet_at(a, b, at) {
    if a.to == b.from {
      joined_edges_meet_once(a, b, at)
    } else if b.to == a.from {
      joined_edges_meet_once(b, a, swapped(at))
    }
  }
}

// Whether the two spots are within `gap` hundred-thousandths of the hexagon's side.
spec fn touch_at(a: Edge, b: Edge, at: Shares, gap: Int) -> Bool {
  (x, y) = way(a, b, at)
  is_on_both_edges(at) and is_tiny(x, y, at.whole * gap)
}

spec fn is_tiny(x: Int, y: Int, parts: Int) -> Bool {
  100_000 * 100_000 * (x * x + x * y + y * y) <= side * side * parts * parts
}

// Edges that are called clear, and aren't neighbors, are nowhere close enough to look joined.
pub proof fn clear_edges_never_touch(a: Edge, b: Edge, at: Shares) {
  claim if are_clear(a, b) and not are_neighbors(a, b) { not touch_at(a, b, at, 1) }

  if touch_at(a, b, at, 1) { every_touch_is_found(a, b, at, 1) }
}

// Nor are the two tests too strict, which would refuse a growth or a move for no reason.
pub proof fn only_edges_that_meet_or_touch_are_refused(a: Edge, b: Edge) {
  claim are_apart(a, b) or any at: Shares { meet_at(a, b, at) }
  claim are_clear(a, b) or any at: Shares {
    cross_at(a, b, at) or (touch_at(a, b, at, 1) and not are_neighbors(a, b))
  }

  if not are_apart(a, b) {
    prove meet_at(a, b, meeting(a, b)) by { the_meeting_is_real(a, b) }
  }

  if not are_clear(a, b) {
    if a.to == b.from {
      prove cross_at(a, b, overlap(a, b)) by { the_overlap_is_real(a, b) }
    } else if b.to == a.from {
      // It's the same with the two exchanged.
      prove cross_at(a, b, swapped(overlap(b, a))) by { the_overlap_is_real(b, a) }
    } else if not are_apart(a, b) {
      prove cross_at(a, b, meeting(a, b))
    } else if an_end_is_within(a, b, 1) {
      prove touch_at(a, b, touching_end(a, b, 1), 1) by { the_touching_end_is_real(a, b, 1) }
    } else {
      prove touch_at(a, b, swapped(touching_end(b, a, 1)), 1) by {
        the_touching_end_is_real(b, a, 1)
      }
    }
  }
}

// Two edges are said to come within a gap just when some two spots on them do.
pub proof fn gaps_are_measured_exactly(a: Edge, b: Edge, gap: Gap) {
  claim come_within(a, b, gap) == any at: Shares { touch_at(a, b, at, gap) }

  if come_within(a, b, gap) { the_touch_is_real(a, b, gap) }
  prove every at: Shares { come_within(a, b, gap) or not touch_at(a, b, at, gap) } by {
    if touch_at(a, b, at, gap) { every_touch_is_found(a, b, at, gap) }
  }
}

pub proof fn gaps_are_the_same_on_every_side(a: Edge, b: Edge, gap: Gap) {
  require come_within(a, b, gap)
  claim come_within(a.turned(), b.turned(), gap) and come_within(a.mirrored(), b.mirrored(), gap)

  at = touch(a, b, gap)
  the_touch_is_real(a, b, gap)
  touches_follow_their_edges(a, b, at, gap)
  every_touch_is_found(a.turned(), b.turned(), at, gap)
  every_touch_is_found(a.mirrored(), b.mirrored(), reversed(at), gap)
}

// Whether the square of the distance between any two spots on them is at least this fraction.
pub spec fn keep_their_distance(a: Edge, b: Edge, numerator: Int, denominator: Int) -> Bool {
  every at: Shares { is_far_enough(a, b, at, numerator, denominator) }
}

spec fn is_far_enough(a: Edge, b: Edge, at: Shares, numerator: Int, denominator: Int) -> Bool {
  (x, y) = way(a, b, at)
  if is_on_both_edges(at) {
    squared(x, y) * denominator >= numerator * at.whole * at.whole
  }
}

pub proof fn a_gap_keeps_them_apart(a: Edge, b: Edge, gap: Gap, numerator: Int, denominator: Int) {
  require not come_within(a, b, gap), denominator > 0
  require 100_000 * 100_000 * numerator <= side * side * gap * gap * denominator
  claim keep_their_distance(a, b, numerator, denominator)

  prove every at: Shares { is_far_enough(a, b, at, numerator, denominator) } by {
    if touch_at(a, b, at, gap) { every_touch_is_found(a, b, at, gap) }
    (x, y) = way(a, b, at)
    a_wider_gap_is_enough(x, y, at.whole, gap, numerator, denominator)
  }
}
