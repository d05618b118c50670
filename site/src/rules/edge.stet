// Straight pieces of an outline, and exact tests of whether two of them meet or touch.
// What those tests promise is at the top of each of the two parts below.
import ./point { Point, side }
import ./proofs/algebra { squared, squares_keep_order }

part proofs/edge
part proofs/touch

// A distance between two edges, in hundred-thousandths of the hexagon's side.
pub type Gap = Int where 1 <= it < side_parts
pub const side_parts = 100_000

// Each of those parts is 10.6 steps, which spans under this many along one of the slanted axes.
const part_span = 13

// Rounding to the grid can leave a gap of a step or two where true thirds would touch. So edges
// that aren't neighbors count as touching if they come this close.
const touching = 1

// An outline runs counterclockwise, so the ice is on the left of each edge.
pub data Edge { from: Point, to: Point }

pub fn Edge.turned(self) -> Edge { Edge { from: @from.turned(), to: @to.turned() } }

// The ends are swapped, so that the ice stays on the left.
pub fn Edge.mirrored(self) -> Edge { Edge { from: @to.mirrored(), to: @from.mirrored() } }

pub fn Edge.squared_length(self) -> Int { @from.squared_distance(@to) }

// This is positive for a point on the left of the edge's line, and zero for one on the line.
pub fn Edge.leftness(self, point: Point) -> Int {
  (@to.x - @from.x) * (point.y - @from.y) - (@to.y - @from.y) * (point.x - @from.x)
}

// Whether the two have no point in common, not even an end.
pub fn are_apart(a: Edge, b: Edge) -> Bool {
  comes_before(a, b, 0) or comes_before(b, a, 0) or a.passes_by(b) or b.passes_by(a)
}

// Whether both can be in one outline. They may only meet where one ends and the other begins, and
// if they aren't neighbors like that, they mustn't come close enough to count as touching.
pub fn are_clear(a: Edge, b: Edge) -> Bool {
  if a.to == b.from { return not doubles_back(a, b) }
  if b.to == a.from { return not doubles_back(b, a) }
  not come_within(a, b, touching)
}

pub fn are_neighbors(a: Edge, b: Edge) -> Bool { a.to == b.from or b.to == a.from }

// Whether some spot on one is at most `gap` from some spot on the other.
pub fn come_within(a: Edge, b: Edge, gap: Gap) -> Bool {
  span = part_span * gap - 1
  if comes_before(a, b, span) or comes_before(b, a, span) { return false }

  // Two edges that are apart come closest at an end of one of them.
  not are_apart(a, b) or an_end_is_within(a, b, gap) or an_end_is_within(b, a, gap)
}

type Span = Int where 0 <= it < part_span * side_parts

// Whether, along one of the axes, all of `a` comes more than `steps` before all of `b`.
fn comes_before(a: Edge, b: Edge, steps: Span) -> Bool {
  max(a.from.x, a.to.x) + steps < min(b.from.x, b.to.x)
    or max(a.from.y, a.to.y) + steps < min(b.from.y, b.to.y)
}

// Whether an end of `a` is within `gap` of `b`.
fn an_end_is_within(a: Edge, b: Edge, gap: Gap) -> Bool {
  b.is_within(a.from, gap) or b.is_within(a.to, gap)
}

fn Edge.is_within(self, point: Point, gap: Gap) -> Bool {
  progress = @progress(point)
  if progress <= 0 { return is_at_most(@from.squared_distance(point), 1, gap) }
  if progress >= 2 * @squared_length() { return is_at_most(@to.squared_distance(point), 1, gap) }

  // On this grid, the distance to the edge's line is √3 / 2 of the leftness over the length.
  leftness = i128(@leftness(point))
  is_at_most(3 * leftness * leftness, 4 * @squared_length(), gap)
}

// This is zero for a point that's level with the edge's start, and twice the squared length for one
// that's level with its end.
fn Edge.progress(self, point: Point) -> Int {
  @squared_length() + @from.squared_distance(point) - @to.squared_distance(point)
}

// Whether a distance is at most `gap`, given its square as a fraction.
fn is_at_most(numerator: i128, denominator: Int, gap: Gap) -> Bool {
  numerator <= i128(denominator) * (gap * gap) * (side * side) / (side_parts * side_parts)
}

// Whether all of `other` is on one side of this edge's line.
fn Edge.passes_by(self, other: Edge) -> Bool {
  (first, second) = (@leftness(other.from), @leftness(other.to))
  (first > 0 and second > 0) or (first < 0 and second < 0)
}

// Whether `next`, which begins where `edge` ends, runs back along it.
fn doubles_back(edge: Edge, next: Edge) -> Bool {
  onward = (edge.to.x - edge.from.x) * (next.to.x - next.from.x)
    + (edge.to.y - edge.from.y) * (next.to.y - next.from.y)
  edge.leftness(next.to) == 0 and onward <= 0
}
