// Plain measures of lines, for the tests and their models. They stay apart from the program's own
// measures, so that one slip can't be in both.
import ../rules/choices { Tool }
import ../rules/vector { Vector }

// In millimeters, as README.md gives them.
pub table limit_of(tool: Tool) -> F64 {
  :every_point     => 0.0
  :knife           => 1.0
  :scissors        => 2.0
  :childs_scissors => 4.0
}

// Twice the distance to the furthest point, to a tenth of a millimeter.
pub fn across(line: [Vector]) -> F64 {
  (2.0 * (line.map(point => point.length()).max() else 0.0)).round_to(1)
}

// The least distance from a corner to an edge that doesn't end there, by trying every pair.
pub fn least_gap(corners: [Vector]) -> F64 {
  var least = 1000.0
  for i, from in corners {
    next = (i + 1) % corners.size
    span = corners[next] - from
    for j, corner in corners {
      if j == i or j == next { continue }
      way = corner - from
      least = min(least, way.length())
      if 0.0 < way.dot(span) < span.dot(span) {
        least = min(least, (way.x * span.y - way.y * span.x).abs() / span.length())
      }
    }
  }

  least
}

pub fn sides(corners: [Vector]) -> List<(Vector, Vector)> {
  List.filled_by(corners.size, i => (corners[i], corners[(i + 1) % corners.size]))
}

fn cross(a: Vector, b: Vector) -> F64 { a.x * b.y - a.y * b.x }

// This is negative if `c` and `d` are on opposite sides of the line through `a` and `b`.
fn sides_product(a: Vector, b: Vector, c: Vector, d: Vector) -> F64 {
  cross(b - a, c - a) * cross(b - a, d - a)
}

fn straddles(a: Vector, b: Vector, c: Vector, d: Vector) -> Bool {
  sides_product(a, b, c, d) < -0.000_001
}

fn distance_to(point: Vector, from: Vector, to: Vector) -> F64 {
  (span, way) = (to - from, point - from)
  if 0.0 < way.dot(span) < span.dot(span) { return cross(span, way).abs() / span.length() }
  min(way.length(), (point - to).length())
}

// The least distance between two closed lines, which is zero if they cross.
pub fn gap_between(first: [Vector], second: [Vector]) -> F64 {
  var least = 1000.0
  for (a, b) in sides(first) {
    for (c, d) in sides(second) {
      if straddles(a, b, c, d) and straddles(c, d, a, b) { return 0.0 }
      least = min(least, min(distance_to(a, c, d), distance_to(c, a, b)))
    }
  }

  least
}

pub fn least_gap_among(lines: [List<Vector>]) -> F64 {
  var least = 1000.0
  for i, line in lines {
    least = min(least, least_gap(line))
    for other in lines[..i] { least = min(least, gap_between(line, other)) }
  }

  least
}

fn box_is_before(a: Vector, b: Vector, c: Vector, d: Vector) -> Bool {
  max(a.x, b.x) < min(c.x, d.x) or max(a.y, b.y) < min(c.y, d.y)
}

// Whether the stroke from `a` to `b` touches or crosses the one from `c` to `d`.
fn strokes_meet(a: Vector, b: Vector, c: Vector, d: Vector) -> Bool {
  if box_is_before(a, b, c, d) or box_is_before(c, d, a, b) { return false }
  sides_product(a, b, c, d) <= 0.0 and sides_product(c, d, a, b) <= 0.0
}

// The places where a line meets itself, apart from its corners and the one where a loop closes.
pub fn crossings(line: [Vector]) -> Int {
  var count = 0
  for i in 1..line.size {
    for j in i + 2..line.size {
      is_closing = i == 1 and j == line.size - 1 and line[0] == line[j]
      if not is_closing and strokes_meet(line[i - 1], line[i], line[j - 1], line[j]) { count += 1 }
    }
  }

  count
}
