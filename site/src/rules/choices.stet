// What people choose for a cutting pattern: how large it is, what they'll cut it with, and whether
// it has holes for thread.
import json { Json }
import ./edge { Gap, side_parts }
import ./point { side }
import ./proofs/algebra { squares_keep_order }

pub const smallest_size = 6
pub const largest_size = 40
pub const millimeters_per_centimeter = 10

// From a furthest tip to the opposite one.
pub type Centimeters = Int where smallest_size <= it <= largest_size

// `limit` is the narrowest strip or gap that the tool can cut, in millimeters.
pub table Tool    | label: Str         | limit: u8 {
  every_point     | "Every point"      | 0
  knife           | "Knife or machine" | 1
  scissors        | "Scissors"         | 2
  childs_scissors | "Child's scissors" | 4
}

pub data Choices { size: Centimeters, tool: Tool, wants_holes: Bool = false }
pub Choices is Json

pub const first_choices = Choices { size: 16, tool: :scissors }

// From the center to a furthest tip, in millimeters.
pub fn Choices.radius(self) -> Int { @size * millimeters_per_centimeter / 2 }

// The claims work that radius out for themselves, so that they don't share a slip in it.
pub spec fn half_the_size(choices: Choices) -> Int { 10 * choices.size / 2 }

// The tool's limit, or `at_least` millimeters if that's more, as a gap on the grid of a flake whose
// furthest tips have this squared distance from its center. It's rounded up and has a part to
// spare, so that the rounding in a file can't make a gap too narrow.
pub fn Choices.gap(self, squared_reach: Int, at_least: u8 = 0) -> Gap {
  spec wanted = max(at_least, @tool.limit)
  spec squared_limit = 100_000 * 100_000 * wanted * wanted * squared_reach
  spec squared_part = side * side * half_the_size(self) * half_the_size(self)
  claim squared_limit <= result * result * squared_part

  // It's at most three parts over, and even at 40 cm those are only 0.006 mm.
  claim result <= 3 or (result - 3) * (result - 3) * squared_part <= squared_limit

  (width, reach) = (Int(max(at_least, @tool.limit)), squared_reach.isqrt() + 1)
  gap = (width * reach * side_parts).ceil_div(@radius() * side) + 1
  proof bounds_can_be_squared(squared_reach, width * side_parts, gap, @radius() * side)
  gap
}

proof fn bounds_can_be_squared(square: Int, factor: Int, gap: Int, part: Int) {
  require 0 <= square <= Int.max_value(), factor >= 0, part > 0

  spec root = square.isqrt()

  require (gap - 3) * part <= factor * root, factor * (root + 1) <= gap * part

  claim factor * factor * square <= gap * gap * part * part
  claim gap <= 3 or (gap - 3) * (gap - 3) * part * part <= factor * factor * square

  // Each of the two bounds is squared.
  squares_keep_order(factor * (root + 1), gap * part)
  if gap > 3 { squares_keep_order((gap - 3) * part, factor * root) }
}
