// What people choose for a cutting pattern: how large it is, and what they'll cut it with.
import json { Json }
import ./edge { Gap, side_parts }
import ./point { side }

pub const smallest_size = 6
pub const largest_size = 40

// From a furthest tip to the opposite one.
pub type Centimeters = Int where smallest_size <= it <= largest_size

// `limit` is the narrowest strip or gap that the tool can cut, in millimeters.
pub table Tool | label: Str | limit: u8 {
  every_point | "Every point" | 0
  knife | "Knife or machine" | 1
  scissors | "Scissors" | 2
  childs_scissors | "Child's scissors" | 4
}

pub data Choices { size: Centimeters, tool: Tool }
pub Choices is Json

pub const first_choices = Choices { size: 16, tool: :scissors }

// The tool's limit as a gap on the grid, for a flake whose furthest tips have this squared distance
// from its center. It's rounded up and has a part to spare, so that the rounding in a file can't
// take a gap under the limit.
pub fn Choices.gap(self, squared_reach: Int) -> Gap {
  (reach, radius) = (squared_reach.isqrt() + 1, 5 * @size)
  (Int(@tool.limit) * reach * side_parts).ceil_div(radius * side) + 1
}
