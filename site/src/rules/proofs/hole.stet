// Why a gap on the grid leaves enough paper around a hole.
part of hole

spec fn covers_the_strip(gap: Gap, choices: Choices, squared_reach: Int) -> Bool {
  (strip, radius) = (narrowest_strip(choices), half_the_size(choices))
  100_000 * 100_000 * strip * strip * squared_reach <= side * side * gap * gap * radius * radius
}

proof fn a_gap_leaves_a_strip(hole: Hole, edges: [Edge], choices: Choices, reach: Int, gap: Gap) {
  spec (strip, radius) = (narrowest_strip(choices), half_the_size(choices))
  spec (numerator, denominator) = (strip * strip * reach, radius * radius)

  require hole.is_clear_of(edges, gap), covers_the_strip(gap, choices, reach)

  claim leaves_a_strip(hole, edges, choices, reach)

  prove every a in hole.edges() {
    every b in edges { keep_their_distance(a, b, numerator, denominator) }
  } by {
    a_gap_keeps_them_apart(a, b, gap, numerator, denominator)
  }
}

proof fn room_is_enough(holes: [Hole], flake: Flake, choices: Choices, gap: Gap) {
  spec (outline, reach) = (flake.outline.edges, flake.squared_reach())

  require have_room(holes, outline, gap), covers_the_strip(gap, choices, reach)

  claim leave_enough_paper(holes, flake, choices)

  prove every hole in holes { leaves_a_strip(hole, outline, choices, reach) } by {
    a_gap_leaves_a_strip(hole, outline, choices, reach, gap)
  }

  prove every i, hole in holes {
    every other in holes[..i] { leaves_a_strip(hole, other.edges(), choices, reach) }
  } by {
    a_gap_leaves_a_strip(hole, other.edges(), choices, reach, gap)
  }
}
