import ../helpers/games { FewShots, game_of, played, random_game }
import ../helpers/measures { gap_between, limit_of, sides }
import ./choices { Centimeters, Tool }
import ./cutout { Cutout }
import ./game { Game }
import ./levels { Level }
import ./vector { Vector, position, toward }

// The outline's corners and each hole's, in millimeters.
fn measured(cutout: Cutout) -> (List<Vector>, List<List<Vector>>) {
  corners = cutout.flake.outline.edges.map(edge => position(edge.from))
  scale = 5.0 * F64(cutout.choices.size) / (corners.map(corner => corner.length()).max() else 0.0)
  (
    corners.map(corner => corner * scale),
    cutout.holes.map(hole => hole.corners().map(corner => position(corner) * scale)),
  )
}

// How far the holes' centers are from the flake's.
fn distance_out(text: Str, size: Centimeters, tool: Tool) -> F64? {
  (_, holes) = measured(Cutout(played(text), Choices { size, tool, wants_holes: true }))
  holes.first().map(hole => ((hole[0] + hole[2]) / 2.0).length().round_to(2))
}

expect distance_out("star-2-30", 16, :scissors) == 60.0
expect distance_out("star-4-280_star-4-70", 16, :scissors) == 58.58
expect distance_out("plate-4-240", 16, :childs_scissors) == 60.0
expect distance_out("plate-4-240", 29, :childs_scissors) == 108.75
expect distance_out("star-4-75", 16, :every_point) == 60.0
expect distance_out("", 16, :scissors) == 51.96
expect distance_out(Level.blizzard.recipe, 16, :scissors) == 60.0
expect distance_out(Level.blizzard.recipe, 40, :scissors) == 150.0

// At 6 cm a needle is thinner than a hole. The corners of its base are at (±2.89, 15), which is
// (14.35 - distance) / √2 from a hole that's below them. Two holes are distance - 6.12 apart.
test "in a thin point, the holes go in by whole millimeters from 22.5, or else there are none" {
  (tool, distance) = each(
    (Tool.every_point, some(12.5)),
    (:knife, 12.5),
    (:scissors, 11.5),
    (:childs_scissors, none),
  )
  expect distance_out("needle-1-0", 6, tool) == distance
}

fn square(bearing: F64, distance: F64) -> List<Vector> {
  [180.0, 90.0, 0.0, -90.0].map(turn => {
    toward(bearing) * distance + toward(bearing + turn) * 12.5.sqrt()
  })
}

// Where a line straight up from the center first meets the outline.
fn first_meeting(outline: [Vector]) -> F64 {
  sides(outline)
      .filter(((a, b)) => min(a.x, b.x) <= 0.0 <= max(a.x, b.x) and a.y < 0.0)
      .map(((a, b)) => -(a.y + (b.y - a.y) * a.x / (a.x - b.x)))
      .min()
    else panic("the outline isn't closed")
}

// Follows the rule as README.md words it, in millimeters. Returns how many of those the holes went
// further in, or none if there was nowhere for them.
fn check_against_model(game: Game, size: Centimeters, tool: Tool) -> Int? {
  cutout = Cutout(game, Choices { size, tool, wants_holes: true })
  plain = Cutout(game, Choices { size, tool })
  expect plain.holes == [] and cutout.flake == plain.flake
  expect cutout.kept == plain.kept and cutout.left_out == plain.left_out

  (outline, holes) = measured(cutout)
  limit = max(1.0, limit_of(tool))
  for shift in 0..200 {
    distance = 0.75 * first_meeting(outline) - F64(shift)
    if distance < 0.0 { break }
    wanted = List.filled_by(6, i => square(-60.0 * F64(i), distance))
    others = [outline] + wanted[1..]
    spare = (others.map(other => gap_between(wanted[0], other)).min() else 0.0) - limit
    is_here = holes.size == 6 and (holes[0][0] - wanted[0][0]).length() < 0.001
    if spare <= 0.0 or (spare < 0.01 and not is_here) { continue }

    expect holes.size == 6
    for i, hole in holes {
      for j, corner in hole { expect (corner - wanted[i][j]).length() < 0.001 }
    }

    return shift
  }

  expect holes == []
  none
}

test "the holes agree with a plain model, and change nothing else" (
  shots: FewShots,
  size: Centimeters,
  tool: Tool,
) {
  set_time_limit(120s)
  _ = check_against_model(game_of(shots), size, tool)
}

test "they agree for every level, size and tool" {
  set_time_limit(120s)
  game = played(each(Level.all).recipe)
  for tool in Tool.all {
    for size in 6..=40 { _ = check_against_model(game, size, tool) }
  }
}

test "they agree for games of 99 shots" {
  set_time_limit(120s)
  game = random_game(each(1, 2, 3), 99)
  for tool in Tool.all {
    for size in [6, 16, 40] { _ = check_against_model(game, size, tool) }
  }
}

test "they agree on small patterns, where holes often have to move and may have no room" {
  set_time_limit(120s)
  var shifts = List<Int?>()
  for seed in 0..60 {
    game = random_game(seed, seed % 4)
    for tool in Tool.all {
      for size in 6..=12 { shifts.push(check_against_model(game, size, tool)) }
    }
  }

  expect shifts.has(none) and every shift in 0..=12 { shifts.has(shift) }
}
