// Shots, games and cutouts for any test to use.
import random { Rng }
import ../rules/bud { Frost }
import ../rules/choices { Centimeters, Choices, Tool }
import ../rules/cutout { Cutout }
import ../rules/game { Game }
import ../rules/recipe
import ../rules/shot { Bounces, Shot }

// These match the levels of those names, and grow 60 edges and 132.
pub const first_frost = Shot { aim: 30, bounces: 2, frost: :star }
pub const doily = Shot { aim: 240, bounces: 4, frost: :plate }

// This grows one of First Frost's two points, which earns one star.
pub const half_of_first_frost = Shot { ..first_frost, bounces: 1 }

// These grow six needles with 24 edges, and two sets of plates with 60.
pub const arms = Shot { aim: 0, bounces: 1, frost: :needle }
pub const bank = Shot { aim: 200, bounces: 2, frost: :plate }

pub type FewShots = List<Shot> where it.size <= 8

// A mistyped recipe fails the test, where the page would take it for a plain hexagon.
pub fn shots_in(text: Str) -> List<Shot> { recipe.parse(text) else panic("that recipe is garbled") }

pub fn game_of(shots: [Shot]) -> Game { Game.replay(recipe.most_shots, shots) }
pub fn played(text: Str) -> Game { game_of(shots_in(text)) }

// The bounces are drawn too, unless they're given.
pub fn random_shots(edit dice: Rng, count: Size, bounces: Bounces? = none) -> List<Shot> {
  List.filled_by(count, _ => Shot {
    aim: dice.below(3600),
    bounces: bounces else (1 + dice.below(12)),
    frost: Frost.all[dice.below(3)],
  })
}

pub fn random_game(seed: Int, shot_count: Size) -> Game {
  var dice = random.new(seed)
  game_of(random_shots(edit dice, shot_count))
}

// One of a run of shots whose aims go round the dial in steps of `stride`, with each frost in turn.
pub fn striding_shot(stride: Int, place: Int) -> Shot {
  Shot { aim: stride * place % 3600, bounces: 12, frost: Frost.all[place % 3] }
}

pub fn in_full(game: Game) -> Cutout { Cutout(game, Choices { size: 16, tool: :every_point }) }

pub fn with_holes(text: Str, size: Centimeters, tool: Tool) -> Cutout {
  Cutout(played(text), Choices { size, tool, wants_holes: true })
}
