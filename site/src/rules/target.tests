import ./shot { Shot }

// This has needles for arms, a plate on each side of an arm, and a plate on each shoulder.
fn sample() -> Target {
  Target.from_recipe("needle-1-0_plate-1-50_plate-1-200") else panic("garbled")
}

fn played(text: Str) -> Game { Game.replay(3, recipe.parse(text) else []) }

test "points count on whichever side and in whichever order they're grown" {
  game = played("needle-1-900_plate-1-1600_plate-1-3550")
  expect sample().score(game) == Score { wanted: 3, found: 3, strays: 0 }
}

test "a point of the wrong frost, or in the wrong place, is a stray" {
  expect sample().score(played("needle-1-0_star-1-200")) == Score { wanted: 3, found: 1, strays: 1 }
  expect sample().score(played("star-1-0_plate-1-50")) == Score { wanted: 3, found: 0, strays: 2 }
}

test "a hint is for the next shot, and only while the game is on the model's path" {
  expect sample().hint(played("needle-1-900_plate-1-40"))
    == Hint { frost: :plate, bounces: 1, from: 18, to: 24 }
  expect sample().hint(played("")) == Hint { frost: :needle, bounces: 1, from: 0, to: 6 }
  expect sample().hint(played("star-1-0")) is none
}

expect Target.from_recipe("") is none

type Few = Int where 1 <= it <= 2
type Shots = List<(u8, Few, Bool)> where 1 <= it.size <= 2

fn shots_of(choices: Shots) -> List<Shot> {
  choices.map(((aim, bounces, is_star)) => Shot {
    aim: Int(aim) * 14,
    bounces,
    frost: if is_star { :star } else { :plate },
  })
}

test "a score is exact just when the two outlines are the same" (model: Shots, attempt: Shots) {
  target = Target.from_recipe(recipe.write(shots_of(model))) else panic("garbled")
  game = Game.replay(2, shots_of(attempt))
  expect target.score(game).is_exact() == (game.flake() == target.flake())
}
