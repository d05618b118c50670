import ../helpers/games { game_of, played }
import ./shot { Shot, full_turn, most_bounces }

// This has needles for arms, a plate on each side of an arm, and a plate on each shoulder.
fn sample() -> Target {
  Target.from_recipe("needle-1-0_plate-1-50_plate-1-200") else panic("garbled")
}

test "points count on whichever side and in whichever order they're grown" {
  game = played("needle-1-900_plate-1-1600_plate-1-3550")
  expect sample().score(game) == Score { wanted: 3, found: 3, strays: 0 }
}

test "a point of the wrong frost, or in the wrong place, is a stray" {
  expect sample().score(played("needle-1-0_star-1-200")) == Score { wanted: 3, found: 1, strays: 1 }
  expect sample().score(played("star-1-0_plate-1-50")) == Score { wanted: 3, found: 0, strays: 2 }
}

test "a hint is for the next shot, and only while the game is on the model's path" {
  expect sample().hint(played("needle-1-900_plate-1-40"))
    == Hint { frost: :plate, bounces: 1, from: 18, to: 24 }
  expect sample().hint(played("")) == Hint { frost: :needle, bounces: 1, from: 0, to: 6 }
  expect sample().hint(played("star-1-0")) is none
}

expect Target.from_recipe("") is none

type Few = Int where 1 <= it <= 2
type Shots = List<(u8, Few, Bool)> where 1 <= it.size <= 2

fn shots_of(choices: Shots) -> List<Shot> {
  choices.map(((aim, bounces, is_star)) => Shot {
    aim: Int(aim) * 14,
    bounces,
    frost: if is_star { :star } else { :plate },
  })
}

test "a score is exact just when the two outlines are the same" (model: Shots, attempt: Shots) {
  target = Target.from_recipe(recipe.write(shots_of(model))) else panic("garbled")
  game = game_of(shots_of(attempt))
  expect target.score(game).is_exact() == (game.flake() == target.flake())
}

fn target_of(game: Game) -> Target {
  Target.from_recipe(recipe.write(game.shots())) else panic("garbled")
}

// Three stars must mean the outline that's drawn, and the outline must earn them.
fn check_stars(target: Target, game: Game) -> Bool {
  is_same = game.flake() == target.flake()
  expect (target.score(game).stars() == 3) == is_same
  is_same
}

// Every game of up to three single bounces at these aims, leaving out those that waste a shot.
fn small_games() -> List<Game> {
  var games: List<Game> = [Game(3)], done = 0
  while done < games.size {
    for frost in Frost.all {
      for aim in [10, 660, 1290, 2000, 3320] {
        var game = games[done]
        is_new =
          game.shoot(Shot { aim, bounces: 1, frost }) and game.buds().size == game.flights.size
        if is_new and (done > 0 or aim == 10) { games.push(game) }
      }
    }

    done += 1
  }

  games[1..]
}

test "among all small games, three stars go to just those with the same outline" {
  set_time_limit(120s)
  games = small_games()
  var other_routes = 0
  for model in games {
    target = target_of(model)
    for game in games {
      if check_stars(target, game) and game.buds() != model.buds() { other_routes += 1 }
    }
  }

  expect games.size > 400 and other_routes > 400
}

// Games that are the model's or very nearly, since two that are drawn apart hardly ever match.
fn near_misses(shots: [Shot], place: Int) -> List<List<Shot>> {
  shot = shots[place]
  stand_ins: List<List<Shot>> = [
    [],
    [shot, shot],
    [Shot { ..shot, bounces: 1 }, shot],
    [Shot { ..shot, aim: (shot.aim + 1) % full_turn }],
    [Shot { ..shot, aim: (shot.aim + 600) % full_turn }],
    [Shot { ..shot, aim: (full_turn - shot.aim) % full_turn }],
    [Shot { ..shot, bounces: max(shot.bounces - 1, 1) }],
    [Shot { ..shot, bounces: min(shot.bounces + 1, most_bounces) }],
    [Shot { ..shot, frost: Frost.all[(Int(shot.frost) + 1) % 3] }],
    [Shot { ..shot, frost: Frost.all[(Int(shot.frost) + 2) % 3] }],
  ]

  stand_ins.map(middle => shots[..place] + middle + shots[place + 1..])
    + [shots[place..] + shots[..place], shots[..place] + shots[place..].reversed()]
}

// Counts the buds whose corners are all on an outline, in order, without looking at its own buds.
fn count_in_outline(buds: [Bud], flake: Flake) -> Int {
  corners = flake.outline.edges.map(edge => edge.from)
  buds.count(bud => {
    places = bud.edges().filter_map(piece => corners.find(piece.from))
    places.size == 4 and places == places.sorted()
  })
}

// Returns how many of the near misses matched.
fn check_near_misses(shots: [Shot], place: Int) -> Int {
  target = target_of(game_of(shots))
  var matches = 0
  for attempt in near_misses(shots, place) {
    game = game_of(attempt)
    if check_stars(target, game) { matches += 1 }
    score = target.score(game)
    expect score.found == count_in_outline(target.buds, game.flake())
    expect score.strays == game.buds().size - count_in_outline(game.buds(), target.flake())
  }

  matches
}

type LongerGame = List<Shot> where 1 <= it.size <= 6

test "a near miss is scored by its outline, with any frost and bounces" (
  shots: LongerGame,
  place: u8,
) {
  _ = check_near_misses(shots, Int(place) % shots.size)
}

test "a point doesn't count just because another edge's point has its tip in the same place" {
  target = target_of(played("plate-1-0_needle-2-32"))
  game = played("plate-1-0_plate-1-0_needle-2-32")
  expect game.flake().outline.edges.any(edge => edge.from == target.buds[1].tip())
  expect target.score(game) == Score { wanted: 3, found: 1, strays: 3 }
}

test "a near miss of a long game is scored by its outline" {
  set_time_limit(120s)
  shots = List.filled_by(40, i => Shot {
    aim: 337 * (i + 1) % full_turn,
    bounces: 12 - i % 5,
    frost: Frost.all[(i + 1) % 3],
  })

  expect 0 < check_near_misses(shots, each(0, 20, 39)) < 12
}
