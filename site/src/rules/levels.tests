import ../helpers/games { shots_in }
import ./shot { Shot }

test "every level needs all its shots, and forgives an aim that's 0.4 degrees out" {
  level = Level.all[each(0..12)]
  error = each(-4, 0, 4)
  target = level.target()
  var game = target.new_game()
  for shot in shots_in(level.recipe) {
    expect not target.is_over(game)
    expect game.shoot(Shot { ..shot, aim: shot.aim + error })
  }

  expect game.flake() == target.flake() and target.score(game).stars() == 3
}

expect Level.all.size == 12 and Level.blizzard.next() is none
