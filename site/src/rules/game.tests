const first = Shot { aim: 200, bounces: 2, frost: :plate }
const second = Shot { aim: 125, bounces: 3, frost: :star }

test "each shot starts from the flake that the last one left" {
  game = Game.replay(5, [first, second])
  expect game.flake() == fly(fly(Flake.hexagon(), first).flake, second).flake
  expect game.shots() == [first, second] and game.shots_left() == 3
}

test "a shot past the limit does nothing" {
  expect Game.replay(1, [first, second]) == Game.replay(1, [first])
}

test "undo gives back the shot and the flake before it" {
  var game = Game.replay(2, [first, second])
  expect game.undo() == second
  expect game == Game.replay(2, [first])
  expect game.undo() == first
  expect game.undo() is none
  expect game.flake() == Flake.hexagon()
}

test "partway through a shot, only its first bounces have grown" {
  game = Game.replay(2, [first, second])
  expect game.partway(0) == Game.replay(2, [first])
  expect game.partway(1).buds() == game.buds()[..3]
  expect game.partway(3) == game
}

type Shots = List<Shot> where 1 <= it.size <= 4

test "a shot that's played out shows the bounces that it really made, in order" (shots: Shots) {
  game = Game.replay(shots.size, shots)
  last = game.flights[shots.size - 1]
  for count in 1..=last.bounces.size {
    shown = game.partway(count).flights
    expect shown[..shown.size - 1] == game.flights[..shots.size - 1]
    expect shown[shown.size - 1].bounces == last.bounces[..count]
  }
}
