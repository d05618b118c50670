// A flake and the shots that made it, up to a limit.
import ./bud { Bud }
import ./flake { Flake }
import ./flight { Flight, fly }
import ./shot { Bounces, Shot }

pub type Game { pub readonly shot_limit: Size, pub readonly flights: List<Flight> }
  claim @flights.size <= @shot_limit

pub fn Game.new(shot_limit: Size) -> Game {
  claim result.shot_limit == shot_limit and result.flights.is_empty()

  Game { shot_limit, flights: [] }
}

// Shots are all that's ever saved or shared, so any flake that's loaded has kept the rules too.
pub fn Game.replay(shot_limit: Size, shots: [Shot]) -> Game {
  var game = Game(shot_limit)
  for shot in shots { _ = game.shoot(shot) }
  game
}

pub fn Game.flake(self) -> Flake { @flights.last()?.flake else Flake.hexagon() }

// The game as it stood partway through its last shot, after that many bounces.
pub fn Game.partway(self, bounce_count: Int) -> Game {
  var game = self
  last = game.undo() else return game
  if Bounces.of(bounce_count) is some(bounces) { _ = game.shoot(Shot { ..last, bounces }) }
  game
}

pub fn Game.shots(self) -> List<Shot> { @flights.map(flight => flight.shot) }
pub fn Game.shots_left(self) -> Int { @shot_limit - @flights.size }
pub fn Game.buds(self) -> List<Bud> { @flights.flat_map(flight => flight.buds()) }

// Returns false if there are no shots left.
pub fn Game.shoot(edit self, shot: Shot) -> Bool {
  spec before = old @flights
  claim result == (before.size < @shot_limit) and @shot_limit == old @shot_limit
  claim if result {
    @flights.size == before.size + 1
      and @flights[..before.size] == before
      and @flights[before.size].shot == shot
  } else {
    @flights == before
  }

  if @flights.size == @shot_limit { return false }
  @flights.push(fly(@flake(), shot))
  true
}

// Takes back the last shot, and returns it.
pub fn Game.undo(edit self) -> Shot? {
  spec before = old @flights
  claim @flights == before[..max(before.size - 1, 0)] and @shot_limit == old @shot_limit

  @flights.pop()?.shot
}
