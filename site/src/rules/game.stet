// A flake and the shots that made it, up to a limit.
import ./bud { Bud }
import ./edge { Edge }
import ./flake { Flake, are_in_reach }
import ./flight { Flight, fly, grown_by }
import ./shot { Bounces, Shot }

part proofs/game

pub type Game { pub readonly shot_limit: Size, pub readonly flights: List<Flight> }
  claim @flights.size <= @shot_limit
  // Each flight is what its shot does to the flake that the one before it left.
  claim every i, flight in @flights { follows(flight, flake_after(@flights[..i])) }

spec fn follows(flight: Flight, flake: Flake) -> Bool {
  fly(flake, flight.shot) returns _ and flight == fly(flake, flight.shot)
}

spec fn flake_after(flights: [Flight]) -> Flake { flights.last()?.flake else Flake.hexagon() }

pub fn Game.new(shot_limit: Size) -> Game {
  claim result.shot_limit == shot_limit and result.flights.is_empty()

  Game { shot_limit, flights: [] }
}

// Shots are all that's ever saved or shared, so any flake that's loaded has kept the rules too.
pub fn Game.replay(shot_limit: Size, shots: [Shot]) -> Game {
  claim result.shot_limit == shot_limit and result.shots() == shots[..min(shots.size, shot_limit)]

  var game = Game(shot_limit)
  for shot in shots { _ = game.shoot(shot) }
  game
}

pub fn Game.flake(self) -> Flake {
  // The score and the drawing go by the buds, so the flake must be just what they make.
  claim result.outline.edges == grown_by(Flake.hexagon().outline.edges, @buds())

  proof the_buds_add_up(self, @flights.size)
  @flights.last()?.flake else Flake.hexagon()
}

// The game as it stood partway through its last shot, after that many bounces.
pub fn Game.partway(self, bounce_count: Int) -> Game {
  var game = self
  last = game.undo() else return game
  if Bounces.of(bounce_count) is some(bounces) { _ = game.shoot(Shot { ..last, bounces }) }
  game
}

pub fn Game.shots(self) -> List<Shot> { @flights.map(flight => flight.shot) }
pub fn Game.shots_left(self) -> Int { @shot_limit - @flights.size }
pub fn Game.buds(self) -> List<Bud> { @flights.flat_map(flight => flight.buds()) }

// Returns false if there are no shots left.
pub fn Game.shoot(edit self, shot: Shot) -> Bool {
  spec before = old @flights
  claim result == (before.size < @shot_limit) and @shot_limit == old @shot_limit
  claim if result {
    @flights == before + [fly(flake_after(before), shot)] and @flights[before.size].shot == shot
  } else {
    @flights == before
  }

  claim if result {
    @flake().outline.edges
      == grown_by(flake_after(before).outline.edges, @flights[before.size].buds())
  }

  if @flights.size == @shot_limit { return false }
  @flights.push(fly(@flake(), shot))
  true
}

// Takes back the last shot, and returns it.
pub fn Game.undo(edit self) -> Shot? {
  spec before = old @flights
  claim @flights == before[..max(before.size - 1, 0)] and @shot_limit == old @shot_limit

  @flights.pop()?.shot
}

// So a save or a link loses nothing by holding only the shots.
pub proof fn the_same_shots_make_the_same_game(a: Game, b: Game) {
  require a.shots() == b.shots()
  claim a.flights == b.flights

  the_same_shots_fly_alike(a, b, a.flights.size)
}

pub proof fn no_part_reaches_beyond_the_flake(game: Game) {
  claim are_in_reach(game.buds(), game.flake().squared_reach())
  claim Flake.hexagon().squared_reach() <= game.flake().squared_reach()

  the_buds_stay_in_reach(game, game.flights.size)
}
