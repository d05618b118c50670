// What's true of each flight is true of the whole game, one flight at a time.
part of game

proof fn growths_join(edges: [Edge], first: [Bud], second: [Bud]) {
  decreases second.size
  claim grown_by(edges, first + second) == grown_by(grown_by(edges, first), second)

  if second.size > 0 { growths_join(edges, first, second[..second.size - 1]) }
}

spec fn buds_of(flights: [Flight]) -> [Bud] { flights.flat_map(flight => flight.buds()) }

proof fn the_buds_add_up(game: Game, count: Int) {
  require 0 <= count <= game.flights.size
  decreases count

  spec (hexagon, flights) = (Flake.hexagon().outline.edges, game.flights[..count])
  claim flake_after(flights).outline.edges == grown_by(hexagon, buds_of(flights))

  if count > 0 {
    (earlier, last) = (game.flights[..count - 1], game.flights[count - 1])
    the_buds_add_up(game, count - 1)
    growths_join(hexagon, buds_of(earlier), last.buds())
  }
}

proof fn the_same_shots_fly_alike(a: Game, b: Game, count: Int) {
  require a.shots() == b.shots(), 0 <= count <= a.flights.size
  decreases count
  claim a.flights.size == b.flights.size and a.flights[..count] == b.flights[..count]

  if count > 0 { the_same_shots_fly_alike(a, b, count - 1) }
}

proof fn the_buds_stay_in_reach(game: Game, count: Int) {
  require 0 <= count <= game.flights.size
  decreases count

  spec flights = game.flights[..count]
  claim are_in_reach(buds_of(flights), flake_after(flights).squared_reach())
  claim Flake.hexagon().squared_reach() <= flake_after(flights).squared_reach()

  if count > 0 { the_buds_stay_in_reach(game, count - 1) }
}
