// An outline to chase. It's made by playing a game, so it can always be matched in its shots.
import ./bud { Bud, Frost }
import ./flake { Flake, images }
import ./flight { grown_by }
import ./game { Game }
import ./recipe
import ./score { Score }
import ./shot { Bounces }

pub type Target { model: Game, pub readonly buds: List<Bud> }
  claim @buds.size > 0
  // The points that are scored are those of the outline that's drawn.
  claim @buds == @model.buds()
  claim @model.shot_limit == @model.flights.size

// This is none for a recipe that's garbled or that grows nothing.
pub fn Target.from_recipe(text: Str) -> Target? {
  shots = try recipe.parse(text)
  model = Game.replay(shots.size, shots)
  buds = model.buds()
  if buds.is_empty() { none } else { Target { model, buds } }
}

pub fn Target.flake(self) -> Flake {
  claim result.outline.edges == grown_by(Flake.hexagon().outline.edges, @buds)

  @model.flake()
}

// The player gets just as many shots as it took to make.
pub fn Target.new_game(self) -> Game {
  claim result.shot_limit == @model.flights.size and result.flights.is_empty()

  Game(@model.shot_limit)
}

pub fn Target.wants(self, bud: Bud) -> Bool { has_image(@buds, bud) }

pub fn Target.missing_from(self, grown: [Bud]) -> List<Bud> {
  @buds.filter(bud => not has_image(grown, bud))
}

pub fn Target.strays_in(self, grown: [Bud]) -> List<Bud> { grown.filter(bud => not @wants(bud)) }

fn has_image(buds: [Bud], bud: Bud) -> Bool {
  claim result == is_among(bud, buds)

  edges = images(bud.edge)
  buds.any(other => other.frost == bud.frost and edges.has(other.edge))
}

// Whether one of them is this bud, on any side of the flake.
spec fn is_among(bud: Bud, buds: [Bud]) -> Bool {
  any edge in images(bud.edge) { buds.has(Bud { edge, frost: bud.frost }) }
}

pub fn Target.score(self, game: Game) -> Score {
  claim result.wanted == @buds.size
  claim result.found == @buds.count(bud => is_among(bud, game.buds()))
  claim result.strays == game.buds().count(bud => not is_among(bud, @buds))

  grown = game.buds()
  Score {
    wanted: @buds.size,
    found: @buds.size - @missing_from(grown).size,
    strays: @strays_in(grown).size,
  }
}

pub fn Target.is_over(self, game: Game) -> Bool {
  game.shots_left() == 0 or @score(game).is_exact()
}

// A hint leaves the exact aim to the player. It's somewhere between two bearings, in degrees.
pub data Hint { frost: Frost, bounces: Bounces, from: Int, to: Int }

const hint_degrees = 6

// This is none if the game has left the model's path, since its next shot may then be no use.
pub fn Target.hint(self, game: Game) -> Hint? {
  taken = game.flights.size
  next = (try @model.flights.get(taken)).shot
  if taken > 0 and @model.flights[taken - 1].flake != game.flake() { return none }
  from = next.aim / (10 * hint_degrees) * hint_degrees
  Hint { frost: next.frost, bounces: next.bounces, from, to: from + hint_degrees }
}
