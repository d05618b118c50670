// What's on the table: the player's own flake, or an attempt at a target. The game and its target
// are kept together, so that an attempt can't be taken for free play and saved over the flake.
import ./game { Game }
import ./levels { Level }
import ./recipe
import ./save { Save }
import ./score { Stars }
import ./shot { Shot }
import ./target { Target }

pub type Session {
  // There's no target in free play, and a target that a friend sent has no level.
  pub readonly target: Target? = none,
  pub readonly level: Level? = none,
  pub readonly game: Game,

  // The shots that Start over last swept away, so that Undo can bring them back.
  pub readonly cleared: List<Shot> = [],
}
  claim if @level is not none { @target is not none }
  // Free play never has more shots than a save can hold, even after an Undo.
  claim if @target is none { @game.shot_limit == recipe.most_shots }
  claim if @target is some(target) { @game.shot_limit == target.new_game().shot_limit }
  claim @cleared.size <= @game.shot_limit
  // To play in another way takes a new session, which keeps nothing of this one.
  claim every method { @target == old @target and @level == old @level }

// A save that's garbled gives the plain hexagon.
pub fn Session.free_play(saved: Str) -> Session {
  spec wanted = save.parse(saved) else Save {}
  claim result.target is none
  claim result.game.shots() == wanted.shots and result.cleared == wanted.cleared

  found = save.parse(saved) else Save {}
  Session { game: Game.replay(recipe.most_shots, found.shots), cleared: found.cleared }
}

pub fn Session.dare(take target: Target) -> Session {
  claim result.target == target and result.level is none
  claim result.game.flights.is_empty() and result.cleared.is_empty()

  Session { game: target.new_game(), target }
}

pub fn Session.of_level(level: Level) -> Session {
  claim result.target == level.target() and result.level == level
  claim result.game.flights.is_empty() and result.cleared.is_empty()

  target = level.target()
  Session { game: target.new_game(), target, level }
}

pub fn Session.is_over(self) -> Bool {
  spec is_matched = @target is some(target) and target.score(@game).stars() == 3
  claim result == (@game.flights.size == @game.shot_limit or is_matched)

  @target?.is_over(@game) else (@game.shots_left() == 0)
}

// Only free play has anything to save.
pub fn Session.text_to_save(self) -> Text? {
  claim if @target is none {
    result == save.write(Save { shots: @game.shots(), cleared: @cleared })
  } else {
    result is none
  }

  if @target is none { save.write(Save { shots: @game.shots(), cleared: @cleared }) } else { none }
}

// Only a level earns stars, and only once the attempt is over.
pub fn Session.stars_earned(self) -> (Level, Stars)? {
  claim (result is not none) == (@level is not none and @is_over())
  claim if result is some((level, stars)) {
    @level == level and @target?.score(@game).stars() == stars
  }

  if @is_over() { (try @level, (try @target).score(@game).stars()) } else { none }
}

// Returns false if the game is over.
pub fn Session.shoot(edit self, shot: Shot) -> Bool {
  claim result == not (old self).is_over() and @cleared == old @cleared
  claim if result { @game.shots() == (old @game).shots() + [shot] } else { @game == old @game }

  not @is_over() and @game.shoot(shot)
}

// Takes back the last shot and returns it. If there's none, this brings back what was swept away.
pub fn Session.undo(edit self) -> Shot? {
  spec before = (old @game).flights
  claim if before.is_empty() {
    @game.shots() == old @cleared and @cleared.is_empty()
  } else {
    @game.flights == before[..before.size - 1] and @cleared == old @cleared
  }

  if @game.undo() is some(taken_back) { return taken_back }
  @game = Game.replay(@game.shot_limit, @cleared)
  @cleared = []
  none
}

pub fn Session.start_over(edit self) {
  spec shots = (old @game).shots()
  claim @game.flights.is_empty()
  claim @cleared == if shots.is_empty() { old @cleared } else { shots }

  // An empty table has nothing to put in the place of the flake that's waiting.
  if @game.flights.is_empty() { return }
  @cleared = @game.shots()
  @game = Game(@game.shot_limit)
}
