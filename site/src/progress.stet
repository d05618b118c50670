// The most stars that the player has earned on each level.
import storage
import ./rules/levels { Level, keep_best }
import ./rules/score { Stars }

live best = storage.slot("stars", Map<Text, Stars>())

pub fn stars(level: Level) -> Stars { @best.value.get(level.name) else 0 }

pub fn record(level: Level, earned: Stars) {
  claim keep_best called

  @best.change(it => keep_best(edit it, level, earned))
}

pub fn first_unfinished() -> Level {
  Level.all.first_where(level => stars(level) < 3) else :first_frost
}
