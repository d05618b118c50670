// The most stars that the player has earned on each level.
import storage
import ./rules/levels { Level }
import ./rules/score { Stars }

live best = storage.slot("stars", Map<Text, Stars>())

pub fn stars(level: Level) -> Stars { @best.value.get(level.name) else 0 }

pub fn record(level: Level, earned: Stars) {
  @best.change(it => it[level.name] = max(earned, it.get(level.name) else 0))
}

pub fn first_unfinished() -> Level {
  Level.all.first_where(level => stars(level) < 3) else :first_frost
}
