// The targets that come with the page, easiest first.
import ./score { Stars }
import ./target { Target }

pub table Level | title: Str    | recipe: Str {
  first_frost   | "First Frost" | "star-2-30"
  crown         | "Crown"       | "star-3-210"
  doily         | "Doily"       | "plate-4-240"
  spearhead     | "Spearhead"   | "needle-1-230_plate-3-180"
  pole_star     | "Pole Star"   | "needle-2-100_star-3-190"
  anchor        | "Anchor"      | "needle-2-50_star-3-20"
  antlers       | "Antlers"     | "plate-2-150_needle-4-40"
  thistle       | "Thistle"     | "star-4-280_star-4-70"
  spruce        | "Spruce"      | "needle-2-240_plate-4-40_star-5-260"
  hoarfrost     | "Hoarfrost"   | "star-3-250_needle-4-70_plate-5-70"
  wreath        | "Wreath"      | "needle-2-110_plate-4-230_star-5-80"
  blizzard      | "Blizzard"    | "needle-2-150_star-5-260_plate-6-100_star-6-50"
}

pub fn Level.target(self) -> Target { Target.from_recipe(@recipe) else panic("a level is garbled") }

pub fn Level.next(self) -> Level? { Level.all.get(Int(self) + 1) }

// `best` has the most stars that have been earned on each level, by its name.
pub fn keep_best(edit best: Map<Text, Stars>, level: Level, earned: Stars) {
  claim best.get(level.name) == max(earned, (old best).get(level.name) else 0)
  claim every name: Text { name == level.name or best.get(name) == (old best).get(name) }

  // No level's stars ever go down.
  claim every name, had in old best { (best.get(name) else 0) >= had }

  best[level.name] = max(earned, best.get(level.name) else 0)
}
