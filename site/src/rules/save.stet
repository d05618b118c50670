// What free play keeps in the browser. Both flakes are in one text, so that moving one between the
// table and its place of waiting is one write, which can't be left half done.
import ./recipe
import ./shot { Shot }

// `cleared` is what Start over last swept away, and is empty if nothing is waiting.
pub data Save { shots: List<Shot> = [], cleared: List<Shot> = [] }
  where shots.size <= recipe.most_shots and cleared.size <= recipe.most_shots

// This is the table's recipe, and then a slash and the swept-away flake's, if there is one.
pub fn write(save: Save) -> Text {
  on_table = recipe.write(save.shots)
  if save.cleared.is_empty() { on_table } else { "{on_table}/{recipe.write(save.cleared)}" }
}

// This is none if either recipe is garbled.
pub fn parse(text: Str) -> Save? {
  (on_table, cleared) = text.cut('/')
  Save { shots: try recipe.parse(on_table), cleared: try recipe.parse(cleared else "") }
}
