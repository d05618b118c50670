// What follows `dare=` in a link: a recipe with its length in front, such as "9.star-2-30". A mark
// at the end wouldn't do, since losing it would leave a bare recipe, which is a link too.

pub fn write(recipe: Str) -> Text { "{recipe.size}.{recipe}" }

// This is none if the link has lost or gained characters.
pub fn recipe_in(link: Str) -> Str? {
  // The first links were bare recipes, which begin with a frost's name.
  claim if link.size > 0 and not link[0].is_digit() { result == link }

  if not (try link.bytes.first()).is_digit() { return link }
  (size, some(recipe)) = link.cut('.') else return none
  if size.to_int() == recipe.size { recipe } else { none }
}

// A link gives its recipe when it's whole, and nothing when it's cut short, wherever that is.
pub proof fn only_a_whole_link_opens(recipe: Str, piece: Str) {
  require piece.bytes.is_prefix_of(write(recipe).bytes)
  claim recipe_in(piece) == if piece == write(recipe) { some(recipe) } else { none }
}
