// Two edges that aren't neighbors touch if they come within a hundred-thousandth of the side.
import test_tabs { css, open_tab }
import ./helpers/games { shots_in }
import ./helpers/page { drawn, edge_count, let_it_land, line_up, open_with_flake, report }
import ./rules/recipe

// With true thirds, the last bounce of each would grow tips that just touch the outline.
table Touch | recipe: Str                            | edges: Int {
  needles   | "star-9-2503_needle-9-1127"            | 312
  plates    | "plate-1-466_star-5-1970_plate-3-2933" | 240
}

table last_report(touch: Touch) -> Str {
  :needles => "2 of 9 bounces sprouted. 5 would have been too small. 2 would have crossed the outline."
  :plates  => "2 of 3 bounces sprouted. 1 would have crossed the outline."
}

test "a tip that would touch is a hollow dot on the guide, and is reported" with test_tabs {
  touch = each(Touch.all)
  var shots = shots_in(touch.recipe)
  last = shots.pop() else panic("there are no shots")
  tab = open_with_flake(recipe.write(shots))
  tab.click("Mute")
  line_up(tab, last)
  expect tab.count(css(".stop.refused:last-child")) == 1
  tab.click("Shoot")
  let_it_land(tab)
  expect edge_count(tab) == touch.edges and report(tab) == last_report(touch)
}

test "an old save or link that grew such a tip opens without it" with test_tabs {
  touch = each(Touch.all)
  expect edge_count(open_with_flake(touch.recipe)) == touch.edges
  expect drawn(open_tab("/?dare={touch.recipe}", browser: "friend"), ".target").size == touch.edges
}
