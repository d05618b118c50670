import json
import test_tabs { BrowserTab, css, open_tab, role, wait }
import ./helpers/games { first_frost, half_of_first_frost, shots_in }
import ./helpers/page {
  drawn, edge_count, is_flying, let_it_land, line_up, open_with_flake, readings, report,
  shown_corners, take_shot,
}
import ./helpers/svg { rounded }
import ./rules/shot { Shot }

with test_tabs

fn open_level(title: Str) -> BrowserTab {
  tab = open_tab("/")
  tab.click("Targets")
  tab.click("{title}, 0 of 3 stars")
  tab
}

fn scoreboard(tab: BrowserTab) -> List<Text> { tab.texts(css(".scoreboard h2, .tally, .shots")) }
fn result(tab: BrowserTab) -> List<Text> { tab.texts(css(".result h2, .result p")) }

const needles = Shot { aim: 230, bounces: 1, frost: :needle }
const plates = Shot { aim: 180, bounces: 3, frost: :plate }

test "matching the outline earns three stars, which are kept, and leads to the next target" {
  tab = open_level("First Frost")
  expect scoreboard(tab) == ["First Frost", "0 of 2 points", "1 shot left"]
  expect drawn(tab, ".target").size == 60 and rounded(drawn(tab, ".target")).has((0.0, -144.0))
  tab.type("Aim", "3")
  tab.click("Shoot")
  wait(500ms)
  expect scoreboard(tab) == ["First Frost", "1 of 2 points", "0 shots left"] and result(tab) == []
  let_it_land(tab)
  expect result(tab) == ["A perfect match", "100% match"]
  expect drawn(tab, ".outline") == drawn(tab, ".target") and drawn(tab, ".missing") == []
  tab.click("Next target")
  expect scoreboard(tab) == ["Crown", "0 of 3 points", "1 shot left"] and edge_count(tab) == 6

  tab.reload()
  tab.click("Targets")
  expect tab.is_visible("First Frost, 3 of 3 stars") and scoreboard(tab)[0] == "Crown"
}

test "a stray is shown before and after the shot, and costs stars" {
  tab = open_level("Spearhead")
  take_shot(tab, needles)
  line_up(tab, Shot { aim: 200, bounces: 1, frost: :star })
  expect tab.is_visible("This shot: 0 wanted points, 1 stray")
  strays = drawn(tab, ".stray-ghosts")
  expect strays.size == 12 * 3 and drawn(tab, ".ghosts") == []
  tab.click("Shoot")
  let_it_land(tab)
  expect drawn(tab, ".strays") == strays and drawn(tab, ".missing").size == 3 * 12 * 3
  expect scoreboard(tab) == ["Spearhead", "1 of 4 points, 1 stray", "0 shots left"]
  expect result(tab) == ["No two are alike", "20% match"]
}

test "when the shots run out, there's no more shooting until one is taken back" {
  tab = open_level("Spearhead")
  take_shot(tab, needles)
  take_shot(tab, Shot { ..plates, bounces: 2 })
  expect result(tab) == ["Very nearly", "75% match"] and tab.count(css(".result .earned")) == 2
  tab.press_in("Bounces", "right")
  tab.fire_event(css("button.primary", text: "Shoot"), "click")
  expect not is_flying(tab)
  tab.click("Undo")
  expect result(tab) == [] and scoreboard(tab) == ["Spearhead", "1 of 4 points", "1 shot left"]
  take_shot(tab, plates)
  expect tab.is_visible("Spearhead, 3 of 3 stars")
}

test "a worse try doesn't take stars away" {
  tab = open_level("First Frost")
  take_shot(tab, half_of_first_frost)
  tab.click("Try again")
  take_shot(tab, needles)
  expect result(tab)[1] == "0% match" and tab.is_visible("First Frost, 1 of 3 stars")
}

test "a tab that was opened earlier takes away none of the stars that another has earned" {
  set_time_limit(120s)
  (first, second) = (open_level("First Frost"), open_level("First Frost"))
  take_shot(first, first_frost)
  first.click("Next target")
  take_shot(first, Shot { aim: 210, bounces: 2, frost: :star })
  take_shot(second, half_of_first_frost)
  expect result(second)[1] == "50% match"
  expect second.stored(:local, "stars") == `{"first_frost":3,"crown":1}`
}

test "a hint sets the frost and the bounces, and narrows down the aim" {
  tab = open_level("Spearhead")
  take_shot(tab, needles)
  line_up(tab, plates)
  expect tab.is_visible("This shot: 3 wanted points, 0 strays")
  line_up(tab, needles)
  tab.click("Hint")
  expect report(tab) == "Try Plate with 3 bounces, between 18° and 24°."
  expect readings(tab) == ["3", "23.0°"] and tab.texts(css("[aria-pressed=true]")) == ["Plate"]
  expect rounded(drawn(tab, ".hint")) == [(0.0, 0.0), (59.0, -181.0), (77.0, -174.0)]

  tab.click("Start over")
  expect tab.count(css(".hint")) == 0
  take_shot(tab, plates)
  tab.click("Hint")
  expect report(tab) == "Hints follow one route, and you've left it. Undo a shot and ask again."
}

test "targets and free play don't disturb each other, even with a shot in the air" {
  tab = open_with_flake("needle-1-0")
  tab.click("Start over")
  tab.click("Undo")
  tab.click("Targets")
  expect edge_count(tab) == 6 and tab.is_disabled("Undo")
  tab.click("Shoot")
  tab.store(:local, "flake", `"plate-2-200"`)
  expect is_flying(tab)
  tab.click("Free play")
  wait(3s)
  expect edge_count(tab) == 60 and rounded(drawn(tab, ".outline")).has((0.0, -115.0))
}

test "pressing the tab or the level that's open doesn't lose the attempt" {
  tab = open_level("Spearhead")
  take_shot(tab, needles)
  tab.click("Targets")
  tab.click("Spearhead, 0 of 3 stars")
  expect edge_count(tab) == 24
}

test "the last target leads back to free play" {
  tab = open_level("Blizzard")
  tab.set_frame_rate(4)
  for shot in shots_in(Level.blizzard.recipe) { take_shot(tab, shot) }
  tab.click("Grow your own")
  expect tab.attribute(role(:tab, "Free play"), "aria-selected") == "true"
}

test "Undo can't bring a swept-away flake into a target" {
  tab = open_with_flake("needle-1-0")
  tab.click("Start over")
  tab.click("Targets")
  tab.press("ctrl+z")
  expect edge_count(tab) == 6 and tab.is_disabled("Undo")
}

test "stars are only earned when an attempt is over" {
  tab = open_level("Thistle")
  take_shot(tab, Shot { aim: 280, bounces: 4, frost: :star })
  expect scoreboard(tab) == ["Thistle", "4 of 7 points", "1 shot left"]
  expect tab.is_visible("Thistle, 0 of 3 stars")
}

test "each level's picture is its target" {
  tab = open_level(each("Doily", "Wreath"))
  picture = tab.attribute(css(".levels [aria-current=true] path"), "d")
  expect picture == tab.attribute(css("#table .target"), "d")
}

test "each level's picture shows its whole target" {
  tab = open_tab("/")
  tab.click("Targets")
  for i, level in Level.all {
    shown = shown_corners(tab, ".levels button:nth-child({i + 1}) svg")
    expect shown.size == level.target().flake().outline.edges.size
  }
}

test "a match with shots to spare ends the attempt, so it can't be spoiled" {
  tab = open_tab("/?dare=plate-1-0_plate-1-50")
  take_shot(tab, Shot { aim: 200, bounces: 2, frost: :plate })
  expect result(tab)[0] == "A perfect match" and scoreboard(tab)[2] == "1 shot left"
  tab.press_in("Aim", "space")
  expect not is_flying(tab)
}

test "Targets opens the first level that lacks a star, or else the first of all" {
  (anchor, wreath, opened) = each((2, 1, Text("Anchor")), (3, 3, "First Frost"))
  var stars = Map.of(Level.all, level => (Text(level.name), 3))
  stars["anchor"] = anchor
  stars["wreath"] = wreath
  tab = open_tab("/")
  tab.store(:local, "stars", json.encode(stars))
  tab.reload()
  tab.click("Targets")
  expect scoreboard(tab)[0] == opened
}

test "a hint for the last aim on the dial ends at 360°" {
  tab = open_tab("/?dare=11.star-1-3559")
  tab.click("Hint")
  expect report(tab) == "Try Star with 1 bounce, between 354° and 360°."
}
