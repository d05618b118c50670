// What Start over sweeps away in free play is kept until Undo brings it back.
import test_tabs { BrowserTab, open_tab }
import ./helpers/games { doily, first_frost, striding_shot }
import ./helpers/page { drawn, edge_count, open_with_flake, shots_and_edges, take_shot }
import ./rules/recipe
import ./rules/shot { Shot }

with test_tabs

fn sweep_away(tab: BrowserTab, shot: Shot) {
  take_shot(tab, shot)
  tab.click("Start over")
}

test "Undo brings back a swept-away flake after a reload, and just once" {
  tab = open_tab("/")
  sweep_away(tab, first_frost)
  tab.reload()
  expect edge_count(tab) == 6 and not tab.is_disabled("Undo")
  tab.click("Undo")
  expect shots_and_edges(tab) == ["1", "60"]
  tab.reload()
  expect shots_and_edges(tab) == ["1", "60"]
  tab.click("Undo")
  expect edge_count(tab) == 6 and tab.is_disabled("Undo")
}

test "a swept-away flake waits through Start over in a target, and through later shots" {
  tab = open_tab("/")
  sweep_away(tab, first_frost)
  tab.click("Targets")
  tab.click("Spearhead, 0 of 3 stars")
  sweep_away(tab, Shot { aim: 230, bounces: 1, frost: :needle })
  tab.click("Free play")
  take_shot(tab, doily)
  tab.reload()
  expect edge_count(tab) == 132
  tab.click("Undo")
  expect edge_count(tab) == 6 and not tab.is_disabled("Undo")
  tab.click("Undo")
  expect edge_count(tab) == 60
}

test "another tab brings back the flake that was swept away last" {
  first = open_tab("/")
  sweep_away(first, first_frost)
  sweep_away(first, doily)
  second = open_tab("/")
  expect not second.is_disabled("Undo")
  second.click("Undo")
  expect edge_count(second) == 132 and edge_count(first) == 132
}

test "storage that fills up during Start over or Undo doesn't lose the flake" {
  tab = open_with_flake("star-2-30")
  fills_before = each("Start over", "Undo")
  for button in ["Start over", "Undo"] {
    tab.set_storage_full(button == fills_before)
    tab.click(button)
    if button == fills_before { break }
  }

  // The flake is either on the table, or one Undo away.
  tab.reload()
  if edge_count(tab) == 6 { tab.press("ctrl+z") }
  expect shots_and_edges(tab) == ["1", "60"]
}

test "a flake of 99 shots comes back whole, and can then be sent as a dare" {
  set_time_limit(120s)
  tab = open_with_flake(recipe.write(List.filled_by(99, i => striding_shot(337, i))))
  outline = drawn(tab, ".outline")
  tab.click("Start over")
  tab.reload()
  tab.click("Undo")
  expect drawn(tab, ".outline") == outline and shots_and_edges(tab)[0] == "99"
  tab.click("Dare a friend")
  friend = open_tab("/?{(tab.copied() else "").cut('?').1 else ""}", browser: "friend")
  expect drawn(friend, ".target") == outline
}

test "in a target, Undo brings back a swept-away attempt, but a reload drops it" {
  tab = open_tab("/?dare=needle-1-0_star-4-75")
  sweep_away(tab, first_frost)
  tab.click("Undo")
  expect edge_count(tab) == 60
  tab.click("Start over")
  tab.reload()
  expect edge_count(tab) == 6 and tab.is_disabled("Undo")
  tab.click("Free play")
  expect tab.is_disabled("Undo")
}
