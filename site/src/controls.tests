import test_tabs { css, open_tab, wait }
import ./helpers/games { arms, bank }
import ./helpers/page {
  drawn, edge_count, is_flying, let_it_land, line_up, readings, report, shots_and_edges, take_shot,
}
import ./helpers/svg { rounded }
import ./rules/shot { Shot }

with test_tabs

test "each frost grows its own height of point" {
  (frost, height) = each((Frost.plate, 115.0), (Frost.star, 144.0), (Frost.needle, 173.0))
  tab = open_tab("/")
  take_shot(tab, Shot { ..arms, frost })
  expect edge_count(tab) == 24 and rounded(drawn(tab, ".outline")).has((0.0, -height))
  expect report(tab) == "1 of 1 bounce sprouted."
}

test "the guide marks a growth that would cross, and the report says why it didn't happen" {
  tab = open_tab("/")
  line_up(tab, Shot { aim: 10, bounces: 3, frost: :needle })
  expect tab.count(css(".stop")) == 3 and tab.count(css(".stop.refused")) == 2
  tab.click("Shoot")
  let_it_land(tab)
  expect edge_count(tab) == 24
  expect report(tab) == "1 of 3 bounces sprouted. 2 would have crossed the outline."
}

test "a fourth strike on the same spot would be too small" {
  tab = open_tab("/")
  for _ in 0..4 { take_shot(tab, Shot { aim: 299, bounces: 1, frost: :plate }) }
  expect edge_count(tab) == 6 + 18 + 36 + 36
  expect report(tab) == "0 of 1 bounce sprouted. 1 would have been too small."
}

test "Undo takes back one shot and lines it up again" {
  tab = open_tab("/")
  expect tab.is_disabled("Undo") and tab.is_disabled("Start over")
  take_shot(tab, arms)
  take_shot(tab, bank)
  expect shots_and_edges(tab) == ["2", "96"]
  tab.type("Aim", "90")
  tab.click("Undo")
  expect edge_count(tab) == 24 and readings(tab) == ["2", "20.0°"]
}

test "Undo or Start over in the middle of a shot stops it for good" {
  tab = open_tab("/")
  tab.click("Shoot")
  wait(500ms)
  tab.click(each("Undo", "Start over"))
  wait(3s)
  expect edge_count(tab) == 6 and not is_flying(tab)
  take_shot(tab, arms)
  expect edge_count(tab) == 24
}

test "Undo brings back a flake that was swept away" {
  tab = open_tab("/")
  take_shot(tab, bank)
  tab.click("Start over")
  expect edge_count(tab) == 6
  tab.click("Undo")
  expect edge_count(tab) == 60
}

test "changing the controls doesn't change a shot that's in the air" {
  tab = open_tab("/")
  line_up(tab, bank)
  tab.click("Shoot")
  line_up(tab, arms)
  tab.press("space")
  let_it_land(tab)
  expect edge_count(tab) == 60 and rounded(drawn(tab, ".outline")).has((0.0, -115.0))
}

test "a nudge takes the aim on past 360°" {
  tab = open_tab("/")
  tab.type("Aim", "359.9")
  tab.click("Nudge right")
  expect readings(tab)[1] == "0.1°"
}
