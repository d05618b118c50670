import test_tabs { css, open_tab }
import ./helpers/page { let_it_land, readings, report, shots_and_edges }

with test_tabs

test "README.md's example runs as shown, from a first visit to a cutting pattern" {
  set_time_limit(120s)
  tab = open_tab("/")
  expect tab.texts(css("[aria-pressed=true]")) == ["Star"] and readings(tab) == ["4", "7.5°"]
  tab.click("Shoot")
  let_it_land(tab)
  expect report(tab) == "4 of 4 bounces sprouted." and shots_and_edges(tab) == ["1", "132"]

  tab.click("Cutting pattern")
  expect tab.is_visible("Keeps 2 of 4 points. The narrowest place is 5.92 mm.")
  tab.click("Keep them all at 17 cm")
  expect tab.is_visible("Keeps 4 of 4 points. The narrowest place is 2.10 mm.")
  for button in ["Download sheet", "Download outline"] { tab.click(button) }
  expect tab.downloads().map(file => file.name)
    == ["snowflake-fold-and-cut.svg", "snowflake-outline.svg"]
}

test "random steps break nothing" {
  set_time_limit(120s)
  open_tab(each("/", "/?dare=needle-1-0_plate-3-180")).run_random_steps(40)
}
