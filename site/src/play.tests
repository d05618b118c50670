import test_tabs { open_blank_tab, open_tab, wait }
import ./helpers { edge_count, is_flying, open_with_flake, report, take_shot }
import ./rules/shot { Shot }

with test_tabs

const arms = Shot { aim: 0, bounces: 1, frost: :needle }

test "the flake is still there after a reload, even one in the middle of a shot" {
  tab = open_tab("/")
  take_shot(tab, arms)
  tab.click("Plate")
  tab.type("Aim", "20")
  tab.click("Shoot")
  tab.reload()
  expect edge_count(tab) == 60
  tab.click("Undo")
  tab.reload()
  expect edge_count(tab) == 24
  tab.click("Start over")
  tab.reload()
  expect edge_count(tab) == 6
}

test "two tabs grow the same flake, even while both have a shot in the air" {
  (first, second) = (open_with_flake("needle-1-0"), open_tab("/"))
  for tab in [first, second] {
    tab.type("Bounces", "1")
    tab.type("Aim", "20")
  }

  first.click("Shoot")
  second.click("Shoot")
  wait(2s)
  expect first.stored(:local, "flake") == `"needle-1-0_star-1-200_star-1-200"`
  expect edge_count(first) == 96 and edge_count(second) == 96
}

test "a garbled save gives a plain hexagon" { expect edge_count(open_with_flake("star-99-1")) == 6 }

test "play goes on when nothing can be saved" {
  tab = open_blank_tab()
  tab.set_storage_full(true)
  tab.visit("/")
  take_shot(tab, arms)
  expect edge_count(tab) == 24
}

test "free play says when it has run out of shots" {
  tab = open_with_flake(recipe.write(List.filled(99, arms)))
  tab.press("space")
  expect not is_flying(tab)
  expect report(tab) == "That's all the shots there are. Undo one, or start over."
}
