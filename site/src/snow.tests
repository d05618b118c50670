import random
import test_tabs { BrowserTab, css, open_tab }
import ./helpers/games { first_frost, random_shots }
import ./helpers/page { drawn, edge_count, open_with_flake, shown_corners, take_shot }
import ./rules/flight { fly }
import ./rules/game { Game }
import ./rules/recipe
import ./rules/shot { Shot }

with test_tabs

fn expect_whole_copies(tab: BrowserTab) {
  expect tab.count(css(".snow svg")) == 14
  corners = drawn(tab, ".outline")
  for place in 1..=14 {
    shown = shown_corners(tab, ".snow svg:nth-child({place})")
    expect shown.size == corners.size
    expect shown == corners
  }
}

test "the falling copies of a very large flake keep their tips" {
  tab = open_with_flake("star-1-3559_needle-11-961")
  expect edge_count(tab) == 312
  expect_whole_copies(tab)
}

// Few flakes are very large by chance, so each shot here is the furthest-reaching of forty.
fn sprawling_game(seed: Int) -> Game {
  var dice = random.new(seed), game = Game.replay(6, [Shot { aim: 0, bounces: 1, frost: :star }])
  while game.shots_left() > 0 {
    tries = random_shots(edit dice, 40, bounces: 12)
    best = tries.max_by(shot => paths.reach(fly(game.flake(), shot).flake)) else break
    expect game.shoot(best)
  }

  game
}

test "each falling copy shows the whole flake, from the largest down to the hexagon" {
  set_time_limit(120s)
  game = sprawling_game(each(1, 2, 4))
  expect paths.reach(game.flake()) > 200.0
  tab = open_with_flake(recipe.write(game.shots()))
  for _ in game.flights {
    expect_whole_copies(tab)
    tab.click("Undo")
  }

  expect_whole_copies(tab)
}

test "with reduced motion no snow falls, and a shot still grows the flake" {
  tab = open_tab("/")
  expect tab.is_visible(css(".snow"))
  tab.set_reduced_motion(true)
  expect not tab.is_visible(css(".snow"))
  take_shot(tab, first_frost)
  expect edge_count(tab) == 60
}
