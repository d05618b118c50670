import json
import random
import test_tabs { BrowserTab, css, open_blank_tab, open_tab, wait }
import ./helpers/games { arms, bank, game_of, played, shots_in }
import ./helpers/page {
  edge_count, is_flying, line_up, open_with_flake, report, shots_and_edges, take_shot,
}
import ./paths
import ./rules/recipe
import ./rules/shot { Shot }

with test_tabs

test "the flake is still there after a reload, even one in the middle of a shot" {
  tab = open_tab("/")
  take_shot(tab, arms)
  tab.click("Plate")
  tab.type("Aim", "20")
  tab.click("Shoot")
  tab.reload()
  expect edge_count(tab) == 60
  tab.click("Undo")
  tab.reload()
  expect edge_count(tab) == 24
  tab.click("Start over")
  tab.reload()
  expect edge_count(tab) == 6
}

test "two tabs grow the same flake, even while both have a shot in the air" {
  (first, second) = (open_with_flake("needle-1-0"), open_tab("/"))
  for tab in [first, second] {
    tab.type("Bounces", "1")
    tab.type("Aim", "20")
  }

  first.click("Shoot")
  second.click("Shoot")
  wait(2s)
  expect first.stored(:local, "flake") == `"needle-1-0_star-1-200_star-1-200"`
  expect edge_count(first) == 96 and edge_count(second) == 96
}

test "a shot doesn't wipe out shots that its tab hasn't heard of" {
  tab = open_with_flake("needle-1-0")
  tab.store(:local, "flake", `"needle-1-0_plate-1-200_plate-1-50"`, is_heard: false)
  tab.click("Shoot")
  wait(3s)
  expect saved_recipe(tab) == "needle-1-0_plate-1-200_plate-1-50" and edge_count(tab) == 96
}

test "a garbled save gives a plain hexagon" { expect edge_count(open_with_flake("star-99-1")) == 6 }

test "a save with one shot that can't be read isn't destroyed" {
  tab = open_with_flake("needle-1-0_hail-1-30")
  take_shot(tab, arms)
  expect tab.stored(:local, "flake.unread") == `"needle-1-0_hail-1-30"`
  expect saved_recipe(tab) == "needle-1-0"
}

test "play goes on when nothing can be saved" {
  tab = open_blank_tab()
  tab.set_storage_full(true)
  tab.visit("/")
  take_shot(tab, arms)
  expect edge_count(tab) == 24
  take_shot(tab, Shot { aim: 200, bounces: 1, frost: :plate })
  tab.click("Targets")
  tab.click("Free play")
  expect edge_count(tab) == 60
}

test "shots that couldn't be saved are saved with the next one that can" {
  tab = open_with_flake("needle-1-0")
  tab.set_storage_full(true)
  take_shot(tab, Shot { aim: 200, bounces: 1, frost: :plate })
  expect saved_recipe(tab) == "needle-1-0"
  tab.set_storage_full(false)
  take_shot(tab, Shot { aim: 50, bounces: 1, frost: :plate })
  expect saved_recipe(tab) == "needle-1-0_plate-1-200_plate-1-50"
}

test "free play says when it has run out of shots" {
  tab = open_with_flake(recipe.write(List.filled(99, arms)))
  tab.press("space")
  expect not is_flying(tab)
  expect report(tab) == "That's all the shots there are. Undo one, or start over."
}

// On First Frost, these earn three stars, one and none.
table Try | recipe: Str {
  exact   | "star-2-30"
  half    | "star-1-30"
  miss    | "needle-1-230"
}

type Move = shoot(Try) | undo | start_over | free_play | first_frost | dare | reload

const moves: List<Move> = [
  :shoot(:exact), :shoot(:half), :shoot(:miss), :undo, :undo, :start_over,
  :free_play, :first_frost, :dare, :reload,
]

fn press_if_enabled(tab: BrowserTab, label: Str) {
  if not tab.is_disabled(label) { tab.click(label) }
}

fn make_move(tab: BrowserTab, move: Move) {
  match move {
    :shoot(choice) => for shot in shots_in(choice.recipe) {
      line_up(tab, shot)
      tab.press_in("Aim", "space")
    }
    :undo => press_if_enabled(tab, "Undo")
    :start_over => press_if_enabled(tab, "Start over")
    :free_play => tab.click("Free play")
    :first_frost => {
      tab.click("Targets")
      tab.click(css(".levels button:first-child"))
    }
    :dare => tab.visit("/?dare=star-2-30")
    :reload => tab.reload()
  }
}

fn is_chasing(tab: BrowserTab) -> Bool { tab.count(css("#table .target")) > 0 }

// The flake that's on the table, without any that was swept away.
fn saved_recipe(tab: BrowserTab) -> Text {
  (tab.stored(:local, "flake") else "").replace(`"`, "").cut('/').0
}

fn saved_stars(tab: BrowserTab) -> Map<Text, Int> {
  json.try_decode<Map<Text, Int>>(tab.stored(:local, "stars") else "\{}") else panic("garbled")
}

test "in two tabs, only free play changes the saved flake, and only a level adds stars" {
  set_time_limit(120s)
  var dice = random.new(each(1, 2, 3, 4, 5, 6))
  tabs = [open_with_flake("plate-2-200"), open_tab("/?dare=star-2-30")]

  // Without sound, this can run in the simulated browser, which is much quicker.
  tabs[0].click("Mute")
  for tab in tabs { tab.set_frame_rate(4) }
  for _ in 0..70 {
    (tab, move) = (tabs[dice.below(2)], moves[dice.below(moves.size)])
    (before, was_free, was_flying) = (saved_recipe(tab), not is_chasing(tab), is_flying(tab))
    had = saved_stars(tab)
    make_move(tab, move)
    stars = saved_stars(tab)
    expect had.all((level, count) => (stars.get(level) else 0) >= count)
    if tab.count(css(".levels [aria-current=true]")) == 0 { expect stars == had }

    after = saved_recipe(tab)
    match move {
      :shoot(choice) if was_free and not was_flying =>
        expect after == "{before}_{choice.recipe}".trim_chars("_")
      :undo if was_free => expect before.is_empty()
        or after == (if before.has('_') { before.cut_last('_').0 } else { "" })
      :start_over if was_free => expect after == ""
      else => expect after == before
    }

    // Half the time, the next move comes while a shot may still be in the air.
    if dice.below(2) == 0 { continue }
    wait(3s)
    kept = played(after).flake()
    for other in tabs {
      expect is_chasing(other)
        or other.attribute(css("#table .outline"), "d") == paths.outline(kept)
    }
  }
}

// Free play, in plain lists.
data Model { shots: List<Shot> = [], swept: List<Shot> = [] }

fn Model.follow(edit self, move: Move) {
  match move {
    :shoot(choice) => @shots.extend(shots_in(choice.recipe))
    :undo => if @shots.pop() is none { self = Model { shots: @swept } }
    :start_over => if not @shots.is_empty() { self = Model { swept: @shots } }
    else => {}
  }
}

fn expect_table(tab: BrowserTab, model: Model) {
  wanted = game_of(model.shots).flake()
  expect tab.attribute(css("#table .outline"), "d") == paths.outline(wanted)
  expect shots_and_edges(tab)[0] == "{model.shots.size}"
  expect tab.is_disabled("Undo") == (model == Model {})
}

test "in two tabs, Undo brings back the flake that was last swept away, whatever came between" {
  set_time_limit(120s)
  var dice = random.new(each(1, 2, 3, 4))
  tabs = [open_with_flake("plate-2-200"), open_tab("/")]
  var model = Model { shots: [bank] }
  tabs[0].click("Mute")
  for tab in tabs { tab.set_frame_rate(4) }

  // These extra moves keep about half of the time in free play.
  choices = moves + [Move.free_play, Move.start_over, Move.undo]
  for _ in 0..60 {
    (tab, move) = (tabs[dice.below(2)], choices[dice.below(choices.size)])
    if not is_chasing(tab) { model.follow(move) }
    make_move(tab, move)
    wait(3s)
    for other in tabs {
      if not is_chasing(other) { expect_table(other, model) }
    }
  }

  last = open_tab("/")
  while model != Model {} {
    last.click("Undo")
    model.follow(:undo)
    expect_table(last, model)
  }
}

test "whatever a tab does, it keeps the shots and stars that it hasn't heard of" {
  set_time_limit(120s)
  tab = open_with_flake("plate-2-200")
  tab.click("Mute")
  tab.set_frame_rate(4)
  make_move(tab, each(Move.free_play, Move.start_over, Move.first_frost))
  tab.store(:local, "flake", `"needle-1-0_plate-1-200"`, is_heard: false)
  tab.store(:local, "stars", `{"first_frost":2,"crown":3}`, is_heard: false)

  make_move(tab, each(moves))
  wait(3s)
  expect saved_recipe(tab) == "needle-1-0_plate-1-200" and not is_flying(tab)
  expect (saved_stars(tab).get("first_frost") else 0) >= 2 and saved_stars(tab).get("crown") == 3

  // Nor is the tab left unable to save.
  tab.click("Free play")
  for _ in 0..2 {
    make_move(tab, :shoot(:half))
    wait(3s)
  }

  expect saved_recipe(tab).starts_with("needle-1-0_plate-1-200_star-1-30")
}

test "a tab doesn't wipe out a swept-away flake that it hasn't heard of" {
  tab = open_with_flake("plate-2-200")
  tab.click("Mute")
  tab.store(:local, "flake", `"plate-2-200/needle-1-0"`, is_heard: false)
  make_move(tab, each(Move.shoot(:half), Move.undo, Move.start_over))
  wait(3s)
  expect tab.stored(:local, "flake") == `"plate-2-200/needle-1-0"`
  for _ in 0..2 { tab.click("Undo") }
  expect edge_count(tab) == 24
}

test "whatever a tab does, it keeps what's saved that it can't read" {
  set_time_limit(120s)
  (key, text) = each(
    ("flake", Text(`"needle-1-0_hail-1-30"`)),
    ("flake", json.encode(recipe.write(List.filled(100, arms)))),
    ("flake", `"needle-1-0/hail-1-30"`),
    ("flake", `{"shots":[]}`),
    ("stars", `{"crown":3,"doily":4}`),
  )

  tab = open_blank_tab()
  tab.store(:local, key, text)
  tab.visit("/")
  tab.click("Mute")
  tab.set_frame_rate(4)

  // A move that changes nothing saves nothing.
  tab.press("ctrl+z")
  expect tab.stored(:local, key) == text
  for move in moves {
    make_move(tab, move)
    expect tab.stored(:local, key) == text or tab.stored(:local, "{key}.unread") == text
    if move == :first_frost { make_move(tab, :shoot(:exact)) }
  }

  expect tab.stored(:local, "{key}.unread") == text
}
