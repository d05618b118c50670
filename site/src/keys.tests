import test_tabs { BrowserTab, css, open_tab, wait }
import ./helpers/games { arms, first_frost }
import ./helpers/page {
  edge_count, is_flying, let_it_land, open_with_flake, readings, shots_and_edges, take_shot,
}

with test_tabs

test "the keys aim, choose, shoot and undo" {
  tab = open_tab("/")
  for _ in 0..8 { tab.press("left") }
  for key in ["shift+right", "down", "down", "down", "down", "3"] { tab.press(key) }
  expect readings(tab) == ["1", "359.6°"]
  expect tab.texts(css("[aria-pressed=true]")) == ["Needle"]
  tab.press("space")
  let_it_land(tab)
  expect edge_count(tab) == 24
  tab.press("ctrl+z")
  expect edge_count(tab) == 6
}

test "the Up key stops at 12 bounces" {
  tab = open_tab("/")
  tab.type("Bounces", "11")
  for _ in 0..2 {
    tab.press_in("Shoot", "up")
    expect readings(tab)[0] == "12"
  }
}

test "holding Ctrl+Z takes back one shot, and not the whole flake" {
  tab = open_with_flake("needle-1-0_plate-1-200_plate-1-50")
  tab.key_down("ctrl")
  tab.key_down("z")
  for _ in 0..3 { tab.key_repeat("z") }
  expect edge_count(tab) == 60
}

test "however a key is held, it takes or takes back just one shot" {
  (control, keys, shots) = each(
    ("Aim", Text("ctrl z"), "2"),
    ("Undo", "ctrl z", "2"),
    ("Undo", "enter", "2"),
    ("Undo", "space", "2"),
    ("Aim", "space", "4"),
    ("Shoot", "enter", "4"),
    ("Shoot", "space", "4"),
  )

  tab = open_with_flake("needle-1-0_plate-1-200_plate-1-50")
  tab.click("Mute")
  tab.set_frame_rate(4)
  tab.focus(control)
  held = keys.split(' ').list()
  for key in held { tab.key_down(key) }
  for _ in 0..3 {
    wait(4s)
    tab.key_repeat(held[held.size - 1])
  }

  for key in held { tab.key_up(key) }
  expect shots_and_edges(tab)[0] == shots
}

test "a control that has the focus keeps its own keys" {
  tab = open_tab("/")
  tab.press_in("Bounces", "right")
  tab.press_in("Nudge right", "space")
  expect readings(tab) == ["5", "7.7°"] and not is_flying(tab)
  tab.press_in("Nudge left", "space")
  expect readings(tab) == ["5", "7.5°"]
}

test "Space shoots while a slider has the focus" {
  tab = open_tab("/")
  tab.press_in(each("Bounces", "Aim"), "space")
  expect is_flying(tab)
}

test "Space shoots after Next target" {
  tab = open_tab("/")
  tab.click("Targets")
  take_shot(tab, first_frost)
  tab.click("Next target")
  tab.press("space")
  expect is_flying(tab)
}

// Uses the page in a way that leaves the focus on no button.
fn leave_the_focus(tab: BrowserTab, last_click: Str) {
  match last_click {
    "Try again" | "Next target" => {
      tab.click("Targets")
      take_shot(tab, if last_click == "Try again" { arms } else { first_frost })
    }
    "Grow your own" => {
      tab.visit("/?dare=needle-1-0")
      take_shot(tab, arms)
    }
    "Undo" | "Start over" => take_shot(tab, arms)
    else => {}
  }

  tab.click(last_click)
}

test "Space shoots whenever no button has the focus" {
  set_time_limit(120s)
  tab = open_tab("/")
  leave_the_focus(
    tab,
    each(
      Text("Try again"),
      "Next target",
      "Grow your own",
      "Undo",
      "Start over",
      css("h1"),
      css(".report"),
      css(".figures"),
    ),
  )
  expect tab.count(css("button:enabled:focus")) == 0
  tab.press("space")
  expect is_flying(tab)
}

test "Space on any other button doesn't shoot" {
  set_time_limit(120s)
  tab = open_with_flake("needle-1-0_plate-1-200")
  button = each(
    "Mute",
    "How to play",
    "Free play",
    "Targets",
    "Plate",
    "Undo",
    "Start over",
    "Cutting pattern",
    "Dare a friend",
  )
  tab.press_in(button, "space")
  expect not is_flying(tab)
}
